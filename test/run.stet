// Types into the built program, PROGRAM, on a terminal of its own, and checks what it draws.
//
// It tries a very long paste, solves and saves the longest exercise at each level, transposes one
// and quits. The tests in src/ check whole screens, without a terminal.
import exec
import io
import net
import settings
import tasks
import extra/tui

// Plays the program's output on `screen`, which is a terminal emulator, until that shows `text`.
fn wait_for(terminal: net.Conn, edit screen: tui.Pane, text: Str) {
  while not screen.frame(0).text().contains(text) {
    output = tasks.limit_waits(10s, () => terminal.next()) catch _ { none }
    _ = screen.push(output else panic("it didn't show {text}, but {screen.frame(0).text()}"))
  }
}

fn main() {
  program = settings.program("PROGRAM") else panic("PROGRAM isn't set")
  options = exec.Start {
    input: :terminal,
    output: :terminal,
    rows: 24,
    columns: 80,
    input_permit: exec.any_input(),
  }

  :started(child) = exec.start(program, options) else panic("it didn't start")
  terminal = Exec.stream(child, :input) else panic("it has no terminal")
  var screen = tui.Pane.new(80, 24, 0)
  wait_for(terminal, edit screen, "Four steps home")

  // This paste is longer than the 16 MB that the library would hand over at once, and has to be
  // judged as a whole: its first part would fit.
  terminal.add("\x1b[200~c4{" ".repeat(17 << 20)}{"c4".repeat(12)}\x1b[201~".bytes)
  wait_for(terminal, edit screen, "Not pasted: 13 notes, but room for 12.")
  wait_for(terminal, edit screen, "0/12 notes")

  // The last exercise is the longest. This walks into a dead end there, backs out and solves it.
  terminal.add("p gb4bb4eb5".bytes)
  wait_for(terminal, edit screen, "Dead end")
  terminal.add("\x7f\x7f gb4bb4 f4ab4db5 gb4cb5eb5 d4d5f5".bytes)
  terminal.add("d4bb4f5 eb4bb4eb5 f4ab4d5 gb4bb4eb5".bytes)
  wait_for(terminal, edit screen, "Solved!")
  terminal.add("s".bytes)
  wait_for(terminal, edit screen, "Saved as narrow-stair.txt")
  saved = io.read_text("narrow-stair.txt")
  if not saved.contains("Soprano  Bb4  Db5  Eb5") { panic("it saved {saved}") }

  // It has no strict solution, so the third is the longest at that level.
  terminal.add("r".bytes)
  wait_for(terminal, edit screen, "Not changed")

  // Nor has it any a whole tone higher, though all of its notes can be written there.
  terminal.add("t".bytes)
  wait_for(terminal, edit screen, "Not moved: this exercise has no solution")
  terminal.add("nnnr\t b3d4d5 a3d4d5 b3g4b4 b3f#4b4 g3e4e5 g3g4d5 f#3d4c5 d3d4b4 s".bytes)
  wait_for(terminal, edit screen, "Saved as whole-scale.txt")
  wait_for(terminal, edit screen, "Use only the chord's")
  strict = io.read_text("whole-scale.txt")
  if not strict.starts_with("The whole scale, in G major (strict)\n") { panic("it saved {strict}") }

  // That answer is still within the ranges a whole tone higher.
  terminal.add("ts".bytes)
  wait_for(terminal, edit screen, "Saved as whole-scale-2.txt")
  transposed = io.read_text("whole-scale-2.txt")
  if not transposed.starts_with("The whole scale, in A major (strict)\n\nSoprano  E5") {
    panic("it saved {transposed}")
  }

  terminal.add("q".bytes)

  // Read to the end, since it can't end while the terminal's buffer is full.
  while tasks.limit_waits(10s, () => terminal.next()) is not none {}
  if not exec.wait_for_end(child) is :exited(0) { panic("it didn't end cleanly") }
}
