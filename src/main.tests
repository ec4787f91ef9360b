// These tests run the real main on a fake terminal. Time is simulated, so waiting takes no time.
import sockets { FakeSignals }
import system { FakeDisk, FakeEnv, FakeLog, FakeStdin, FakeStdout }
import unix { FakeTerminal }
import ./samples

with Env = FakeEnv.new(),
  Fs, Disk, FileInfo, FileControl = FakeDisk.new(),
  Log = FakeLog.new(),
  Signals = FakeSignals.new(),
  Stdin = FakeStdin { input: [], stays_open: true },
  Stdout, Console = FakeStdout.new(),
  Terminal = FakeTerminal.new()

test "q quits, and the terminal is put back" {
  // If the q were lost, the program would rightly keep running.
  run_as_written()
  Stdin.after(1s, "n")
  Stdin.after(2s, "q")
  expect main() == 0 and Terminal.mode is :normal
  expect Stdout.out.contains("Soprano")
}

test "q doesn't ask about a note that was erased, or one that's half typed" {
  run_as_written()
  Stdin.after(1s, each("a3\x7f", "f#"))
  Stdin.after(2s, "q")
  expect main() == 0 and not Stdout.out.contains("Quit?")
}

test "Ctrl-C isn't a success" {
  run_as_written()
  Stdin.after(1s, "\x03")
  expect main() == 130
}

test "the terminal is put back after SIGTERM" {
  run_as_written()  // If the signal were lost, the program would rightly keep running.
  Signals.after(1s, :term)
  _ = main()
  expect Terminal.mode is :normal and Signals.exit_signal == :term
}

test "it says so if there's no terminal" {
  Terminal.attached = false
  expect main() == 1 and Log.lines.any(line => line.contains("can't use the terminal"))
}

// Each of the bursts arrives at once, a second after the one before.
fn after_bursts(bursts: [Text]) -> App {
  for index, burst in bursts { Stdin.after(1s * (index + 1), burst) }
  Stdin.after(1s * (bursts.size + 1), "\x03")
  var state = App.new()
  _ = run_on_screen(edit state)
  state
}

test "Esc drops a half-typed note, even if the next key arrives with it" {
  run_as_written()
  state = after_bursts(["f#", "\x1bc", "4"])
  expect state.sheet().columns[0].voicing.tenor == samples.note_of("C4")
}

// Parts of a note, a page turn, Enter, Backspace, Esc, Delete, Up and Right.
const keys: List<Text> = [
  "e", "B", "b", "#", "3", "n", "\r", "\x7f", "\x1b", "\x1b[3~", "\x1b[A", "\x1b[C",
]

test "two keys do the same whether they arrive together or apart" {
  run_as_written()
  (first, second) = (each(keys), each(keys))
  together = after_bursts(["c4f#", first + second, "4"])
  apart = after_bursts(["c4f#", first, second, "4"])
  expect together == apart
}

test "Backspace erases on a terminal that sends it as Ctrl-H" {
  run_as_written()
  expect after_bursts(["c4", "\x08"]).sheet().notes_written() == 0
}

// The README's keys that have two common codes: Backspace, Up, Down, Right and Left.
const key_codes: List<(Text, Text)> = [
  ("\x7f", "\x08"),
  ("\x1b[A", "\x1bOA"),
  ("\x1b[B", "\x1bOB"),
  ("\x1b[C", "\x1bOC"),
  ("\x1b[D", "\x1bOD"),
]

test "a key does the same whichever code the terminal sends for it" {
  run_as_written()
  (usual, other) = each(key_codes)
  before = "c4f4a4 c4" + each("", "g#")
  expected = after_bursts([before, usual])
  expect after_bursts([before, other]) == expected
  expect after_bursts([before]) != expected
}

fn resize_after(time: Duration, columns: Int, rows: Int) {
  Terminal.after(time, columns, rows)
  Signals.after(time, :winch)
}

test "keys are dropped from the moment that the window is too small, until it has room again" {
  run_as_written()
  lead = each(0ms, 1ms, 500ms)  // The first two have keys read before the resize's signal.
  resize_after(2s - lead, 60, 20)
  resize_after(3s - lead, 80, 24)
  expect after_bursts(["a3f#", "\x7f\x7fn", "4"]).sheet().columns
    == samples.first_exercise("A3 F#4")
}

test "keys that are typed ahead do nothing if the window starts too small, but Ctrl-C quits" {
  run_as_written()
  Terminal.rows = 23
  Stdin.after(0s, "c4n\x03")
  var state = App.new()
  expect run_on_screen(edit state) is :interrupted
  expect state == App.new()
}

test "a paste is one paste, and never keys, however slowly it arrives" {
  run_as_written()
  expect after_bursts(["\x1b[200~a3 f", "#4", "\x1b[201~"]) == after_bursts(["a3f#4"])
  refused = after_bursts(["f#\x1b[200~a3 ", "n\x03", "\x1b[201~"])
  expect refused == App { ..after_bursts(["f#"]), notice: refused.notice }
  expect refused.notice.starts_with("Not pasted")
}

test "an exercise is solved and saved as text" {
  run_as_written()
  Stdin.after(1s, "{samples.readme_answer} s")
  Stdin.after(2s, "q")
  expect main() == 0
  expect Fs.files["four-steps-home.txt"] == samples.readme_file
}
