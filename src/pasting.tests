// Pasting notes, and refusing any other text.
import system { FakeDisk }
import ./app { App, Cursor, Draft }
import ./exercises { Exercise }
import ./note { Note }
import ./samples { readme_answer }
import ./steps { Steps, keys_of, press }
import ./window { Window, after_typing, down, has_notes, page_down, pasted, right, screen_after }

with Fs, Disk, FileInfo, FileControl = FakeDisk.new()

pub const not_notes = "Not pasted: paste only notes, such as c4 f#4 bb3."

// The white space that a paste may have around its notes.
const gaps: List<Text> = ["", " ", "\t", "\n", "\r", "\r\n", "  \n\t"]

test "a pasted solution solves the exercise" {
  expect screen_after(pasted(readme_answer)).contains("Solved!")
}

test "a paste goes to the open exercise, and keeps its spelling" {
  (state, frame) = after_typing("nnnn" + pasted("G4c5\nD#5\n"))
  expect state.sheet().columns == samples.written(Exercise.lament.blank(:original), "G4 C5 D#5")
  expect state.sheet().complaints.size == 1 and state.cursor == Cursor { at: 1 }
  expect frame.text().contains("[1] Misspelled note in chord 1: Soprano D#5")
}

test "a paste that isn't whole notes is refused" {
  var window = Window()
  window.send("a3" + pasted(each("f4 h5", "f4 c", "fb#4", "f###4", "f44", "n", "qy")))
  expect window.reply() == not_notes and not window.session.has_quit()
  expect has_notes(window.state, "A3") and window.state.cursor == Cursor { upper: :alto }
}

test "a paste may fill the exercise's last place, but not go past it" {
  var window = Window()
  window.send(right.repeat(3) + pasted("g3 e4 c5 c5"))
  expect window.reply() == "Not pasted: 4 notes, but room for 3." and has_notes(window.state, "")
  window.send(pasted("g3 e4 c5 c5 x"))
  expect window.reply() == not_notes
  window.send(pasted("g3 e4 c5"))
  expect has_notes(window.state, "- | - | - | G3 E4 C5")
  expect window.state.cursor == Cursor { at: 3, upper: :soprano }
}

test "a refused paste's reply is at the top of a list that was scrolled" {
  var window = Window()
  window.send("c#4".repeat(10) + page_down + pasted("x"))
  expect window.reply() == not_notes
  window.send(page_down + pasted("c4c4c4"))
  expect window.reply() == "Not pasted: 3 notes, but room for 2."
}

test "a half-typed note outlasts a refused paste, but not one that's written" {
  var window = Window()
  window.send("f#" + pasted("x") + "3")
  expect has_notes(window.state, "F#3")
  window.send("{down}g#" + pasted("a3"))
  expect has_notes(window.state, "A3") and window.state.draft is none
  expect window.state.cursor == Cursor { upper: :alto }
}

test "a paste doesn't answer q's question, or wait for the answer" {
  var window = Window()
  window.send("a3q" + pasted("y") + pasted("f4"))
  expect window.screen().contains("Quit?") and not window.session.has_quit()
  window.send("n")
  expect has_notes(window.state, "A3")
}

test "a blank paste does nothing, and nor does any while q is asking" {
  var window = Window()
  window.send("c#4".repeat(9) + each("f# ", "f#h") + page_down)
  text = if each(false, true) {
    each(gaps)
  } else {
    window.send("q")
    each("y", "n", "\x1b", "f4", "x")
  }

  (state, screen) = (copy window.state, window.screen())
  window.send(pasted(text))
  expect window.state == state and window.screen() == screen and not window.session.has_quit()
}

// The program after any work, with the list scrolled down from a reply, and perhaps a draft.
fn window_after(steps: Steps, draft: Draft?) -> Window {
  var window = Window()
  for step in steps { press(edit window, step) }
  window.send((if draft is none { "h" } else { "{keys_of(draft)} " }) + page_down)
  window
}

type Written { sung: Note, is_capital: Bool, gap: u8 }

type Run = List<Written> where 1 <= it.size <= 26  // The longest exercise has 24 places.

fn text_of(run: [Written]) -> Text {
  run
    .map(written => {
      name = if written.is_capital { "{written.sung}" } else { "{written.sung}".lower_ascii() }
      gaps[written.gap % gaps.size] + name + gaps[written.gap / gaps.size % gaps.size]
    })
    .join("")
}

test "pasted notes do what typing them does if there's room for all, and else are refused" (
  steps: Steps,
  draft: Draft?,
  run: Run,
) {
  var window = window_after(steps, draft), typist = window_after(steps, draft)
  cursor = window.state.cursor
  room = 3 * (window.state.sheet().columns.size - cursor.at) - Int(cursor.upper)
  window.send(pasted(text_of(run)))

  if run.size <= room {
    typist.session.send_event(:key(:escape, :plain))
    for written in run { typist.send("{written.sung}") }
    expect window.state == typist.state and window.screen() == typist.screen()
  } else {
    notice = "Not pasted: {run.size} notes, but room for {room}."
    expect window.state == App { ..typist.state, notice } and window.reply() == notice
  }
}

// None of these becomes a note by what stands before or after it.
const strays: List<Text> = [
  "s", "q", "qy", "n", "p", "r", "t", "4", "#4", "c ", "f# 4", "h5", "fb#4", "fB4", "f###4",
  "bbbb3", ",", "é", "\x03", "\x7f", "\x1b[C",
]

test "a paste with anything else in it is refused whole, and is never a command" (
  steps: Steps,
  draft: Draft?,
  run: Run,
  at: u8,
  stray: u8,
) {
  var window = window_after(steps, draft)
  expected = App { ..window.state, notice: not_notes }
  split = at % (run.size + 1)
  window.send(pasted(text_of(run[..split]) + strays[stray % strays.size] + text_of(run[split..])))
  expect window.state == expected and window.reply() == not_notes
  expect not window.session.has_quit() and Fs.files.is_empty()
}
