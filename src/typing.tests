// Typing and erasing notes, and moving among them.
import system { FakeDisk }
import extra/tui { Event }
import ./app { App, Cursor }
import ./note { Spelling }
import ./samples { other_answer }
import ./steps { usual_events }
import ./window {
  Window, after_typing, backspace, delete, down, has_notes, left, notes_after, pasted, right,
  screen_after, up,
}
import ./wording { typing_help }

with Fs, Disk, FileInfo, FileControl = FakeDisk.new()

const bad_sign = "Not written: a note's sign is #, ##, b or bb, with a small b."

test "notes go up through a chord and on to the next" {
  expect notes_after("c4 F4\ra4g##3") == "C4 F4 A4 G##3"
}

test "b is a letter at first, and then a flat" {
  expect notes_after("b3 bb3 bbb3 eb4 B4") == "B3 Bb3 Bbb3 Eb4 B4"
}

test "a key that makes no note says why" {
  expect screen_after(each("c4 4", "c4 h", "c4 f\r")).contains(typing_help)
  expect not screen_after("c4 ").contains(typing_help)
  expect screen_after("c###").contains(bad_sign)
}

// main reads an Esc before a letter as two keys, so it only sees Alt if the terminal has a code for
// it.
test "a letter with Ctrl or Alt isn't a note or a command" {
  expect notes_after(each("\x01", "\x1ba", "\x1bn") + "4 c4") == "C4"
  expect screen_after("\x1bn").contains("Exercise 1 of 8")
}

test "a half-typed note is shown, and moving away drops it" {
  expect screen_after("f#").contains("Tenor   F#_")
  expect notes_after("f#{right}4") == ""
}

test "Backspace drops the draft, and then the notes from the last" {
  expect notes_after("c4f4a4g{backspace}4") == "C4 F4 A4"
  expect notes_after("c4f4a4{backspace}{backspace}") == "C4"
  expect notes_after("c4{backspace}{backspace}a3") == "A3"
}

test "any note can be replaced or deleted" {
  expect notes_after("c4f4a4{left}a3{delete}") == "A3 - A4"
}

test "the cursor stays on the upper voices" {
  expect after_typing("{left}{down}").0.cursor == Cursor {}
  expect after_typing(each(other_answer, "{right}{up}".repeat(9))).0.cursor
    == Cursor { at: 3, upper: :soprano }
}

test "each exercise keeps its own notes" {
  expect notes_after("c4na3") == "A3" and notes_after("c4na3p") == "C4"
  expect screen_after("p").contains("Exercise 8 of 8")
}

test "a note with any other sign isn't written, and the reply says why" {
  var window = Window()
  window.send(
    each("f♯4", "e♭4", "fx4", "cb#4", "c#b4", "f###4", "ebbbb4", "fxb4", "EB4", "BB3", "EBB4")
  )
  expect window.state == App { ..App.new(), notice: bad_sign } and window.reply() == bad_sign
  window.send("a3")
  expect has_notes(window.state, "A3") and not window.screen().contains(bad_sign)
}

test "a spoiled note is dropped by its digit or by Backspace, and the note under it stays" {
  var window = Window()
  window.send("a3{down}gx")
  expect window.reply() == bad_sign
  window.send("3")
  expect has_notes(window.state, "A3")
  window.send("gx{backspace}")
  expect has_notes(window.state, "A3") and window.state.draft is none
  window.send("b3")
  expect has_notes(window.state, "B3")
}

test "another letter starts afresh, Enter spoils nothing, and a capital B begins a note" {
  expect notes_after("fxa3 ef4 c\r5") == "A3 F4 C5"
  expect notes_after("B3 Bb3 bbb3 F##4") == "B3 Bb3 Bbb3 F##4"
}

test "a spoiled note outlasts a switch of level, but not a paste" {
  var window = Window()
  window.send("fxr4")
  expect window.state.sheet().level is :strict(_) and has_notes(window.state, "")
  expect window.reply() == bad_sign
  window.send("fx" + pasted("a3"))
  expect has_notes(window.state, "A3") and window.state.draft is none
}

test "more signs leave a note spoiled, and it's shown struck through" {
  (state, frame) = after_typing("f#x" + each("", " ", "\r", "r", "s") + each("#", "b", "B", "♭"))
  expect state.notice == bad_sign and frame.text().contains("Tenor   F#_")
  expect frame.runs()
      .flat_map(row => row.filter_map(run => if run.style.strike { run.text } else { none }))
    == ["F#_"]
}

test "any other key drops or keeps a spoiled note just as it does a valid one" {
  event = each(usual_events + [Event.key(:char(' '), :plain), :paste(" "), :paste("c4c4")])
  if event is :key(:char('b' | '#' | '3'..='5' | 'y'), :plain) { return }
  before = each("a3{down}", "pa3", "a3{right.repeat(3)}{up}")
  var valid = Window(), spoiled = Window()
  valid.send("{before}e#")
  spoiled.send("{before}e#x")
  spoiled.state.notice.clear()
  valid.session.send_event(event)
  spoiled.session.send_event(event)
  expect spoiled.screen() == valid.screen()

  sharp = Spelling { letter: :e, accidental: :sharp }
  if valid.state.draft == :valid(sharp) { valid.state.draft = :spoiled(sharp) }
  expect spoiled.state == valid.state
}
