// What a window that's too small takes, and what it leaves alone.
import system { FakeDisk }
import extra/tui { Event }
import ./app { Cursor, Draft }
import ./samples { other_answer, readme_answer }
import ./steps { Steps, keys_of, press, usual_events }
import ./window { Window, backspace, has_notes, pasted }

with Fs, Disk, FileInfo, FileControl = FakeDisk.new()

test "a window that's too small shows only how to go on, and hides the reply and the warning" {
  var window = Window()
  window.send("f3 f4s")
  expect window.list()[..2] == [
    "Not saved: write every note and clear every complaint first.",
    "Dead end: no legal way to finish chord 1 with Tenor F3, Alto F4 in chord 1.",
  ]
  window.resize(79, 24)
  expect window.screen().trim() == "Make the window at least 80 by 24, or press q to quit."
}

test "no note is erased or written in a window that's too small" {
  var window = Window()
  window.send("a3f4c5")
  window.resize(60, 20)
  window.send("{backspace}{backspace}ng3" + pasted("c4"))
  window.resize(80, 24)
  expect window.screen().contains("Exercise 1 of 8") and window.screen().contains("3/12 notes")
  expect has_notes(window.state, "A3 F4 C5") and window.state.cursor == Cursor { at: 1 }
}

test "a half-typed note waits while the window is too small" {
  var window = Window()
  window.send("a3f#")
  window.resize(80, 23)
  window.send("5")
  window.resize(80, 24)
  window.send("4")
  expect has_notes(window.state, "A3 F#4")
  expect window.screen().contains("[1] Wrong note in chord 1: Alto F#4")
}

test "a pasted solution is only saved once the window has room" {
  var window = Window()
  window.send(pasted(readme_answer))
  window.resize(79, 24)
  window.send("sq")
  expect Fs.files.is_empty() and window.screen().contains("Quit?")
  window.send("n")
  expect not window.screen().contains("Quit?") and not window.session.has_quit()
  window.resize(80, 24)
  window.send("s")
  expect Fs.files["four-steps-home.txt"] == samples.readme_file
}

// Random events rarely do anything, so `usual` picks from those that do in a larger window.
type Input = usual(u8) | other(Event)

type Inputs = List<Input> where it.size <= 20

const small_sizes: List<(Int, Int)> = [(79, 24), (80, 23), (60, 20), (200, 5), (1, 60), (0, 0)]

test "a window that's too small takes only q and its answers, and keeps nothing for later" (
  is_solved: Bool,
  steps: Steps,
  draft: Draft?,
  size: u8,
  inputs: Inputs,
) {
  set_time_limit(120s)
  var window = Window()
  if is_solved {
    window.send(other_answer)
  } else {
    for step in steps { press(edit window, step) }
  }

  window.send(keys_of(draft))
  var expected = copy window.state

  (columns, rows) = small_sizes[size % small_sizes.size]
  window.resize(columns, rows)
  for input in inputs {
    event = match input {
      :usual(choice) => usual_events[choice % usual_events.size]
      :other(any_event) => any_event
    }

    var should_quit = event is :key(:char('c'), :ctrl)
    match (event, expected.is_confirming_quit) {
      (:key(:char('q'), :plain), false) if expected.has_unsaved_notes() =>
        expected.is_confirming_quit = true
      (:key(:char('q'), :plain), false) | (:key(:char('y'), :plain), true) => should_quit = true
      (:key(:char('n') | :escape, :plain), true) => expected.is_confirming_quit = false
      else => {}
    }

    window.session.send_event(event)
    _ = window.screen()
    expect window.state == expected and Fs.files.is_empty()
    expect window.session.has_quit() == should_quit
    if should_quit { return }
  }

  window.resize(80, 24)
  _ = window.screen()
  expect window.state == expected and Fs.files.is_empty()
}
