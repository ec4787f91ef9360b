import system { FakeDisk }
import ./app { Cursor }
import ./exercises { Exercise }
import ./samples { Changes, other_answer }
import ./window {
  Window, after_typing, backspace, findings_after, left, page_down, page_up, screen_after,
}

with Fs, Disk, FileInfo, FileControl = FakeDisk.new()

test "complaints, warnings and success appear as the notes are typed" {
  expect screen_after("c4").contains("still a way to finish")
  expect screen_after("b#3").contains("[1] Misspelled note in chord 1: Tenor B#3 is C4")
  expect screen_after("b#3").contains("B#3!")
  expect screen_after("f3f4").contains("Dead end") and screen_after("f3f4").contains("F4?")
  expect not screen_after("f3f4{backspace}").contains("Dead end")
  expect screen_after(other_answer).contains("Solved!")
}

test "a note is only called misspelled if the right spelling has an octave from 0 to 9" {
  expect findings_after("b#8")[0] == "[1] Misspelled note in chord 1: Tenor B#8 is C9 in F (F A C)."
  expect findings_after("b#9")[0] == "[1] Wrong note in chord 1: Tenor B#9 isn't in F (F A C)."
}

test "a solved exercise says what to do next" {
  expect screen_after(other_answer).contains("Press s to save it.")
  expect screen_after("{other_answer}s").contains("Press n for the next exercise.")
}

test "the latest complaints come first, and Page Down reaches the rest" {
  wrong = "c#4".repeat(12)
  expect screen_after(wrong).contains("12 complaints")
  expect screen_after(wrong).contains("chord 4: Soprano")
    and not screen_after(wrong).contains("chord 1:")
  expect screen_after(wrong + page_down.repeat(3)).contains("chord 1: Soprano")
}

test "a complaint about the move from the cursor's chord comes before one that's elsewhere" {
  screen = screen_after("c4f4a4 c4e4g4 b3f4g4 g4{left}")
  headings = screen.lines().filter(line => line.starts_with("[")).map(line => line.cut(':').0)
  expect headings == ["[6] Leap in chords 3–4", "[5] Parallel octaves in chords 1–2"]
}

fn chords_named(text: Str) -> List<Int> {
  text.split_text(" in chord")[1..].flat_map(rest => {
    samples.chords_in(rest.trim_prefix("s").trim().cut(' ').0.trim_chars(ascii_set(":.")))
  })
}

test "each complaint is listed once, by how near the chords that it names are to the cursor" (
  exercise: Exercise,
  is_strict: Bool,
  changes: Changes,
) {
  var state = samples.opened(exercise, samples.changed(exercise, is_begun: true, changes))
  if is_strict { state.switch_level() }
  for at in 0..state.sheet().columns.size {
    state.cursor = Cursor { at }
    listed = finding_lines(state).map(line => line.text).filter(text => text.starts_with("["))
    distances = listed.map(text => {
      chords_named(text).map(chord => (chord - at).abs()).min() else panic("{text} names no chord")
    })

    expect distances.is_sorted() and Set.of(listed).size == listed.size
  }
}

test "Page Up undoes Page Down, and does nothing at the top of the list" {
  var window = Window()
  window.send("c#4".repeat(12))
  top = window.screen()
  expect window.list()[0] == "[1] Wrong note in chord 4: Tenor C#4 isn't in C (C E G)."
  window.send(page_down)
  expect window.list()[0] == "[1] Wrong note in chord 3: Tenor C#4 isn't in G7 (G B D F)."
  for _ in 0..2 {
    window.send(page_up)
    expect window.screen() == top
  }
}

test "a refused save says so again after the list has been scrolled" {
  expect screen_after("c#4".repeat(12) + "s{page_down}s").contains("Not saved")
}

test "scrolling never hides the reply to a later key" {
  before = "c#4".repeat(6) + each("", "s", "h", "c###", left)
  key = each("s", "h", "#")
  (state, frame) = after_typing(before + page_down + key)
  expect not state.notice.is_empty() and frame.text().contains(state.notice)
}

test "writing, erasing and moving scroll the list back to its top" {
  (wrong, keys) = ("c#4".repeat(9), each("c#4", backspace, left))
  expect screen_after(wrong + page_down + keys) == screen_after(wrong + keys)
}
