// Transposing an exercise by a whole tone with t.
import system { FakeDisk }
import ./app { App, Cursor }
import ./exercises { Exercise, Transposition }
import ./layout
import ./pasting { not_notes }
import ./samples { Changes }
import ./voice { Upper }
import ./window {
  Window, after_typing, delete, findings_after, left, page_down, pasted, right, screen_after, up,
}

with Fs, Disk, FileInfo, FileControl = FakeDisk.new()

// Returns the cells of the table's row that has this label.
fn row_of(screen: Str, label: Str) -> Text {
  row = screen.lines().first_where(line => line.starts_with("{label} "))
    else panic("no {label} row")
  cells = row.char_list()[label.size..layout.min_columns - layout.panel_width]
    .map(char => "{char}")
    .join("")
  cells.words().list().join(" ")
}

test "t transposes the open exercise up a whole tone, where it stays until the next t" {
  screen = screen_after("t")
  expect screen.starts_with("Exercise 1 of 8: Four steps home, in D major ")
  expect row_of(screen, "Bass") == "G3 F#3 E3 D3" and row_of(screen, "Chord") == "G D A7 D"
  expect findings_after("t").is_empty()
  expect screen_after("tn") == screen_after("n") and screen_after("tn").contains("in F major")
  expect screen_after("tnp") == screen
  expect screen_after("tnpt") == screen_after("")
}

test "the ranges aren't transposed with the exercise" {
  expect findings_after("{right}g4").is_empty()
  expect findings_after("{right}g4t") == ["[3] Out of range in chord 2: Tenor A4 is outside C3–G4."]
  expect screen_after("{right}g4tt") == screen_after("{right}g4")
}

test "the leading note of D# minor is C##, and never D" {
  screen = screen_after("nnnnnnt")
  expect screen.contains("Sharp descent, in D# minor")
  expect row_of(screen, "Chord") == "D#m A# D#7 G# B A#7 D#m"
  expect row_of(screen, "Bass") == "D#4 C##4 C#4 B#3 B3 A#3 D#3"
  keys = "nnnnnn{each("tr", "rt")}{right}"
  expect findings_after(keys + pasted("e#4 a#4 c##5"))
    == ["[8] Doubled leading note in chord 2: Bass C##4 and Soprano C##5."]
  expect findings_after(keys + pasted("e#4 a#4 d5"))
    == ["[1] Misspelled note in chord 2: Soprano D5 is C##5 in A# (A# C## E#)."]
}

test "rule 9 goes by the key that's in the title" {
  keys = "r{right}{right}{up}{up}b4{up}{up}g4"
  expect findings_after("{keys}t")
    == ["[9] Leading note in chords 3–4: Soprano C#5→A4 should rise a semitone to D."]
  expect findings_after(keys + each("", "tt"))
    == ["[9] Leading note in chords 3–4: Soprano B4→G4 should rise a semitone to C."]
}

test "a wrong note is transposed like any other" {
  expect findings_after("nnn{right.repeat(3)}{up}ab4t")
    == ["[1] Misspelled note in chord 4: Alto Bb4 is A#4 in F# (F# A# C#)."]
}

test "t shows what starting in that key would have, and another t undoes it" (
  exercise: Exercise,
  is_strict: Bool,
  is_begun: Bool,
  changes: Changes,
) {
  var late = Window(samples.opened(exercise, samples.changed(exercise, is_begun, changes)))
  var early = Window(samples.opened(exercise, []))
  late.send(if is_strict { "r" } else { "" })
  early.send(if is_strict { "r" } else { "" })

  sheets = copy late.state.sheets
  late.send("t")
  if late.reply().starts_with("Not moved") {
    expect late.state.sheets == sheets
    return
  }

  early.send("t")
  for at, column in sheets[Int(exercise)].columns {
    for upper in Upper.all {
      sung = column.voicing.note(upper.voice) else continue
      early.state.sheets[Int(exercise)].write(at, upper, sung.transposed(:up))
    }
  }

  expect late.state.sheets == early.state.sheets and late.screen() == early.screen()
  late.send("t")
  expect late.state.sheets == sheets
}

// Presses t after these keys, and returns the reply, which has to be all that changes.
fn refusal_after(keys: Str) -> Text {
  var window = Window()
  window.send(keys)
  before = copy window.state
  window.send("t")
  notice = window.reply()
  expect window.state == App { ..before, notice }
  notice
}

test "t names the first note that can't be written in the other key, and changes nothing" {
  (keys, name) = each(
    ("a3 e##4 b9", "E##4"),
    ("a3 e##4 b9{left}{up}{delete}", "B9"),
    ("tfbb4", "Fbb4"),
    ("tc0 f#", "C0"),
    // It goes by their places, and not by when they were written.
    ("{right}b9{left}{up}e##4{page_down}", "E##4"),
    // The note is named even if there's no solution in the other key.
    ("pb##4", "B##4"),
  )
  expect refusal_after(keys) == "Not moved: {name} can't be written in the other key."
}

test "t never leads to an exercise that has no solution, whatever notes are written" {
  notes = each("", "f4 a4 d", "c#4".repeat(9) + page_down)
  expect refusal_after("p{notes}") == "Not moved: this exercise has no solution in the other key."
  expect refusal_after("pppr{notes}")
    == "Not moved: this exercise has no strict solution in the other key."
}

test "the sixth exercise can only be strict in its own key" {
  (state, frame) = after_typing("ppptr")
  expect state.sheet().level is :basic and frame.text().contains("Little room, in E minor")
  expect frame.text().contains("Not changed: this exercise has no strict solution in this key.")
  expect screen_after("ppptrtr") == screen_after("pppr")
}

test "whenever r or t says that there's no solution, there's none wherever it says" {
  (exercise, key) = (each(Exercise.all), each("r", "t"))
  (state, _) = after_typing("n".repeat(Int(exercise)) + each("", "r", "t", "rt", "tr") + key)
  here = state.sheet().transposition

  // Each is one of the exercise's keys, and whether the level is strict.
  denied: List<(Transposition, Bool)> = match state.notice.cut_text("this exercise has no ").1
      else "" {
    "" => []
    "solution under the strict rules." => [(:original, true), (:transposed, true)]
    "strict solution in this key." => [(here, true)]
    "strict solution in the other key." => [(here.other(), true)]
    "solution in the other key." => [(here.other(), false), (here.other(), true)]
    else => panic("say here what this means: {state.notice}")
  }

  for (transposition, is_strict) in denied {
    expect samples.answer(exercise, transposition, is_strict) is none
  }
}

test "t waits for a window with room, and then drops a half-typed note" {
  var window = Window()
  window.send("a3 f")
  screen = window.screen()
  window.resize(60, 20)
  window.send("t")
  window.resize(80, 24)
  expect window.screen() == screen
  window.send("t")
  expect row_of(window.screen(), "Tenor") == "B3 ·· ·· ··"
  expect row_of(window.screen(), "Alto") == "·· ·· ·· ··"
  expect window.state.cursor == Cursor { upper: :alto } and window.state.draft is none
}

test "t does nothing while q is asking, and isn't a command in a paste" {
  expect after_typing("a3qtn").0 == after_typing("a3").0
  expect after_typing("a3" + pasted("t")).0 == App { ..after_typing("a3").0, notice: not_notes }
}
