// Switching an exercise to the strict level with r, and what it then finds.
import system { FakeDisk }
import ./exercises { Exercise }
import ./samples { Changes }
import ./window { Window, after_typing, down, findings_after, pasted, right, screen_after, up }

with Fs, Disk, FileInfo, FileControl = FakeDisk.new()

test "a basic solution is judged again at each switch, and isn't saved as strict" {
  keys = "a3 f4 c5 g3 g4 c5 g3 f4 b4 g3 g4 e5"
  expect screen_after(keys).contains("Solved!")
  expect not screen_after("{keys}r").lower_ascii().words().any(word => word.starts_with("solved"))
  expect screen_after("{keys}rs").contains("Not saved") and Fs.files.is_empty()
  expect findings_after("{keys}r") == [
    "[9] Leading note in chords 3–4: Soprano B4→E5 should rise a semitone to C.",
    "[10] Unresolved seventh in chords 3–4: Alto F4→G4 should fall a step.",
  ]
  expect screen_after("{keys}rr") == screen_after(keys)
}

test "a half-typed note outlasts a switch, and may then be too far above the alto" {
  expect findings_after("a3 c4 fr5")
    == ["[7] Wide spacing in chord 1: Soprano F5 is over an octave above Alto C4."]
  expect findings_after("a3 c4 cr5").is_empty()
}

test "the leading note of C# minor is B#, and never C" {
  keys = "nnnnnnr{right}"
  expect findings_after(keys + pasted("d#4 g#4 b#4"))
    == ["[8] Doubled leading note in chord 2: Bass B#3 and Soprano B#4."]
  expect findings_after(keys + pasted("d#4 g#4 c5"))
    == ["[1] Misspelled note in chord 2: Soprano C5 is B#4 in G# (G# B# D#)."]
}

test "there's a warning once no strict ending is left, even if a basic one is" {
  keys = "nnn{right}{right}{up}f4"
  warning = "Dead end: no legal way to finish chords 3–4 with Alto F4 in chord 3."
  expect screen_after(keys).contains("still a way to finish")
  expect findings_after("{keys}r") == [warning]
  expect findings_after("{keys}r{right}{down}g#4")
    == ["[11] Augmented second in chords 3–4: Alto F4→G#4."]
  expect findings_after("{keys}r{right}{down}ab4")
    == [warning, "[1] Misspelled note in chord 4: Alto Ab4 is G#4 in E (E G# B)."]
}

test "going past a neighbor's last note is an overlap, and reaching it isn't" {
  expect findings_after("rc4 f4 a4 g3 c4 e4")
    == ["[12] Overlap: Soprano E4 in chord 2 is below Alto F4 in chord 1."]
  expect findings_after("ra3 c4 f4 c4").is_empty()
}

test "a leading note that rises a semitone to the wrong letter is told the keynote" {
  expect findings_after("nnnnnnr{right.repeat(5)}{up}{up}b#4{up}{up}db5") == [
    "[1] Misspelled note in chord 7: Soprano Db5 is C#5 in C#m (C# E G#).",
    "[9] Leading note in chords 6–7: Soprano B#4→Db5 should rise a semitone to C#.",
  ]
}

test "a seventh that falls too wide a step is told the step's size" {
  (next, step) = each(("Ebb4", "a step of 1 or 2 semitones"), ("E#4", "a step"), ("D4", "a step"))
  screen = screen_after("r{right}{right}{up}f4{right}{down}{next}")
  text = "[10] Unresolved seventh in chords 3–4: Alto F4→{next} should fall {step}."
  expect screen.words().list().join(" ").contains(text)
}

test "only the last exercise is refused the strict level, whatever notes are written" {
  page = each(0..8)
  (state, frame) = after_typing("n".repeat(page) + each("", "c#4c#4", "f3f4") + "r")
  expect (state.sheet().level is :basic) == (page == 7)
  expect frame.text().contains("Not changed: this exercise has no solution under the strict rules.")
    == (page == 7)
}

test "a switch shows what starting at that level would have, and switching back undoes it" (
  exercise: Exercise,
  is_begun: Bool,
  changes: Changes,
) {
  columns = samples.changed(exercise, is_begun, changes)
  var late = Window(samples.opened(exercise, columns))
  var early = Window(samples.opened(exercise, []))
  early.send("r")
  samples.fill(edit early.state.sheets[Int(exercise)], columns)

  sheets = copy late.state.sheets
  late.send("r")
  expect late.state == early.state and late.screen() == early.screen()
  late.send("r")
  expect late.state.sheets == sheets
}
