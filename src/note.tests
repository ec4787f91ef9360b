fn parsed(text: Str) -> Note { Note.parse(text) else panic("{text} isn't a note") }

fn interval(one: Str, other: Str) -> Perfect? { perfect_interval(parsed(one), parsed(other)) }

test "a note reads back as it's written" (note: Note) { expect Note.parse("{note}") == note }

test "other text isn't a note" {
  expect Note.parse(each("", "4", "C", "H4", "C#b4", "C###4", "C44", "C-1", "Cé")) is none
}

test "the octave's number goes with the letter" {
  expect parsed("B#3").pitch() == parsed("C4").pitch()
  expect parsed("Cb4").pitch() == parsed("B3").pitch()
  expect parsed("A4").pitch() - parsed("C4").pitch() == 9
}

test "spellings can sound alike across the end of an octave" {
  expect parsed("B#3").spelling.sounds_like(parsed("C4").spelling)
  expect parsed("Cb4").spelling.sounds_like(parsed("B3").spelling)
  expect not parsed("G#3").spelling.sounds_like(parsed("G3").spelling)
}

test "fifths and octaves may have octaves added" {
  expect interval("C3", each("G3", "G4", "G5", "F2")) == :fifth
  expect interval("B2", "F#4") == :fifth and interval("Bb2", "F3") == :fifth
  expect interval("C3", each("C2", "C3", "C4", "C5")) == :octave
}

test "fourths, diminished fifths and intervals that only sound perfect don't count" {
  expect interval("C3", each("F3", "G2", "Gb3", "G#3", "Abb3", "B#3", "C#4")) is none
}

test "an interval is the same from either end" (one: Note, other: Note) {
  expect perfect_interval(one, other) == perfect_interval(other, one)
}
