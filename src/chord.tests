fn spelled(name: Str) -> Text {
  (Chord.parse(name) else panic("{name} isn't a chord")).spelled_out()
}

test "each quality is spelled in thirds" {
  expect spelled("E") == "E G# B"
  expect spelled("Fm") == "F Ab C"
  expect spelled("Ddim") == "D F Ab"
  expect spelled("Bb7") == "Bb D F Ab"
}

test "remote chords keep their letters" {
  expect spelled("G#7") == "G# B# D# F#"
  expect spelled("Cb") == "Cb Eb Gb"
  expect spelled("D#") == "D# F## A#"
  expect spelled("Gbm") == "Gb Bbb Db"
}

test "other names aren't chords" {
  expect Chord.parse(each("", "m", "H", "Cm7", "C9", "B##")) is none
}
