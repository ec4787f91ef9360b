fn spelled(name: Str) -> Text {
  (Chord.parse(name) else panic("{name} isn't a chord")).spelled_out()
}

test "each quality is spelled in thirds" {
  expect spelled("E") == "E G# B"
  expect spelled("Fm") == "F Ab C"
  expect spelled("Ddim") == "D F Ab"
  expect spelled("Bb7") == "Bb D F Ab"
}

test "remote chords keep their letters" {
  expect spelled("G#7") == "G# B# D# F#"
  expect spelled("Cb") == "Cb Eb Gb"
  expect spelled("D#") == "D# F## A#"
  expect spelled("Gbm") == "Gb Bbb Db"
}

const circle_of_fifths = """
  Fbb Cbb Gbb Dbb Abb Ebb Bbb Fb Cb Gb Db Ab Eb Bb F C G D A E B
  F# C# G# D# A# E# B# F## C## G## D## A## E## B##
  """

test "every name is a chord, unless a tone would need a triple sharp or flat" {
  names = circle_of_fifths.words().list()
  (suffix, places) = each(("", "0 4 1"), ("m", "0 -3 1"), ("dim", "0 -3 -6"), ("7", "0 4 1 -2"))
  for at, root in names {
    tones = places.words().filter_map(place => names.get(at + try place.to_int()))
    if tones.size == places.words().count() {
      expect spelled(root + suffix) == tones.join(" ")
    } else {
      expect Chord.parse(root + suffix) is none
    }
  }
}

test "other names aren't chords" {
  expect Chord.parse(each("", "m", "H", "Cm7", "C9", "B##")) is none
}

test "a chord that's transposed up keeps its quality, and its root is two fifths further on" {
  names = circle_of_fifths.words().list()
  suffix = each("", "m", "dim", "7")
  for at, root in names {
    chord = Chord.parse(root + suffix) else continue
    expect chord.transposed_up()
      == if names.get(at + 2) is some(higher) { Chord.parse(higher + suffix) } else { none }
  }
}
