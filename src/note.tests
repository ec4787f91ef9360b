import ./samples { note_of }

fn interval(one: Str, other: Str) -> Perfect? { perfect_interval(note_of(one), note_of(other)) }

test "a note reads back as it's written" (note: Note) { expect Note.parse("{note}") == note }

test "other text isn't a note" {
  expect Note.parse(each("", "4", "C", "H4", "C#b4", "C###4", "C44", "C-1", "Cé")) is none
}

test "every note is read from a run, with its letter in either case" {
  spelling = Spelling { letter: each(Letter.all), accidental: each(Accidental.all) }
  notes = List.filled_by(10, octave => Note { spelling, octave: Octave(octave) })
  text = notes.map(sung => "{sung}").join(each("", " ", "\t", "\r\n"))
  expect parse_run(text) == notes and parse_run(text.lower_ascii()) == notes
}

// A run as it's defined: it's empty, or it begins with white space or a note, and the rest is a
// run.
fn is_run(text: Str) -> Bool {
  if text.is_empty() { return true }
  if " \t\r\n".has(text[0]) { return is_run(text[1..]) }
  "abcdefgABCDEFG".has(text[0]) and ["", "#", "##", "b", "bb"].any(signs => {
    text[1..].strip_prefix(signs) is some(rest)
      and rest.get(0) is some('0'..='9')
      and is_run(rest[1..])
  })
}

test "a short text is read just when it's a run, and as the notes that it spells" {
  var texts: List<Text> = [""]
  for _ in 0..6 {
    texts = texts.flat_map(text => "bBc#4 h".char_list().map(char => "{text}{char}"))
    for text in texts {
      expect (parse_run(text) is not none) == is_run(text)
      notes = parse_run(text) else continue
      expect notes.map(sung => "{sung}").join("").lower_ascii()
        == text.replace(" ", "").lower_ascii()
    }
  }
}

test "signs, digits and spaces from outside ASCII aren't part of a run" {
  expect parse_run(each("f♯4", "b♭3", "c４", "c4\u{a0}e4", "é4", "c4é")) is none
}

// The keys from the second below a C to the second above the next B, with every name for each.
const keyboard: List<Text> = [
  "Cbb",
  "Cb",
  "C Dbb",
  "C# Db",
  "C## D Ebb",
  "D# Eb Fbb",
  "D## E Fb",
  "E# F Gbb",
  "E## F# Gb",
  "F## G Abb",
  "G# Ab",
  "G## A Bbb",
  "A# Bb",
  "A## B",
  "B#",
  "B##",
]

test "every note is written with the name of its key on a piano" {
  spelling = Spelling { letter: each(Letter.all), accidental: each(Accidental.all) }
  key = keyboard.find_where(names => names.words().has("{spelling}")) else panic("no such name")
  for octave in 0..=9 {
    sung = Note { spelling, octave }
    expect note_of("{spelling}{octave}") == sung and "{sung}" == "{spelling}{octave}"
    expect sung.pitch() == 12 * octave + key - 2
  }
}

test "a name has its own letter" {
  letter = each(Letter.all)
  expect "{Spelling { letter, accidental: each(Accidental.all) }}".starts_with(
    letter.name.upper_ascii()
  )
}

test "the octave's number goes with the letter" {
  expect note_of("B#3").pitch() == note_of("C4").pitch()
  expect note_of("Cb4").pitch() == note_of("B3").pitch()
  expect note_of("A4").pitch() - note_of("C4").pitch() == 9
}

test "spellings can sound alike across the end of an octave" {
  expect note_of("B#3").spelling.sounds_like(note_of("C4").spelling)
  expect note_of("Cb4").spelling.sounds_like(note_of("B3").spelling)
  expect not note_of("G#3").spelling.sounds_like(note_of("G3").spelling)
}

test "fifths and octaves may have octaves added" {
  expect interval("C3", each("G3", "G4", "G5", "F2")) == :fifth
  expect interval("B2", "F#4") == :fifth and interval("Bb2", "F3") == :fifth
  expect interval("C3", each("C2", "C3", "C4", "C5")) == :octave
}

test "fourths, diminished fifths and intervals that only sound perfect don't count" {
  expect interval("C3", each("F3", "G2", "Gb3", "G#3", "Abb3", "B#3", "C#4")) is none
}

test "an interval is the same from either end" (one: Note, other: Note) {
  expect perfect_interval(one, other) == perfect_interval(other, one)
}

test "a whole tone is one letter and two semitones" {
  (low, high) = each(("Bb3", "C4"), ("B3", "C#4"), ("B#3", "C##4"), ("E4", "F#4"), ("Fbb0", "Gbb0"))
  expect note_of(low).transposed(:up) == note_of(high)
    and note_of(high).transposed(:down) == note_of(low)
}

test "every note is transposed there and back, unless it needs a third sign or octave -1 or 10" {
  spelling = Spelling { letter: each(Letter.all), accidental: each(Accidental.all) }
  (there, back, last, stuck) = each(
    (Direction.up, Direction.down, "B9", "E## B##"),
    (Direction.down, Direction.up, "C0", "Fbb Cbb"),
  )
  for octave in 0..=9 {
    sung = Note { spelling, octave }
    is_stuck = stuck.words().has("{spelling}") or "{spelling.letter.symbol}{octave}" == last
    expect (sung.transposed(there) is none) == is_stuck
    transposed = sung.transposed(there) else continue
    expect transposed.transposed(back) == sung
    expect if there is :up {
      transposed.is_step_above(sung, 2)
    } else {
      sung.is_step_above(transposed, 2)
    }
  }
}
