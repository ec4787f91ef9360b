import ./samples

// The note that these keys spell, as a paste would read it. It begins at the last of the letters a
// and c to g, or else at the first b, and spaces don't count.
fn spelled_by(keys: [Char]) -> Note? {
  start = try (keys.find_last_where(key => key is 'a' | 'c'..='g' | 'A' | 'C'..='G')
    else keys.find_where(key => key is 'b' | 'B'))
  name = keys[start..].filter(key => key != ' ').map(key => "{key}").join("")
  (try note.parse_run(name)).first()
}

// The first exercise with only its first place empty, which leaves the look-ahead little to do.
fn nearly_solved() -> App {
  notes = "- A4 C5 | G4 G4 C5 | F4 G4 B4 | E4 G4 C5"
  samples.opened(:four_steps_home, samples.first_exercise(notes))
}

// Types the keys, none of which is a digit, and then the octave.
fn expect_written_as_spelled(start: App, keys: [Char], octave: Char) {
  var state = copy start
  for key in keys + [octave] { state.type_char(key) }
  sung = spelled_by(keys + [octave])
  expect state.sheet().columns[0].voicing.tenor == sung and state.draft is none
  if sung is none { expect state == App { ..start, notice: state.notice } }
}

test "any few keys and a digit write the note that they spell, or else nothing" {
  start = nearly_solved()
  var runs: List<List<Char>> = [[each("bBcE#x ".char_list())]]
  for _ in 0..4 {
    runs = runs.flat_map(keys => "bBcE#x ".char_list().map(key => keys + [key]))
    for keys in runs { expect_written_as_spelled(start, keys, '4') }
  }
}

test "every note can be typed, with its letter in either case" {
  (start, letter) = (nearly_solved(), each(Letter.all))
  for accidental in note.Accidental.all {
    name = "{Spelling { letter, accidental }}"
    for keys in [name, name.lower_ascii()] {
      for octave in "0123456789".chars {
        expect_written_as_spelled(start, keys.char_list(), octave)
      }
    }
  }
}

test "no key is ever left out of a note, whatever it is and wherever it comes" (
  spelling: Spelling,
  stray: Char,
  octave: Octave,
) {
  (start, name) = (nearly_solved(), "{spelling}".char_list())
  printable = List.filled_by(95, index => Char(u8(32 + index)))
  for key in printable + "♯♭♮𝄪４\u{a0}{stray}".char_list() {
    if key.is_digit() { continue }
    for at in 1..=name.size {
      expect_written_as_spelled(start, name[..at] + [key] + name[at..], Char(u8(48 + octave)))
    }
  }
}
