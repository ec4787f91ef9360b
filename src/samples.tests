// Music for the tests, written as text.
import ./app { App }
import ./chord { Chord }
import ./exercises { Exercise, Transposition }
import ./level { Level }
import ./note { Accidental, Letter, Note, Octave, Spelling }
import ./sheet { Sheet }
import ./voice { Column, Upper, Voicing }

pub fn note_of(text: Str) -> Note { Note.parse(text) else panic("{text} isn't a note") }

pub const every_note: List<Note> = Letter.all.flat_map(
  letter => Accidental.all.flat_map(accidental => {
    List.filled_by(10, octave => Note {
      spelling: Spelling { letter, accidental },
      octave: Octave(octave),
    })
  })
)

pub fn strict_in(keynote: Str) -> Level {
  :strict(Spelling.parse(keynote) else panic("{keynote} isn't a keynote"))
}

// An exercise with no strict solution is always at basic.
pub fn level_of(exercise: Exercise, is_strict: Bool) -> Level {
  strict = exercise.strict_level(:original)
  if is_strict and exercise.has_solution(:original, strict) { strict } else { :basic }
}

// Adds upper notes such as "C4 E4 A4 | B3 - G4" to the first chords. Each group has the tenor, the
// alto and the soprano, and a dash is a note that isn't written.
pub fn written(take columns: List<Column>, notes: Str) -> List<Column> {
  for at, group in notes.split('|').list() {
    for position, word in group.words().list() {
      if word != "-" { columns[at].voicing.set(Upper.all[position], note_of(word)) }
    }
  }

  columns
}

pub fn first_exercise(notes: Str) -> List<Column> {
  written(Exercise.four_steps_home.blank(:original), notes)
}

pub fn music(chords: Str, bass: Str, notes: Str) -> List<Column> {
  names = chords.words().list()
  var columns = List<Column>()
  for at, word in bass.words().list() {
    chord = Chord.parse(names[at]) else panic("{names[at]} isn't a chord")
    columns.push(Column { chord, voicing: Voicing { bass: note_of(word) } })
  }

  written(columns, notes)
}

// Notes near the voices' ranges, so that most of the complaints aren't about those.
pub type NearOctave = Int where 3 <= it <= 5
pub type Change { at: u8, upper: Upper, tone: u8, octave: NearOctave, stray: Spelling? }
pub type Changes = List<Change> where it.size <= 12

// Starts from a solution or from nothing. Each change writes a tone of the chord, or a stray note.
pub fn changed(exercise: Exercise, is_begun: Bool, changes: Changes) -> List<Column> {
  var columns =
    written(exercise.blank(:original), if is_begun { starting_answer(exercise) } else { "" })
  for change in changes {
    edit column = columns[change.at % columns.size]
    tone = column.chord.tones[change.tone % column.chord.tones.size]
    spelling = if change.tone % 4 == 3 { change.stray else tone } else { tone }
    column.voicing.set(change.upper, Note { spelling, octave: change.octave })
  }

  columns
}

// Writes the upper notes of `columns` in the sheet.
pub fn fill(edit work: Sheet, columns: [Column]) {
  for at, column in columns {
    for upper in Upper.all {
      sung = column.voicing.note(upper.voice) else continue
      work.write(at, upper, sung)
    }
  }
}

pub fn sheet_of(exercise: Exercise, columns: [Column]) -> Sheet {
  var work = Sheet.new(exercise)
  fill(edit work, columns)
  work
}

// Returns the program with this exercise open, and with the upper notes of `columns` written in it.
pub fn opened(exercise: Exercise, columns: [Column]) -> App {
  var state = App.new()
  state.turn_page(Int(exercise))
  fill(edit state.sheets[Int(exercise)], columns)
  state
}

// Reads "chord 2" or "chords 2–3" back as indexes.
pub fn chords_in(words: Str) -> List<Int> {
  numbers = words.trim_prefix("chords ").trim_prefix("chord ").split_text("–")
  numbers.map(number => (number.to_int() else panic("{words} names no chord")) - 1)
}

// The keys that solve the first exercise in README.md, and the file that s then saves.
pub const readme_answer = "a3 f4 c5 g3 g4 c5 g3 f4 b4 g3 e4 c5"

pub const readme_file = """
  Four steps home, in C major

  Soprano  C5  C5  B4  C5
  Alto     F4  G4  F4  E4
  Tenor    A3  G3  G3  G3
  Bass     F3  E3  D3  C3
  Chord    F   C   G7  C

  """

// The keys of another solution to it.
pub const other_answer = "f4a4c5 g4g4c5 f4g4b4 e4g4c5"

// The key, the chords and the bass a whole tone higher, written out by hand.
pub table transposed(exercise: Exercise) -> (Str, Str, Str) {
  :four_steps_home    => ("D major", "G D A7 D", "G3 F#3 E3 D3")
  :down_to_a_cadence  => ("G major", "G D Em D G", "G3 F#3 E3 D3 G2")
  :whole_scale        => ("A major", "A E F#m C#m D A E7 A", "A3 G#3 F#3 E3 D3 C#3 B2 A2")
  :andalusian_cadence => ("B minor", "Bm A G F#", "B3 A3 G3 F#3")
  :lament             => ("D minor", "Dm A D7 G Bb A Dm", "D4 C#4 C4 B3 Bb3 A3 D3")
  :little_room        => ("E minor", "Em D C B B7 Em", "E4 D4 C4 B3 A3 G3")
  :sharp_descent      => ("D# minor", "D#m A# D#7 G# B A#7 D#m", "D#4 C##4 C#4 B#3 B3 A#3 D#3")
  :narrow_stair       => ("F minor", "Fm Eb Db C C7 Fm Edim Fm", "F4 Eb4 Db4 C4 Bb3 Ab3 G3 F3")
}

// A solution in each key and at each level. Wherever there's none here, a separate search that was
// written from the rules' words found none.
pub table answer(exercise: Exercise, transposition: Transposition, is_strict: Bool) -> Str? {
  :four_steps_home    | :original   | false => "F4 A4 C5 | G4 G4 C5 | F4 G4 B4 | E4 G4 C5"
  :four_steps_home    | :original   | true  => "A3 C4 C5 | G3 E4 C5 | B3 G4 F5 | G3 E4 E5"
  :four_steps_home    | :transposed | false => "B3 G4 D5 | F#3 A4 D5 | G3 A4 C#5 | D3 F#4 A4"
  :four_steps_home    | :transposed | true  => "B3 D4 G4 | D4 D4 A4 | C#4 G4 A4 | D4 F#4 A4"
  :down_to_a_cadence  | :original   | false => "C4 A4 C5 | C4 G4 C5 | D4 F4 A4 | E4 G4 C5 | F4 A4 C5"
  :down_to_a_cadence  | :original   | true  => "A3 C4 C5 | C4 C4 G4 | A3 D4 F4 | C4 E4 G4 | A3 C4 A4"
  :down_to_a_cadence  | :transposed | false => "B3 B3 D5 | F#3 A3 D5 | G3 G3 B4 | D3 A3 F#4 | G3 B3 D4"
  :down_to_a_cadence  | :transposed | true  => "G3 B3 D4 | A3 D4 D4 | G3 B3 E4 | F#3 D4 A4 | G3 D4 B4"
  :whole_scale        | :original   | false => "D4 B4 D5 | D4 A4 D5 | E4 G4 B4 | F#4 F#4 B4 | E4 G4 C5 | D4 G4 D5 | D4 F#4 C5 | D4 G4 B4"
  :whole_scale        | :original   | true  => "B3 D4 D5 | A3 D4 D5 | B3 G4 B4 | B3 F#4 B4 | G3 E4 E5 | G3 G4 D5 | F#3 D4 C5 | D3 D4 B4"
  :whole_scale        | :transposed | false => "C#4 C#4 E4 | G#3 B3 E4 | A3 A3 C#4 | E3 G#3 C#4 | F#3 A3 D4 | A3 A3 E4 | E3 G#3 D4 | A3 C#4 E4"
  :whole_scale        | :transposed | true  => "A3 C#4 E4 | B3 E4 E4 | A3 C#4 F#4 | G#3 C#4 C#4 | F#3 A3 D4 | A3 A3 E4 | G#3 D4 E4 | A3 C#4 E4"
  :andalusian_cadence | :original   | false => "C4 C4 E4 | B3 D4 G4 | C4 F4 A4 | E4 G#4 B4"
  :andalusian_cadence | :original   | true  => "C4 E4 C5 | B3 G4 D5 | C4 A4 A4 | E4 G#4 B4"
  :andalusian_cadence | :transposed | false => "D4 F#4 B4 | A3 C#4 E5 | B3 D4 B4 | F#3 A#3 C#5"
  :andalusian_cadence | :transposed | true  => "B3 F#4 D5 | C#4 A4 E5 | D4 B4 B4 | F#4 A#4 C#5"
  :lament             | :original   | false => "Eb4 G4 C5 | D4 G4 D5 | E4 G4 C5 | F4 A4 C5 | Eb4 C5 C5 | G4 B4 D5 | G4 C5 Eb5"
  :lament             | :original   | true  => "Eb4 G4 G4 | D4 G4 G4 | E4 G4 C5 | F4 A4 C5 | Eb4 C5 C5 | G4 B4 D5 | G4 G4 Eb5"
  :lament             | :transposed | false => "F4 F4 A4 | C#4 E4 A4 | D4 F#4 A4 | B3 G4 D5 | D4 D4 F5 | A3 E4 C#5 | D4 F4 A4"
  :lament             | :transposed | true  => "D4 F4 A4 | E4 A4 A4 | D4 F#4 A4 | D4 D4 G4 | D4 D4 F4 | C#4 E4 A4 | D4 F4 A4"
  :little_room        | :original   | false => "F4 A4 F5 | G4 C5 E5 | D4 D5 F5 | E4 A4 C#5 | E4 A4 C#5 | F4 A4 D5"
  :little_room        | :original   | true  => "F4 A4 D5 | E4 C5 G5 | F4 D5 D5 | C#4 A4 E5 | C#4 A4 E5 | F4 A4 D5"
  :little_room        | :transposed | false => "E4 G4 B4 | F#4 A4 D5 | E4 E4 G5 | B3 F#4 D#5 | B3 F#4 D#5 | E4 E4 B4"
  :little_room        | :transposed | true  => none
  :sharp_descent      | :original   | false => "E4 G#4 C#5 | D#4 G#4 D#5 | E#4 G#4 C#5 | C#4 F#4 C#5 | C#4 E4 C#5 | D#4 F#4 B#4 | E4 G#4 C#5"
  :sharp_descent      | :original   | true  => "E4 E4 G#4 | D#4 G#4 G#4 | E#4 G#4 C#5 | C#4 A#4 F#5 | E4 C#5 C#5 | F#4 B#4 D#5 | E4 G#4 E5"
  :sharp_descent      | :transposed | false => "F#4 F#4 A#4 | C##4 E#4 A#4 | D#4 F##4 A#4 | D#4 G#4 G#4 | B3 D#4 F#4 | C##4 E#4 G#4 | D#4 F#4 A#4"
  :sharp_descent      | :transposed | true  => "D#4 F#4 A#4 | E#4 A#4 A#4 | D#4 F##4 A#4 | D#4 D#4 G#4 | D#4 D#4 F#4 | C##4 E#4 G#4 | A#3 D#4 F#4"
  :narrow_stair       | :original   | false => "Gb4 Gb4 Bb4 | F4 Ab4 Db5 | Gb4 Cb5 Eb5 | D4 D5 F5 | D4 Bb4 F5 | Eb4 Bb4 Eb5 | F4 Ab4 D5 | Gb4 Bb4 Eb5"
  :narrow_stair       | :original   | true  => none
  :narrow_stair       | :transposed | false => none
  :narrow_stair       | :transposed | true  => none
}

// The answer in the key and at the level that an exercise starts in.
pub fn starting_answer(exercise: Exercise) -> Str {
  answer(exercise, :original, is_strict: false) else panic("every exercise starts with a solution")
}
