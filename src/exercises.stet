// The exercises that the program supplies, from easy to hard.
import ./chord { Chord }
import ./level { Level }
import ./lookahead
import ./note { Direction, Note, Spelling }
import ./rulebook
import ./voice { Column, Voicing }

// Each row is in the exercise's own key. `chords` and `bass` have a word for each chord.
pub table Exercise   | caption: Str         | keynote: Str | mode: Str | chords: Str                     | bass: Str {
  four_steps_home    | "Four steps home"    | "C"          | "major"   | "F C G7 C"                      | "F3 E3 D3 C3"
  down_to_a_cadence  | "Down to a cadence"  | "F"          | "major"   | "F C Dm C F"                    | "F3 E3 D3 C3 F2"
  whole_scale        | "The whole scale"    | "G"          | "major"   | "G D Em Bm C G D7 G"            | "G3 F#3 E3 D3 C3 B2 A2 G2"
  andalusian_cadence | "Andalusian cadence" | "A"          | "minor"   | "Am G F E"                      | "A3 G3 F3 E3"
  lament             | "Lament"             | "C"          | "minor"   | "Cm G C7 F Ab G Cm"             | "C4 B3 Bb3 A3 Ab3 G3 C3"
  little_room        | "Little room"        | "D"          | "minor"   | "Dm C Bb A A7 Dm"               | "D4 C4 Bb3 A3 G3 F3"
  sharp_descent      | "Sharp descent"      | "C#"         | "minor"   | "C#m G# C#7 F# A G#7 C#m"       | "C#4 B#3 B3 A#3 A3 G#3 C#3"
  narrow_stair       | "Narrow stair"       | "Eb"         | "minor"   | "Ebm Db Cb Bb Bb7 Ebm Ddim Ebm" | "Eb4 Db4 Cb4 Bb3 Ab3 Gb3 F3 Eb3"
}

// Which of its two keys an exercise is in: its own, or the one that's a whole tone higher.
pub table Transposition | to_other: Direction {
  original              | :up
  transposed            | :down
}

pub fn Transposition.other(self) -> Transposition {
  if self is :original { :transposed } else { :original }
}

pub fn Exercise.title(self, transposition: Transposition) -> Text {
  "{@caption}, in {@given(transposition).keynote} {@mode}"
}

// Returns the chords and the bass, with no upper notes.
pub fn Exercise.blank(self, transposition: Transposition) -> List<Column> {
  // Every exercise has a solution in its own key.
  claim if transposition is :original { rulebook.can_be_finished(result, :basic) }

  @given(transposition).columns
}

// The strict level, in the key that the title gives.
pub fn Exercise.strict_level(self, transposition: Transposition) -> Level {
  :strict(@given(transposition).keynote)
}

pub fn Exercise.has_solution(self, transposition: Transposition, level: Level) -> Bool {
  claim result == rulebook.can_be_finished(@blank(transposition), level)

  lookahead.blocked_at(@blank(transposition), level) is none
}

// What the student is given in one key.
type Given { columns: List<Column>, keynote: Spelling }

// The ranges aren't transposed with an exercise, so it may then have no solution.
type Givens { original: Given, transposed: Given }
  claim rulebook.can_be_finished(@original.columns, :basic)
  claim @transposed.columns.size == @original.columns.size

// The build works these out, so it stops at an exercise that has no basic solution in its own key,
// or that can't be written in both.
const all_givens: List<Givens> = Exercise.all.map(exercise => exercise.givens())

fn Exercise.given(self, transposition: Transposition) -> read Given {
  match transposition {
    :original => all_givens[Int(self)].original
    :transposed => all_givens[Int(self)].transposed
  }
}

fn Exercise.givens(self) -> Givens {
  keynote = Spelling.parse(@keynote) else panic("{@keynote} isn't a keynote")
  original = Given { columns: @parsed(), keynote }
  if lookahead.blocked_at(original.columns, :basic) is not none { panic("{@name} has no solution") }

  transposed = original.transposed_up() else panic("{@name} can't be written a whole tone higher")
  Givens { original, transposed }
}

fn Given.transposed_up(self) -> Given? {
  claim if result is some(transposed) { transposed.columns.size == @columns.size }

  var columns = List<Column>()
  for Column { chord, voicing } in @columns {
    bass = try voicing.bass.transposed(:up)
    columns.push(Column { chord: try chord.transposed_up(), voicing: Voicing { bass } })
  }

  Given { columns, keynote: try @keynote.transposed_up() }
}

fn Exercise.parsed(self) -> List<Column> {
  names = @chords.words().list()
  var columns = List<Column>()
  for at, word in @bass.words().list() {
    chord = Chord.parse(names[at]) else panic("{names[at]} isn't a chord")
    bass = Note.parse(word) else panic("{word} isn't a note")
    columns.push(Column { chord, voicing: Voicing { bass } })
  }

  columns
}
