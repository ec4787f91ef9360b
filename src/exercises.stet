// The exercises that the program supplies, from easy to hard.
import ./chord { Chord }
import ./level { Level }
import ./lookahead
import ./note { Note, Spelling }
import ./rulebook
import ./voice { Column, Voicing }

// `chords` and `bass` have a word for each chord.
pub table Exercise   | title: Str                       | chords: Str                     | bass: Str {
  four_steps_home    | "Four steps home, in C major"    | "F C G7 C"                      | "F3 E3 D3 C3"
  down_to_a_cadence  | "Down to a cadence, in F major"  | "F C Dm C F"                    | "F3 E3 D3 C3 F2"
  whole_scale        | "The whole scale, in G major"    | "G D Em Bm C G D7 G"            | "G3 F#3 E3 D3 C3 B2 A2 G2"
  andalusian_cadence | "Andalusian cadence, in A minor" | "Am G F E"                      | "A3 G3 F3 E3"
  lament             | "Lament, in C minor"             | "Cm G C7 F Ab G Cm"             | "C4 B3 Bb3 A3 Ab3 G3 C3"
  little_room        | "Little room, in D minor"        | "Dm C Bb A A7 Dm"               | "D4 C4 Bb3 A3 G3 F3"
  sharp_descent      | "Sharp descent, in C# minor"     | "C#m G# C#7 F# A G#7 C#m"       | "C#4 B#3 B3 A#3 A3 G#3 C#3"
  narrow_stair       | "Narrow stair, in Eb minor"      | "Ebm Db Cb Bb Bb7 Ebm Ddim Ebm" | "Eb4 Db4 Cb4 Bb3 Ab3 Gb3 F3 Eb3"
}

// Returns the chords and the bass, with no upper notes.
pub fn Exercise.blank(self) -> List<Column> {
  // Every exercise has a solution.
  claim rulebook.can_be_finished(result, :basic)

  blanks[Int(self)].columns
}

// The strict level, in the key that the title gives.
pub fn Exercise.strict_level(self) -> Level { :strict(blanks[Int(self)].keynote) }

pub fn Exercise.has_strict_solution(self) -> Bool {
  claim result == rulebook.can_be_finished(@blank(), @strict_level())

  has_solution(@blank(), @strict_level())
}

type Solvable { columns: List<Column>, keynote: Spelling }
  claim rulebook.can_be_finished(@columns, :basic)

// The build works these out, so it stops at an exercise that has no key or no basic solution.
const blanks: List<Solvable> = Exercise.all.map(exercise => exercise.solvable())

fn Exercise.solvable(self) -> Solvable {
  columns = @parsed()
  if not has_solution(columns, :basic) { panic("{@name} has no solution") }

  Solvable { columns, keynote: @keynote() }
}

fn has_solution(columns: [Column], level: Level) -> Bool {
  claim result == rulebook.can_be_finished(columns, level)

  lookahead.blocked_at(columns, level) is none
}

// Every title ends with its key, as in "C# minor".
fn Exercise.keynote(self) -> Spelling {
  words = @title.words().list()
  Spelling.parse(words[words.size - 2]) else panic("{@title} names no key")
}

fn Exercise.parsed(self) -> List<Column> {
  names = @chords.words().list()
  var columns = List<Column>()
  for at, word in @bass.words().list() {
    chord = Chord.parse(names[at]) else panic("{names[at]} isn't a chord")
    bass = Note.parse(word) else panic("{word} isn't a note")
    columns.push(Column { chord, voicing: Voicing { bass } })
  }

  columns
}
