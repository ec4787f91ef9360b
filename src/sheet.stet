// A student's work on one exercise.
import ./exercises { Exercise, Transposition }
import ./level { Level }
import ./lookahead { DeadEnd }
import ./note { Direction, Note }
import ./rulebook
import ./rules { Complaint }
import ./voice { Column, Upper }

// The findings are stored because the screen is drawn far more often than a note changes.
pub type Sheet {
  pub readonly exercise: Exercise,
  pub readonly transposition: Transposition,
  pub readonly level: Level,
  pub readonly columns: List<Column>,
  pub readonly complaints: List<Complaint>,
  pub readonly dead_end: DeadEnd?,
}
  // The findings are always about the notes and the level as they are now.
  claim @complaints == rules.complaints(@columns, @level)
  claim @dead_end == lookahead.dead_end(@columns, @level)

  // There's a complaint or a warning just when there's no way to finish.
  claim (@complaints.is_empty() and @dead_end is none) == rulebook.can_be_finished(@columns, @level)

  // The chords and the bass are always the exercise's own, in the key that it's in.
  claim rulebook.is_same_exercise(@columns, @exercise.blank(@transposition))

  // The level is in that key too, and is one at which the exercise has a solution there.
  claim @level is :basic or @level == @exercise.strict_level(@transposition)
  claim rulebook.can_be_finished(@exercise.blank(@transposition), @level)

// Why an exercise stays at the basic level: the keys in which it has no strict solution.
pub type NoStrictSolution = in_this_key | in_either_key

// Why an exercise stays in the key that it's in.
pub type NotTransposed = unwritable(Note) | no_solution

pub fn Sheet.new(exercise: Exercise) -> Sheet {
  claim result.exercise == exercise and result.columns == exercise.blank(:original)
  claim result.transposition is :original and result.level is :basic

  checked(exercise, :original, exercise.blank(:original), :basic)
}

fn checked(
  exercise: Exercise,
  transposition: Transposition,
  columns: [Column],
  level: Level,
) -> Sheet {
  proved require rulebook.is_same_exercise(columns, exercise.blank(transposition))
  proved require level is :basic or level == exercise.strict_level(transposition)
  proved require rulebook.can_be_finished(exercise.blank(transposition), level)

  claim result.exercise == exercise and result.transposition == transposition
  claim result.columns == columns and result.level == level

  complaints = rules.complaints(columns, level)
  prove every answer: List<Column> {
    if rulebook.finishes(answer, columns, level) { complaints.is_empty() }
  } by {
    if complaints.first() is some(first) {
      rules.no_complaint_is_early(first, columns, answer, level)
    }
  }

  dead_end = lookahead.dead_end(columns, level)
  Sheet { exercise, transposition, level, columns, complaints, dead_end }
}

pub fn Sheet.title(self) -> Text { @exercise.title(@transposition) }

// Writes a note, or erases it if it's none.
pub fn Sheet.write(edit self, at: Size, upper: Upper, sung: Note?) {
  require at < @columns.size

  claim is_rewritten(self, old self, typing_order(at, upper), [sung])

  var columns = @columns
  columns[at].voicing.set(upper, sung)
  self = checked(@exercise, @transposition, columns, @level)
}

// Goes from the basic level to the strict one, or back.
pub fn Sheet.switch_level(edit self) {
  claim @exercise == old @exercise
    and @transposition == old @transposition
    and @columns == old @columns

  // The student's notes have no say in it.
  claim succeeds == can_be_strict(@exercise, @transposition)
  claim succeeds == (@level != old @level)
  claim (fails NoStrictSolution.in_either_key)
    == every transposition: Transposition { not can_be_strict(@exercise, transposition) }

  strict = @exercise.strict_level(@transposition)
  if not @exercise.has_solution(@transposition, strict) {
    other = @transposition.other()
    if @exercise.has_solution(other, @exercise.strict_level(other)) {
      fail NoStrictSolution.in_this_key
    }

    fail NoStrictSolution.in_either_key
  }

  self =
    checked(@exercise, @transposition, @columns, if @level is :basic { strict } else { :basic })
}

// Transposes the exercise and its notes up a whole tone, or back down.
pub fn Sheet.transpose(edit self) {
  claim if succeeds { is_transposed(self, old self) } else { self == old self }

  // It's refused for the first note that can't be written, and otherwise just if there's no
  // solution.
  claim if fails NotTransposed.unwritable(sung) {
    is_first_unwritable(sung, @columns, @transposition.to_other)
  }

  claim (fails NotTransposed.unwritable(_))
    == not can_write_all(old @columns, (old self).transposition.to_other)
  claim succeeds == (old self).can_transpose()

  transposition = @transposition.other()
  columns = with_transposed_notes(@exercise.blank(transposition), @columns, @transposition.to_other)
  level = @level_in(transposition)
  if not @exercise.has_solution(transposition, level) { fail NotTransposed.no_solution }
  self = checked(@exercise, transposition, columns, level)
}

fn Sheet.level_in(self, transposition: Transposition) -> Level {
  if @level is :basic { :basic } else { @exercise.strict_level(transposition) }
}

// Copies the upper notes of `written` into `columns`, a whole tone away, in the order of typing.
fn with_transposed_notes(
  take columns: List<Column>,
  written: [Column],
  direction: Direction,
) -> List<Column> {
  proved require columns.size == written.size

  claim succeeds == can_write_all(written, direction)
  claim if succeeds {
    rulebook.is_same_exercise(result, old columns) and are_transposed(written, result, direction)
  }

  claim if fails {
    fails NotTransposed.unwritable(sung) and is_first_unwritable(sung, written, direction)
  }

  for at, column in written {
    edit voicing = columns[at].voicing
    voicing.tenor = transposed(column.voicing.tenor, direction)
    voicing.alto = transposed(column.voicing.alto, direction)
    voicing.soprano = transposed(column.voicing.soprano, direction)
  }

  columns
}

// An empty place stays empty.
fn transposed(written: Note?, direction: Direction) -> Note? {
  sung = written else return none
  some(sung.transposed(direction) else fail NotTransposed.unwritable(sung))
}

// Counts the places that come before this one, going up through each chord and on to the next.
pub spec fn typing_order(at: Int, upper: Upper) -> Int { 3 * at + Int(upper) }

// Whether `after` has `notes` in the order of typing, from the place `first`, and is otherwise the
// same work as `before`. A note that's none is an empty place.
pub spec fn is_rewritten(after: Sheet, before: Sheet, first: Int, notes: [Note?]) -> Bool {
  after.exercise == before.exercise
    and after.transposition == before.transposition
    and after.level == before.level
    and rulebook.is_same_exercise(after.columns, before.columns)
    and every at in 0..before.columns.size {
      every upper: Upper {
        index = typing_order(at, upper) - first
        after.columns[at].voicing.note(upper.voice)
          == if 0 <= index < notes.size {
            notes[index]
          } else {
            before.columns[at].voicing.note(upper.voice)
          }
      }
    }
}

// Whether `after` is the same work as `before`, at the same level, in the exercise's other key.
pub spec fn is_transposed(after: Sheet, before: Sheet) -> Bool {
  after.exercise == before.exercise
    and after.transposition != before.transposition
    and (after.level is :basic) == (before.level is :basic)
    and are_transposed(
      before.columns,
      after.columns,
      if after.transposition is :transposed { :up } else { :down },
    )
}

// Each upper note is a whole tone from where it was, and each empty place is still empty.
spec fn are_transposed(before: [Column], after: [Column], direction: Direction) -> Bool {
  after.size == before.size and every at in 0..before.size {
    every upper: Upper {
      match (before[at].voicing.note(upper.voice), after[at].voicing.note(upper.voice)) {
        (some(from), some(to)) => rulebook.is_transposed(from, to, direction)
        (none, none) => true
        else => false
      }
    }
  }
}

spec fn can_be_strict(exercise: Exercise, transposition: Transposition) -> Bool {
  rulebook.can_be_finished(exercise.blank(transposition), exercise.strict_level(transposition))
}

pub spec fn Sheet.can_transpose(self) -> Bool {
  can_write_all(@columns, @transposition.to_other)
    and rulebook.can_be_finished(
      @exercise.blank(@transposition.other()),
      @level_in(@transposition.other()),
    )
}

spec fn can_write(sung: Note?, direction: Direction) -> Bool {
  if sung is some(from) {
    any to: Note { rulebook.is_transposed(from, to, direction) }
  }
}

spec fn can_write_all(columns: [Column], direction: Direction) -> Bool {
  every column in columns {
    every upper: Upper { can_write(column.voicing.note(upper.voice), direction) }
  }
}

spec fn is_first_unwritable(sung: Note, columns: [Column], direction: Direction) -> Bool {
  not can_write(sung, direction) and any at in 0..columns.size {
    can_write_all(columns[..at], direction) and any upper: Upper {
      columns[at].voicing.note(upper.voice) == sung and every lower: Upper {
        if Int(lower) < Int(upper) { can_write(columns[at].voicing.note(lower.voice), direction) }
      }
    }
  }
}

// The way straight back is never refused, and leaves every note as it was, spelling included.
pub proof fn transposing_back_undoes_it(first: Sheet, there: Sheet, back: Sheet) {
  require is_transposed(there, first)

  claim there.can_transpose()
  claim if is_transposed(back, there) { back == first }
}

pub fn Sheet.is_solved(self) -> Bool {
  claim result == rulebook.is_solution(@columns, @level)

  rules.passes(@columns, @level)
}

pub fn Sheet.notes_written(self) -> Int {
  @columns.sum(column => Upper.all.count(upper => column.voicing.note(upper.voice) is not none))
}
