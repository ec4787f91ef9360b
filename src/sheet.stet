// A student's work on one exercise.
import ./exercises { Exercise }
import ./level { Level }
import ./lookahead { DeadEnd }
import ./note { Note }
import ./rulebook
import ./rules { Complaint }
import ./voice { Column, Upper }

// The findings are stored because the screen is drawn far more often than a note changes.
pub type Sheet {
  pub readonly exercise: Exercise,
  pub readonly level: Level,
  pub readonly columns: List<Column>,
  pub readonly complaints: List<Complaint>,
  pub readonly dead_end: DeadEnd?,
}
  // The findings are always about the notes and the level as they are now.
  claim @complaints == rules.complaints(@columns, @level)
  claim @dead_end == lookahead.dead_end(@columns, @level)

  // There's a complaint or a warning just when there's no way to finish.
  claim (@complaints.is_empty() and @dead_end is none) == rulebook.can_be_finished(@columns, @level)

  // The chords and the bass are always the exercise's own.
  claim rulebook.is_same_exercise(@columns, @exercise.blank())

  // The level is in the exercise's own key, and is one at which it has a solution.
  claim @level is :basic or @level == @exercise.strict_level()
  claim rulebook.can_be_finished(@exercise.blank(), @level)

pub fn Sheet.new(exercise: Exercise) -> Sheet {
  claim result.exercise == exercise and result.columns == exercise.blank()
  claim result.level is :basic

  checked(exercise, exercise.blank(), :basic)
}

fn checked(exercise: Exercise, columns: [Column], level: Level) -> Sheet {
  proved require rulebook.is_same_exercise(columns, exercise.blank())
  proved require level is :basic or level == exercise.strict_level()
  proved require rulebook.can_be_finished(exercise.blank(), level)

  claim result.exercise == exercise and result.columns == columns and result.level == level

  complaints = rules.complaints(columns, level)
  prove every answer: List<Column> {
    if rulebook.finishes(answer, columns, level) { complaints.is_empty() }
  } by {
    if complaints.first() is some(first) {
      rules.no_complaint_is_early(first, columns, answer, level)
    }
  }

  Sheet { exercise, level, columns, complaints, dead_end: lookahead.dead_end(columns, level) }
}

// Writes a note, or erases it if it's none.
pub fn Sheet.write(edit self, at: Size, upper: Upper, sung: Note?) {
  require at < @columns.size

  claim is_rewritten(self, old self, at, upper, sung)

  var columns = @columns
  columns[at].voicing.set(upper, sung)
  self = checked(@exercise, columns, @level)
}

// Returns false, and stays at basic, if the exercise has no strict solution.
pub fn Sheet.switch_level(edit self) -> Bool {
  claim @exercise == old @exercise and @columns == old @columns

  // The student's notes have no say in it.
  claim result == rulebook.can_be_finished(@exercise.blank(), @exercise.strict_level())
  claim result == (@level != old @level)

  if not @exercise.has_strict_solution() { return false }
  other: Level = if @level is :basic { @exercise.strict_level() } else { :basic }
  self = checked(@exercise, @columns, other)
  true
}

// Whether `after` has `sung` in this one place, and is otherwise the same work as `before`.
pub spec fn is_rewritten(after: Sheet, before: Sheet, at: Size, upper: Upper, sung: Note?) -> Bool {
  after.exercise == before.exercise
    and after.level == before.level
    and rulebook.is_same_exercise(after.columns, before.columns)
    and every chord in 0..before.columns.size {
      every other: Upper {
        after.columns[chord].voicing.note(other.voice)
          == if chord == at and other == upper {
            sung
          } else {
            before.columns[chord].voicing.note(other.voice)
          }
      }
    }
}

pub fn Sheet.is_solved(self) -> Bool {
  claim result == rulebook.is_solution(@columns, @level)

  rules.passes(@columns, @level)
}

pub fn Sheet.notes_written(self) -> Int {
  @columns.sum(column => Upper.all.count(upper => column.voicing.note(upper.voice) is not none))
}
