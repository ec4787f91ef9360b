// A student's work on one exercise.
import ./exercises { Exercise }
import ./lookahead { DeadEnd }
import ./note { Note }
import ./rulebook
import ./rules { Complaint }
import ./voice { Column, Upper }

// The findings are stored because the screen is drawn far more often than a note changes.
pub type Sheet {
  pub readonly exercise: Exercise,
  pub readonly columns: List<Column>,
  pub readonly complaints: List<Complaint>,
  pub readonly dead_end: DeadEnd?,
}
  // The findings are always about the notes as they are now.
  claim @complaints == rules.complaints(@columns, :basic)
  claim @dead_end == lookahead.dead_end(@columns, :basic)

  // There's a complaint or a warning just when there's no way to finish.
  claim (@complaints.is_empty() and @dead_end is none) == rulebook.can_be_finished(@columns, :basic)

  // The chords and the bass are always the exercise's own.
  claim rulebook.is_same_exercise(@columns, @exercise.blank())

pub fn Sheet.new(exercise: Exercise) -> Sheet {
  claim result.exercise == exercise and result.columns == exercise.blank()

  checked(exercise, exercise.blank())
}

fn checked(exercise: Exercise, columns: [Column]) -> Sheet {
  proved require rulebook.is_same_exercise(columns, exercise.blank())

  claim result.exercise == exercise and result.columns == columns

  complaints = rules.complaints(columns, :basic)
  prove every answer: List<Column> {
    if rulebook.finishes(answer, columns, :basic) { complaints.is_empty() }
  } by {
    if complaints.first() is some(first) {
      rules.no_complaint_is_early(first, columns, answer, :basic)
    }
  }

  Sheet { exercise, columns, complaints, dead_end: lookahead.dead_end(columns, :basic) }
}

// Writes a note, or erases it if it's none.
pub fn Sheet.write(edit self, at: Size, upper: Upper, sung: Note?) {
  require at < @columns.size

  claim is_rewritten(self, old self, at, upper, sung)

  var columns = @columns
  columns[at].voicing.set(upper, sung)
  self = checked(@exercise, columns)
}

// Whether `after` has `sung` in this one place, and is otherwise the same work as `before`.
pub spec fn is_rewritten(after: Sheet, before: Sheet, at: Size, upper: Upper, sung: Note?) -> Bool {
  after.exercise == before.exercise
    and rulebook.is_same_exercise(after.columns, before.columns)
    and every chord in 0..before.columns.size {
      every other: Upper {
        after.columns[chord].voicing.note(other.voice)
          == if chord == at and other == upper {
            sung
          } else {
            before.columns[chord].voicing.note(other.voice)
          }
      }
    }
}

pub fn Sheet.is_solved(self) -> Bool {
  claim result == rulebook.is_solution(@columns, :basic)

  rules.passes(@columns, :basic)
}

pub fn Sheet.notes_written(self) -> Int {
  @columns.sum(column => Upper.all.count(upper => column.voicing.note(upper.voice) is not none))
}
