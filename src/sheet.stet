// A student's work on one exercise.
import ./exercises { Exercise }
import ./lookahead { DeadEnd }
import ./note { Note }
import ./rulebook
import ./rules { Complaint }
import ./voice { Column, Upper }

// The findings are stored because the screen is drawn far more often than a note changes.
pub type Sheet {
  pub readonly exercise: Exercise,
  pub readonly columns: List<Column>,
  pub readonly complaints: List<Complaint>,
  pub readonly dead_end: DeadEnd?,
}
  // The findings are always about the notes as they are now.
  claim @complaints == rules.complaints(@columns)
  claim @dead_end == lookahead.dead_end(@columns)

pub fn Sheet.new(exercise: Exercise) -> Sheet { checked(exercise, exercise.blank()) }

fn checked(exercise: Exercise, columns: [Column]) -> Sheet {
  Sheet {
    exercise,
    columns,
    complaints: rules.complaints(columns),
    dead_end: lookahead.dead_end(columns),
  }
}

// Writes a note, or erases it if it's none.
pub fn Sheet.write(edit self, at: Size, upper: Upper, sung: Note?) {
  require at < @columns.size

  var columns = @columns
  columns[at].voicing.set(upper, sung)
  self = checked(@exercise, columns)
}

pub fn Sheet.is_solved(self) -> Bool {
  claim result == rulebook.is_solution(@columns)

  rules.passes(@columns)
}

pub fn Sheet.notes_written(self) -> Int {
  @columns.sum(column => Upper.all.count(upper => column.voicing.note(upper.voice) is not none))
}
