// Saves a finished exercise as text.
import io
import unicode
import ./rulebook
import ./sheet { Sheet }
import ./voice { Voice }

pub data NotSolved {}

// Saves a new file in the working folder, and returns its name. That's the exercise's name, with a
// number added if it's taken.
pub fn save(finished: Sheet) -> Text {
  // Only a solution is saved, and success is only reported after a file has been written.
  claim before io.save_new(_, _, _) { rulebook.is_solution(finished.columns) }
  claim if succeeds { io.save_new returned _ }

  if not finished.is_solved() { fail NotSolved {} }

  text = as_text(finished)
  stem = finished.exercise.name.replace("_", "-")
  var number = 0
  loop {
    number += 1
    name = if number == 1 { "{stem}.txt" } else { "{stem}-{number}.txt" }
    io.save_new("./{name}", text) catch io.Error { reason: :exists, .. } { continue }
    return name
  }
}

fn as_text(finished: Sheet) -> Text {
  var rows = List<List<Text>>()
  for singer in reverse Voice.all {
    notes = finished.columns.map(
      column => column.voicing.note(singer) else panic("a solution has no gaps")
    )
    rows.push(labeled(singer.title, notes.map(sung => "{sung}")))
  }

  rows.push(labeled("Chord", finished.columns.map(column => column.chord.name)))
  "{finished.exercise.title}\n\n{unicode.format_table(rows, [])}"
}

fn labeled(label: Str, take cells: List<Text>) -> List<Text> {
  cells.insert(0, label)
  cells
}
