// Saves a finished exercise as text.
import io
import unicode
import ./note { Note }
import ./rulebook
import ./sheet { Sheet }
import ./voice { Column, Voice }

pub data NotSolved {}

// Saves a new file in the working folder, and returns its name. That's the exercise's name, with a
// number added if it's taken.
pub fn save(finished: Sheet) -> Text {
  // Only a solution at its own level is saved, so text that says "(strict)" keeps all twelve
  // rules. Success is only reported after a file has been written.
  claim before io.save_new(_, _, _) { rulebook.is_solution(finished.columns, finished.level) }
  claim if succeeds { io.save_new returned _ }

  // The name that's returned is that file's.
  claim if succeeds {
    any io.save_new(path, _, _) returned _ { path.bytes == in_working_folder(result).bytes }
  }

  // What's written is the title, and then a table with just this sheet's notes and chords.
  claim before io.save_new(_, contents, _) {
    contents
      == "{title_of(finished)}\n\n{unicode.format_table(table_of(finished.columns), [])}".bytes
  }

  // A solution is never refused.
  claim (fails NotSolved) == not rulebook.is_solution(finished.columns, finished.level)

  if not finished.is_solved() { fail NotSolved {} }

  text = as_text(finished)
  stem = finished.exercise.name.replace("_", "-")
  var number = 0
  loop {
    number += 1
    name = if number == 1 { "{stem}.txt" } else { "{stem}-{number}.txt" }
    io.save_new("./{name}", text) catch io.Error { reason: :exists, .. } { continue }
    return name
  }
}

// Only the claim calls this, since a spec function can't write out a Path.
fn in_working_folder(name: Str) -> Path { "./{name}" }

fn as_text(finished: Sheet) -> Text {
  "{title_of(finished)}\n\n{unicode.format_table(table_of(finished.columns), [])}"
}

fn title_of(finished: Sheet) -> Text {
  claim result
    == finished.exercise.title(finished.version)
      + if finished.level is :strict(_) { " (strict)" } else { "" }

  match finished.level {
    :basic => finished.title()
    :strict(_) => "{finished.title()} (strict)"
  }
}

fn table_of(columns: [Column]) -> List<List<Text>> {
  // Each note is in its own voice's row, above its chord's name, and spelled as it was written.
  claim result.size == 5 and every row in result { row.size == columns.size + 1 }
  claim result.map(row => row[0]) == ["Soprano", "Alto", "Tenor", "Bass", "Chord"]
  claim every at, column in columns {
    is_written_as(column.voicing.soprano, result[0][at + 1])
      and is_written_as(column.voicing.alto, result[1][at + 1])
      and is_written_as(column.voicing.tenor, result[2][at + 1])
      and is_written_as(column.voicing.bass, result[3][at + 1])
      and column.chord.name == result[4][at + 1]
  }

  var rows = List<List<Text>>()
  for singer in reverse Voice.all {
    notes = columns.map(column => column.voicing.note(singer) else panic("a solution has no gaps"))
    rows.push(labeled(singer.title, notes.map(sung => "{sung}")))
  }

  rows.push(labeled("Chord", columns.map(column => column.chord.name)))
  rows
}

spec fn is_written_as(sung: Note?, cell: Str) -> Bool {
  sung is some(Note { spelling, octave })
    and cell.bytes
      == spelling.letter.symbol.bytes + spelling.accidental.symbol.bytes + signed_decimal(octave)
}

fn labeled(label: Str, take cells: List<Text>) -> List<Text> {
  cells.insert(0, label)
  cells
}
