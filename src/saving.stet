// Saves a finished exercise as text.
import io
import unicode
import ./note { Note }
import ./rulebook
import ./sheet { Sheet }
import ./voice { Column, Voice }

pub data NotSolved {}

// The disk failed during a save, and then wouldn't remove the file that the save had begun.
pub data LeftBehind { name: Text, cause: io.Error }

// Saves a new file in the working folder, and returns its name. That's the exercise's name, with a
// number added if it's taken.
pub fn save(finished: Sheet) -> Text {
  // Only a solution at its own level is saved, so text that says "(strict)" keeps all twelve
  // rules.
  claim before io.create_new(_, _) { rulebook.is_solution(finished.columns, finished.level) }

  // Success is only reported after a file has been written, and the name is that file's.
  claim if succeeds {
    any io.create_new(path, _) returned created {
      path.bytes == in_working_folder(result).bytes
        and any io.File.add(file, _) returned _ { file.name == created.name }
    }
  }

  // It's written once, and is safely on the disk by then.
  claim io.File.add.calls.size <= 1
  claim if succeeds { io.File.sync returned _ and io.sync_parent returned _ }

  // A file that's reported is kept. One that isn't is removed, unless it's `LeftBehind`.
  claim if succeeds { Disk.unlink never called }
  claim if fails io.Error(_) {
    io.create_new never returned _ or Disk.unlink returned :done | :failed(:missing)
  }

  // What's written is the title, and then a table with just this sheet's notes and chords.
  claim before io.File.add(_, contents) {
    contents
      == "{title_of(finished)}\n\n{unicode.format_table(table_of(finished.columns), [])}".bytes
  }

  // A solution is never refused.
  claim (fails NotSolved) == not rulebook.is_solution(finished.columns, finished.level)

  if not finished.is_solved() { fail NotSolved {} }

  text = as_text(finished)
  stem = finished.exercise.name.replace("_", "-")
  var number = 0
  loop {
    number += 1
    name = if number == 1 { "{stem}.txt" } else { "{stem}-{number}.txt" }
    path = in_working_folder(name)

    // The file is written under its own name. `io.save_new` would rename it into place, which on
    // some disks replaces a file that has just arrived.
    file = io.create_new(path, replacing: none) catch io.Error { reason: :exists, .. } { continue }
    write_durably(file, path, text) catch cause {
      if discard(file, path) { fail cause }
      fail LeftBehind { name, cause }
    }

    return name
  }
}

fn write_durably(file: io.File, path: Path, text: Str) {
  file.add(text)
  file.sync()
  io.sync_parent(path)
}

// Removes the file, but not another that has taken its name. Returns false if it's still there.
fn discard(take file: io.File, path: Path) -> Bool {
  if Disk.unlink(file.handle) is not :done | :failed(:missing) { return false }

  // Until these are done, a disk may keep it under a hidden name, or bring it back after a power
  // cut. The failure that's worth reporting is the earlier one.
  file.close() catch _ {}
  io.sync_parent(path) catch _ {}
  true
}

fn in_working_folder(name: Str) -> Path { "./{name}" }

fn as_text(finished: Sheet) -> Text {
  "{title_of(finished)}\n\n{unicode.format_table(table_of(finished.columns), [])}"
}

fn title_of(finished: Sheet) -> Text {
  claim result
    == finished.exercise.title(finished.transposition)
      + if finished.level is :strict(_) { " (strict)" } else { "" }

  match finished.level {
    :basic => finished.title()
    :strict(_) => "{finished.title()} (strict)"
  }
}

fn table_of(columns: [Column]) -> List<List<Text>> {
  // Each note is in its own voice's row, above its chord's name, and spelled as it was written.
  claim result.size == 5 and every row in result { row.size == columns.size + 1 }
  claim result.map(row => row[0]) == ["Soprano", "Alto", "Tenor", "Bass", "Chord"]
  claim every at, column in columns {
    is_written_as(column.voicing.soprano, result[0][at + 1])
      and is_written_as(column.voicing.alto, result[1][at + 1])
      and is_written_as(column.voicing.tenor, result[2][at + 1])
      and is_written_as(column.voicing.bass, result[3][at + 1])
      and column.chord.name == result[4][at + 1]
  }

  var rows = List<List<Text>>()
  for singer in reverse Voice.all {
    notes = columns.map(column => column.voicing.note(singer) else panic("a solution has no gaps"))
    rows.push(labeled(singer.title, notes.map(sung => "{sung}")))
  }

  rows.push(labeled("Chord", columns.map(column => column.chord.name)))
  rows
}

spec fn is_written_as(sung: Note?, cell: Str) -> Bool {
  sung is some(Note { spelling, octave })
    and cell.bytes
      == spelling.letter.symbol.bytes + spelling.accidental.symbol.bytes + signed_decimal(octave)
}

fn labeled(label: Str, take cells: List<Text>) -> List<Text> {
  cells.insert(0, label)
  cells
}
