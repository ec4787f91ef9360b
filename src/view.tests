import system { FakeDisk }
import ./exercises { Exercise }
import ./note { Note }
import ./samples
import ./window { Window, after_typing, screen_after }

with Fs, Disk, FileInfo, FileControl = FakeDisk.new()

test "any notes can be drawn in any exercise" (page: u8, notes: List<Note>) {
  var window = Window()
  window.state.turn_page(page)
  for sung in notes {
    for char in "{sung}".chars { window.state.type_char(char) }
  }

  expect window.screen().contains("Soprano")
}

test "a screen of any size can be drawn" (columns: u8, rows: u8) {
  (_, frame) = after_typing("c4f4a4 c0", (Int(columns), Int(rows)))
  expect frame.text().contains("Rules") == (columns >= 80 and rows >= 24)
}

test "every exercise is called solved at its last note, and q asks first after each" {
  exercise = each(Exercise.all)
  notes = samples.starting_answer(exercise).words().filter(word => word != "|")
  var window = Window(samples.opened(exercise, []))
  for index, sung in notes {
    screen = window.frame_after("{sung}qn").text()
    is_last = index == notes.size - 1
    expect screen.contains("Solved!") == is_last and not window.session.has_quit()
    expect screen.lines()[0]
      .ends_with(if is_last { " solved" } else { " {index + 1}/{notes.size} notes" })
  }
}

test "the key help fits the smallest screen" {
  expect screen_after("").lines()[23] == key_help and key_help.contains("r rules  t key")
}
