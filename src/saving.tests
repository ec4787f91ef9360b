import sim
import system { FakeDisk }
import tasks
import ./exercises { Exercise }
import ./samples { first_exercise, other_answer, readme_answer }
import ./window { Window, after_typing, down, left, quits_after, screen_after }

with Fs, Disk, FileInfo, FileControl = FakeDisk.new()

const answers: List<Sheet> = [
  samples.sheet_of(:four_steps_home, first_exercise("A3 F4 C5 | G3 G4 C5 | G3 F4 B4 | G3 E4 C5")),
  samples.sheet_of(:four_steps_home, first_exercise("F4 A4 C5 | G4 G4 C5 | F4 G4 B4 | E4 G4 C5")),
]

// The layout is left to a library, which the claims don't look into.
test "any notes are written in columns, two spaces apart" (notes: [Note; 12]) {
  chords = ["F", "C", "G7", "C"]
  bass = ["F3", "E3", "D3", "C3"]
  var lines: List<Text> = ["Soprano", "Alto", "Tenor", "Bass", "Chord"]
  for at in 0..4 {
    width = lines.map(line => line.size).max() else 0
    sung = notes[3 * at..3 * at + 3]
    cells = ["{sung[2]}", "{sung[1]}", "{sung[0]}", "{bass[at]}", "{chords[at]}"]
    for row, cell in cells { lines[row] = lines[row].pad_end(width + 2) + cell }
  }

  groups = notes.chunks(3).map(chord => "{chord[0]} {chord[1]} {chord[2]}")
  work = samples.sheet_of(:four_steps_home, first_exercise(groups.join(" | ")))
  expect as_text(work) == "Four steps home, in C major\n\n{lines.join("\n")}\n"
}

test "two students who save in one folder at once each get their own file" {
  names = tasks.map(answers, work => save(work))
  for index, name in names { expect Fs.files[name] == as_text(answers[index]) }
}

test "whatever fails, an earlier file is kept, and a save that's reported is whole" {
  earlier = save(answers[0])
  var later: Text? = none
  simulate(() => {
    later = save(answers[1]) catch _ { none }
  })

  Disk.restart(Sim.below(9))
  expect Fs.files[earlier] == as_text(answers[0])
  if later is some(name) { expect Fs.files[name] == as_text(answers[1]) }
}

test "a save that the disk fails at any call leaves nothing, and one that it doesn't is whole" {
  is_ordinary = each(true, false)
  (Fs.supports_links, Fs.supports_new_renames) = (is_ordinary, is_ordinary)
  earlier = save(answers[0])
  call = each(0..20)
  Fs.failing_calls = [call]
  later: Text? = save(answers[1]) catch io.Error(_) { none }
  Fs.failing_calls = []

  expect call < 19 or later is not none  // So no call was left out.
  expect Fs.open_count() == 0
  if each(false, true) { Disk.restart(each(0..10)) }
  expect Fs.files[earlier] == as_text(answers[0])
  if later is some(name) { expect Fs.files[name] == as_text(answers[1]) }
  expect Fs.files.size == if later is none { 1 } else { 2 }
}

// The rest save from the keyboard.

// What a saved file holds. `notes` is written as for `samples.written`.
data Saved { title: Text, notes: Text, bass: Text, chords: Text }

fn read_back(file: [u8]) -> Saved {
  lines = file.utf8_lossy().lines().map(line => "{line}")
  rows = lines.map(line => line.words().map(word => "{word}"))
  groups = List.filled_by(rows[2].size - 1, at => [4, 3, 2].map(row => rows[row][at + 1]).join(" "))
  Saved {
    title: lines[0],
    notes: groups.join(" | "),
    bass: rows[5][1..].join(" "),
    chords: rows[6][1..].join(" "),
  }
}

test "every exercise can be solved from the keyboard, and is saved as it was typed" {
  exercise = each(Exercise.all)
  answer = samples.starting_answer(exercise)
  expect screen_after("n".repeat(Int(exercise)) + answer.lower_ascii() + "s").contains("Saved as")

  [file] = Fs.files.values() else panic("there should be one file")
  expect read_back(file) == Saved {
    title: exercise.title(:original),
    notes: answer,
    bass: exercise.bass,
    chords: exercise.chords,
  }
}

test "every exercise that can be transposed can be solved there, and is saved wholly in that key" {
  (exercise, is_strict) = (each(Exercise.all), each(false, true))
  answer = samples.answer(exercise, :transposed, is_strict) else return
  switches = if is_strict { each("rt", "tr") } else { "t" }
  expect screen_after("{"n".repeat(Int(exercise))}{switches}{answer}s").contains("Saved as")

  (key, chords, bass) = samples.transposed(exercise)
  title = "{exercise.caption}, in {key}{if is_strict { " (strict)" } else { "" }}"
  expect read_back(Fs.files["{exercise.name.replace("_", "-")}.txt"])
    == Saved { title, notes: answer, bass, chords }
}

test "a strict solution is saved as strict, and each exercise keeps its own level" {
  expect screen_after("r{readme_answer}").contains("Solved!")
  expect screen_after("r{readme_answer}s").contains("Saved as four-steps-home.txt.")
  expect Fs.files["four-steps-home.txt"]
    == samples.readme_file.replace("C major", "C major (strict)")
  expect after_typing("r{readme_answer}sn").0.sheet().level is :basic
  expect after_typing("r{readme_answer}snp").0.sheet().level is :strict(_)
}

test "a solution that's transposed is saved in the key that's showing, under the usual name" {
  expect screen_after("r{readme_answer}t").contains("Solved!")
  expect screen_after("r{readme_answer}ts").contains("Saved as four-steps-home.txt.")
  expect Fs.files["four-steps-home.txt"] == """
    Four steps home, in D major (strict)

    Soprano  D5  D5   C#5  D5
    Alto     G4  A4   G4   F#4
    Tenor    B3  A3   A3   A3
    Bass     G3  F#3  E3   D3
    Chord    G   D    A7   D

    """
}

test "a save holds the open exercise as it is then, and leaves the earlier saves alone" {
  andalusian = "c4c4e4 b3d4g4 c4f4a4 e4g#4b4"
  _ = after_typing("{other_answer}s {down}{down}{left}{left}c4 s nnn{andalusian}s")
  expect Fs.files.size == 3
  expect Fs.files["four-steps-home.txt"].contains("Tenor    F4  G4  F4  E4\n")
  expect Fs.files["four-steps-home-2.txt"].contains("Tenor    F4  C4  F4  E4\n")
  expect Fs.files["andalusian-cadence.txt"].contains("Alto     C4  D4  F4  G#4\n")
}

test "an unfinished or faulty exercise isn't saved" {
  expect screen_after(each("s", "c4s", "{other_answer}b#4s")).contains("Not saved")
  expect Fs.files.is_empty()
}

test "a name that's taken gets a number" {
  Fs.files["four-steps-home.txt"] = copy "mine".bytes
  Fs.folders["four-steps-home-2.txt"] = true
  expect screen_after("{other_answer}s").contains("Saved as four-steps-home-3.txt.")
  expect Fs.files["four-steps-home.txt"] == "mine"
}

test "each save takes the first number that's free" {
  taken = ["four-steps-home.txt", "four-steps-home-3.txt"]
  for name in taken { Fs.files["{name}"] = copy "mine".bytes }
  var window = Window()
  window.send("{readme_answer}s")
  expect window.reply() == "Saved as four-steps-home-2.txt."
  window.send("s")
  expect window.reply() == "Saved as four-steps-home-4.txt."
  for name in taken { expect Fs.files[name] == "mine" }
}

test "a save that fails says so, and the notes still count as unsaved" {
  Fs.free_bytes = 0
  expect screen_after("{other_answer}s").contains("Not saved")
  expect not quits_after("{other_answer}sq") and Fs.files.is_empty()
}

test "a save that can't remove its unfinished file says so" {
  Fs.free_bytes = 0
  Disk.unlink.answer_next(:failed(:read_only))
  (state, frame) = after_typing("{other_answer}s")
  expect state.notice
    == "Not saved: \"./four-steps-home.txt\": the disk is full. four-steps-home.txt couldn't be removed, and may be unfinished."
  expect frame.text().contains("unfinished.") and state.has_unsaved_notes()
}
