import sim
import system { FakeDisk }
import tasks
import ./samples { first_exercise }

with Fs, Disk, FileInfo, FileControl = FakeDisk.new()

const answers: List<Sheet> = [
  samples.sheet_of(:four_steps_home, first_exercise("A3 F4 C5 | G3 G4 C5 | G3 F4 B4 | G3 E4 C5")),
  samples.sheet_of(:four_steps_home, first_exercise("F4 A4 C5 | G4 G4 C5 | F4 G4 B4 | E4 G4 C5")),
]

// The layout is left to a library, which the claims don't look into.
test "any notes are written in columns, two spaces apart" (notes: [Note; 12]) {
  chords = ["F", "C", "G7", "C"]
  bass = ["F3", "E3", "D3", "C3"]
  var lines: List<Text> = ["Soprano", "Alto", "Tenor", "Bass", "Chord"]
  for at in 0..4 {
    width = lines.map(line => line.size).max() else 0
    sung = notes[3 * at..3 * at + 3]
    cells = ["{sung[2]}", "{sung[1]}", "{sung[0]}", "{bass[at]}", "{chords[at]}"]
    for row, cell in cells { lines[row] = lines[row].pad_end(width + 2) + cell }
  }

  groups = notes.chunks(3).map(chord => "{chord[0]} {chord[1]} {chord[2]}")
  work = samples.sheet_of(:four_steps_home, first_exercise(groups.join(" | ")))
  expect as_text(work) == "Four steps home, in C major\n\n{lines.join("\n")}\n"
}

test "two students who save in one folder at once each get their own file" {
  names = tasks.map(answers, work => save(work))
  for index, name in names { expect Fs.files[name] == as_text(answers[index]) }
}

test "whatever fails, an earlier file is kept, and a save that's reported is whole" {
  earlier = save(answers[0])
  var later: Text? = none
  simulate(() => {
    later = save(answers[1]) catch _ { none }
  })

  Disk.restart(Sim.below(9))
  expect Fs.files[earlier] == as_text(answers[0])
  if later is some(name) { expect Fs.files[name] == as_text(answers[1]) }
}

test "a save that the disk fails at any call leaves nothing, and one that it doesn't is whole" {
  is_ordinary = each(true, false)
  (Fs.supports_links, Fs.supports_new_renames) = (is_ordinary, is_ordinary)
  earlier = save(answers[0])
  call = each(0..20)
  Fs.failing_calls = [call]
  later: Text? = save(answers[1]) catch io.Error(_) { none }
  Fs.failing_calls = []

  expect call < 19 or later is not none  // So no call was left out.
  expect Fs.open_count() == 0
  if each(false, true) { Disk.restart(each(0..10)) }
  expect Fs.files[earlier] == as_text(answers[0])
  if later is some(name) { expect Fs.files[name] == as_text(answers[1]) }
  expect Fs.files.size == if later is none { 1 } else { 2 }
}
