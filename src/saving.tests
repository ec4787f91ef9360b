import sim
import system { FakeDisk }
import tasks
import ./samples
import ./voice { Upper }

with Fs, Disk, FileInfo, FileControl = FakeDisk.new()

fn solved(notes: Str) -> Sheet {
  var work = Sheet.new(:four_steps_home)
  for index, word in notes.words().list() {
    work.write(index / 3, Upper.all[index % 3], samples.note_of(word))
  }

  work
}

const answers: List<Sheet> = [
  solved("A3 F4 C5 G3 G4 C5 G3 F4 B4 G3 E4 C5"),
  solved("F4 A4 C5 G4 G4 C5 F4 G4 B4 E4 G4 C5"),
]

test "two students who save in one folder at once each get their own file" {
  names = tasks.map(answers, work => save(work))
  for index, name in names { expect Fs.files[name] == as_text(answers[index]) }
}

test "whatever fails, an earlier file is kept, and a save that's reported is whole" {
  earlier = save(answers[0])
  var later: Text? = none
  simulate(() => {
    later = save(answers[1]) catch _ { none }
  })

  Disk.restart(Sim.below(9))
  expect Fs.files[earlier] == as_text(answers[0])
  if later is some(name) { expect Fs.files[name] == as_text(answers[1]) }
}
