import random
import ./exercises { Exercise }
import ./samples { written }

fn after_writing(exercise: Exercise, notes: Str) -> DeadEnd? {
  dead_end(written(exercise.blank(:original), notes), :basic)
}

test "no exercise starts at a dead end, or is at one when it's solved" {
  exercise = each(Exercise.all)
  expect after_writing(exercise, each("", samples.starting_answer(exercise))) is none
}

test "a chord can be a dead end before it's full" {
  // The soprano alone can't add both A and C.
  expect after_writing(:four_steps_home, "F3 F4") == DeadEnd {
    first: 0,
    last: 0,
    causes: [Place { at: 0, voice: :tenor }, Place { at: 0, voice: :alto }],
  }
}

test "a legal chord can be a dead end two chords later" {
  found = after_writing(:andalusian_cadence, "E4 C5 E5") else panic("no warning")
  expect (found.first, found.last) == (0, 2)
}

test "notes on either side of a gap can be too far apart, and only they are blamed" {
  expect after_writing(:whole_scale, "B3 | A3 - D4 | - | - - F#5") == DeadEnd {
    first: 1,
    last: 3,
    causes: [Place { at: 1, voice: :soprano }, Place { at: 3, voice: :soprano }],
  }
}

test "a mistake isn't a dead end, and doesn't hide one" {
  expect after_writing(:four_steps_home, "F#3") is none
  expect after_writing(:four_steps_home, "F#3 | - | D4")
    == DeadEnd { first: 2, last: 2, causes: [Place { at: 2, voice: :tenor }] }
}

test "no kind of complaint is a dead end, or hides one in another chord" {
  // These are out of range, crossed, a leap, a missing note and parallel octaves.
  mistake = each("A4 | -", "- A4 F4 | -", "C4 | G4", "F3 F4 F5 | -", "- F4 | - E4")
  expect not rules.complaints(samples.first_exercise(mistake), :basic).is_empty()
  expect after_writing(:four_steps_home, mistake) is none
  expect after_writing(:four_steps_home, "{mistake} | D4")
    == DeadEnd { first: 2, last: 2, causes: [Place { at: 2, voice: :tenor }] }
}

test "a dead end waits while one of its causes has a complaint, but not for a neighbor's" {
  expect after_writing(:four_steps_home, "F3 F4 | C4") is none
  expect after_writing(:four_steps_home, "F3 F4 F#4") == after_writing(:four_steps_home, "F3 F4")
}

// Each pick writes a tone of the chord that's in the voice's range.
fn scattered(exercise: Exercise, picks: [(u8, Upper, u8)]) -> List<Column> {
  var columns = exercise.blank(:original)
  for (chord, upper, choice) in picks {
    edit column = columns[chord % columns.size]
    notes = choices(column, upper)
    column.voicing.set(upper, notes[choice % notes.size])
  }

  columns
}

fn keeping_only(take columns: List<Column>, places: [Place]) -> List<Column> {
  for at in 0..columns.size {
    for upper in Upper.all {
      if not places.has(Place { at, voice: upper.voice }) { columns[at].voicing.set(upper, none) }
    }
  }

  columns
}

test "the notes that are blamed block their chords, and each is needed" (
  exercise: Exercise,
  is_strict: Bool,
  picks: List<(u8, Upper, u8)>,
) {
  level = samples.level_of(exercise, is_strict)
  columns = scattered(exercise, picks)
  DeadEnd { first, last, causes } = dead_end(columns, level) else return
  expect not causes.is_empty()
  expect blocked_at(keeping_only(columns, causes)[first..=last], level) is not none
  for cause in causes {
    others = causes.filter(other => other != cause)
    expect blocked_at(keeping_only(columns, others)[first..=last], level) is none
  }
}

test "a student who heeds every warning always finishes" (
  exercise: Exercise,
  is_strict: Bool,
  seed: u64,
) {
  level = samples.level_of(exercise, is_strict)
  var columns = exercise.blank(:original), rng = random.new(seed)
  for at in 0..columns.size {
    for upper in Upper.all {
      var notes = choices(columns[at], upper)
      rng.shuffle(edit notes)
      for sung in notes {
        columns[at].voicing.set(upper, sung)
        if rules.complaints(columns, level).is_empty() and dead_end(columns, level) is none {
          break
        }
      }
    }
  }

  expect rules.passes(columns, level)
}

test "a note can be a dead end at the strict level alone" {
  // The alto has to sing C, and no C is within an octave of both.
  columns = samples.music("F", "A2", "F3 - F5")
  expect dead_end(columns, :basic) is none
  expect dead_end(columns, samples.strict_in("C"))?.causes
    == [Place { at: 0, voice: :tenor }, Place { at: 0, voice: :soprano }]
}
