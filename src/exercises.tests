import ./rules
import ./samples

test "every bass falls, and each of its notes belongs to its chord" {
  exercise = each(Exercise.all)
  columns = exercise.blank()
  expect columns.size == exercise.chords.words().count()
  for at, column in columns {
    expect column.chord.tones.has(column.voicing.bass.spelling)
    expect at == 0 or column.voicing.bass.pitch() < columns[at - 1].voicing.bass.pitch()
  }
}

test "each exercise is in its title's key" {
  expect Exercise.all.map(exercise => exercise.strict_level())
    == "C F G A C D C# Eb".words().map(samples.strict_in)
}

test "every exercise but the last has a strict solution, which passes at either level" {
  exercise = each(Exercise.all)
  expect exercise.has_strict_solution() == (samples.strict_answer(exercise) is not none)
  answer = samples.strict_answer(exercise) else return
  expect rules.passes(
    samples.written(exercise.blank(), answer),
    each(Level.basic, exercise.strict_level()),
  )
}
