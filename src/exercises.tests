import ./rules
import ./samples

test "every bass falls, and each of its notes belongs to its chord" {
  exercise = each(Exercise.all)
  columns = exercise.blank(:original)
  expect columns.size == exercise.chords.words().count()
  for at, column in columns {
    expect column.chord.tones.has(column.voicing.bass.spelling)
    expect at == 0 or column.voicing.bass.pitch() < columns[at - 1].voicing.bass.pitch()
  }
}

test "each exercise is in its title's key" {
  expect Exercise.all.map(exercise => exercise.strict_level(:original))
    == "C F G A C D C# Eb".words().map(samples.strict_in)
}

test "every exercise but the last has a strict solution, which passes at either level" {
  exercise = each(Exercise.all)
  known = samples.answer(exercise, :original, is_strict: true)
  strict = exercise.strict_level(:original)
  expect exercise.has_solution(:original, strict) == (known is not none)
  answer = known else return
  expect rules.passes(samples.written(exercise.blank(:original), answer), each(Level.basic, strict))
}

test "each exercise has its title" {
  expect Exercise.all.map(exercise => exercise.title(:original)) == [
    "Four steps home, in C major",
    "Down to a cadence, in F major",
    "The whole scale, in G major",
    "Andalusian cadence, in A minor",
    "Lament, in C minor",
    "Little room, in D minor",
    "Sharp descent, in C# minor",
    "Narrow stair, in Eb minor",
  ]
}

test "each exercise's title, key, chords and bass are transposed together" {
  exercise = each(Exercise.all)
  (key, chords, bass) = samples.transposed(exercise)
  expect exercise.title(:transposed) == "{exercise.title(:original).cut(',').0}, in {key}"
  expect exercise.strict_level(:transposed) == samples.strict_in(key.cut(' ').0)
  expect exercise.blank(:transposed) == samples.music(chords, bass, "")
}

test "once transposed, the last exercise has no solution, and the sixth has no strict one" {
  (exercise, is_strict) = (each(Exercise.all), each(false, true))
  level: Level = if is_strict { exercise.strict_level(:transposed) } else { :basic }
  expect exercise.has_solution(:transposed, level)
    == not (exercise, is_strict) is (:narrow_stair, _) | (:little_room, true)
}
