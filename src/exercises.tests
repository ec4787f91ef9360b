test "every bass falls, and each of its notes belongs to its chord" {
  exercise = each(Exercise.all)
  columns = exercise.blank()
  expect columns.size == exercise.chords.words().count()
  for at, column in columns {
    expect column.chord.tones.has(column.voicing.bass.spelling)
    expect at == 0 or column.voicing.bass.pitch() < columns[at - 1].voicing.bass.pitch()
  }
}
