import ./exercises { Exercise, Transposition }
import ./samples { Changes, changed, chords_in, music }
import ./voice { Place }

fn said(chords: Str, bass: Str, notes: Str) -> Text {
  columns = music(chords, bass, notes)
  rules.complaints(columns, :basic).map(complaint => complaint_text(complaint, columns)).join("\n")
}

fn warning(exercise: Exercise, notes: Str) -> Text {
  columns = samples.written(exercise.blank(:original), notes)
  dead_end_text(lookahead.dead_end(columns, :basic) else panic("no dead end"), columns)
}

test "a wrong note is told apart from a misspelled one" {
  expect said("F E", "F3 E3", "- | - - G4")
    == "Wrong note in chord 2: Soprano G4 isn't in E (E G# B)."
  expect said("E", "E3", "- Ab4") == "Misspelled note in chord 1: Alto Ab4 is G#4 in E (E G# B)."
}

test "a respelled note may have another octave's number" {
  expect said("G#", "G#3", "C4") == "Misspelled note in chord 1: Tenor C4 is B#3 in G# (G# B# D#)."
  expect said("Cb", "Cb4", "- B4") == "Misspelled note in chord 1: Alto B4 is Cb5 in Cb (Cb Eb Gb)."
}

test "a complaint about one chord names it and its voices" {
  expect said("G7", "G2", "B3 D4 G4")
    == "Missing note in chord 1: G7 needs F in Tenor, Alto or Soprano."
  expect said("F", "F3", "A4") == "Out of range in chord 1: Tenor A4 is outside C3–G4."
  expect said("C", "C3", "G3 E4 C4") == "Crossed voices in chord 1: Soprano C4 is below Alto E4."
}

test "a complaint about a move names both chords" {
  expect said("Am G F", "A3 G3 F3", "- | D4 - G4 | C4 - F4") == """
    Parallel fifths in chords 2–3: Bass G3→F3 and Tenor D4→C4.
    Parallel octaves in chords 2–3: Bass G3→F3 and Soprano G4→F4.
    """
  expect said("F C", "F3 E3", "C4 | G4")
    == "Leap in chords 1–2: Tenor C4→G4 is more than 5 semitones."
}

test "a warning names the notes to blame and the chords that they block" {
  expect warning(:four_steps_home, "F3 F4")
    == "Dead end: no legal way to finish chord 1 with Tenor F3, Alto F4 in chord 1."
  expect warning(:whole_scale, "- | - - D4 | - | - - F#5")
    == "Dead end: no legal way to finish chords 2–4 with Soprano D4 in chord 2 and Soprano F#5 in chord 4."
}

// The heading has the chords, except in an overlap, which has one after each voice's note.
fn chords_named(heading: Str, detail: Str, singer: Voice) -> List<Int> {
  if heading != "Overlap" { return chords_in(heading.cut_text(" in ").1 else "") }
  rest = detail.cut_text(singer.title).1 else return []
  chords_in(rest.trim_suffix(".").words().list()[2..4].join(" "))
}

test "every complaint's words name just the places that it involves, and their notes" (
  exercise: Exercise,
  is_strict: Bool,
  is_begun: Bool,
  changes: Changes,
) {
  level = samples.level_of(exercise, is_strict)
  columns = changed(exercise, is_begun, changes)
  for complaint in rules.complaints(columns, level) {
    text = complaint_text(complaint, columns)
    (heading, some(detail)) = text.cut(':') else panic("{text} has no colon")
    for at in 0..columns.size {
      for singer in Voice.all {
        chords = chords_named(heading, detail, singer)
        is_named = chords.has(at) and detail.contains(singer.title)
        expect is_named == complaint.involves(Place { at, voice: singer })
        if is_named and complaint.fault is not :missing(_) {
          notes = chords.map(chord => "{written(columns[chord].voicing, singer)}")
          expect detail.contains("{singer.title} {notes.join("→")}")
        }
      }
    }
  }
}

test "every warning's words name just its chords and its causes" (
  exercise: Exercise,
  is_strict: Bool,
  changes: Changes,
) {
  level = samples.level_of(exercise, is_strict)
  columns = changed(exercise, is_begun: false, changes)
  found = lookahead.dead_end(columns, level) else return
  text = dead_end_text(found, columns).trim_prefix("Dead end: no legal way to finish ")
  (passage, some(blamed)) =
    text.trim_suffix(".").cut_text(" with ") else panic("{text} blames nothing")
  chords = chords_in(passage)
  expect (chords[0], chords[chords.size - 1]) == (found.first, found.last)

  var named = List<(Int, Text)>()
  for group in blamed.split_text(" and ") {
    (notes, some(chord)) = group.cut_text(" in ") else panic("{group} names no chord")
    for sung in notes.split_text(", ") { named.push((chords_in(chord)[0], sung)) }
  }

  expect named == found.causes.map(cause => {
    (Int(cause.at), "{cause.voice.title} {written(columns[cause.at].voicing, cause.voice)}")
  })
}

test "each overlap names its two notes, and which is above" {
  columns = music("C C C", "C3 A3 C2", "G3 C4 E4 | D4 F4 G4 | G3 C4 E4")
  overlaps = rules.complaints(columns, samples.strict_in("C"))
    .filter(complaint => complaint.fault is :overlap(_))
  expect overlaps.map(complaint => complaint_text(complaint, columns)).join("\n") == """
    Overlap: Bass A3 in chord 2 is above Tenor G3 in chord 1.
    Overlap: Tenor D4 in chord 2 is above Alto C4 in chord 1.
    Overlap: Alto F4 in chord 2 is above Soprano E4 in chord 1.
    Overlap: Tenor G3 in chord 3 is below Bass A3 in chord 2.
    Overlap: Alto C4 in chord 3 is below Tenor D4 in chord 2.
    Overlap: Soprano E4 in chord 3 is below Alto F4 in chord 2.
    """
}

// Whether a move does what these words ask, as a student would take them. A step goes to the next
// letter.
fn does_as_asked(advice: Str, from: Note, to: Note) -> Bool {
  (letters, semitones) = (to.step() - from.step(), to.pitch() - from.pitch())
  match advice.words().list() {
    ["rise", "a", "semitone", "to", name] => semitones == 1 and "{to.spelling}" == name
    ["fall", "a", "step"] => letters == -1 and semitones < 0
    ["fall", "a", "step", "of", "1", "or", "2", "semitones"] =>
      letters == -1 and semitones is -1 | -2
    else => panic("say here what it means to {advice}")
  }
}

test "no complaint asks for the move that a voice already makes, and rule 9 names the title's key" {
  (exercise, transposition, upper) = (each(Exercise.all), each(Transposition.all), each(Upper.all))
  keynote = exercise.title(transposition).words().list().reversed()[1]
  blank = exercise.blank(transposition)
  targets = samples.every_note.filter(sung => sung.octave is 3..=5)
  for at in 1..blank.size {
    var columns = copy blank[at - 1..at + 1]
    for spelling in columns[0].chord.tones {
      from = Note { spelling, octave: 4 }
      columns[0].voicing.set(upper, from)
      for to in targets {
        columns[1].voicing.set(upper, to)
        for complaint in rules.complaints(columns, exercise.strict_level(transposition)) {
          text = complaint_text(complaint, columns)
          advice = text.trim_suffix(".").cut_text(" should ").1 else continue
          if does_as_asked(advice, from, to) { panic("it already does: {text}") }
          if complaint.fault is :unresolved_leading_note {
            expect advice == "rise a semitone to {keynote}"
          }
        }
      }
    }
  }
}
