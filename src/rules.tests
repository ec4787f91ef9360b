import ./exercises { Exercise }
import ./samples { music, strict_in, written }

fn faults(chords: Str, bass: Str, notes: Str) -> List<Fault> {
  complaints(music(chords, bass, notes), :basic).map(complaint => complaint.fault)
}

test "every exercise has an answer that passes" {
  exercise = each(Exercise.all)
  expect passes(written(exercise.blank(:original), samples.starting_answer(exercise)), :basic)
}

test "an unfinished answer draws no complaint, and doesn't pass" {
  columns = music("C G", "C3 B2", each("", "G3", "G3 C4 E4 | G3 - D4"))
  expect complaints(columns, :basic).is_empty() and not passes(columns, :basic)
}

test "a note has to be in the chord, and spelled as it is there" {
  expect faults("E", "E3", "B3 E4 G#4").is_empty()
  expect faults("E", "E3", each("B3 E4 G4", "B3 E4 Ab4")) == [:wrong_note(:soprano)]
  expect faults("G#", "G#2", "C4 D#4 G#4") == [:wrong_note(:tenor)]
}

test "every tone has to be sung, and the bass counts" {
  expect faults("C", "E3", "G3 C4 G4").is_empty()
  expect faults("C", "C3", "G3 C4 G4") == [:missing(Spelling { letter: :e })]
  expect faults("G7", "G2", "B3 D4 G4") == [:missing(Spelling { letter: :f })]
}

test "a range includes its ends" {
  expect faults("C", "C2", each("C3 G3 C4", "G4 - G5")).all(fault => fault is :missing(_))
  expect faults("G", "G2", "- D5").is_empty()
  expect faults("G#", "G#2", "- - B#3").is_empty()
  all_three: List<Fault> = [:out_of_range(:tenor), :out_of_range(:alto), :out_of_range(:soprano)]
  expect faults("B", "D#2", "B2 F#3 B3") == all_three
  expect faults("G#", "B#2", "G#4 D#5 G#5") == all_three
}

test "voices may meet, but not cross" {
  expect faults("C", "C3", "C3 E4 G4").is_empty()
  expect faults("C", "C3", "G3 E4 C4") == [:crossed(:alto_soprano)]
  expect faults("C", "C4", "G3 E4 G4") == [:crossed(:bass_tenor)]
  expect faults("C", "C3", "G4 - E4") == [:crossed(:tenor_soprano)]
}

test "parallels are found in each pair, at the chord where they arrive" {
  expect complaints(music("G G F", "G3 G3 F3", "- - - | D4 G4 B4 | C4 F4 A4"), :basic) == [
    Complaint { at: 2, fault: :parallel(:bass_tenor, :fifth) },
    Complaint { at: 2, fault: :parallel(:bass_alto, :octave) },
  ]
  expect faults("C Dm", "E3 D3", "- C4 G4 | - D4 A4") == [:parallel(:alto_soprano, :fifth)]
  expect faults("C Dm", "E3 D3", "C4 C4 | D4 D4") == [:parallel(:tenor_alto, :octave)]
}

test "repeated notes, contrary motion, fourths and unequal fifths aren't parallels" {
  expect faults("C C", "C3 C3", "G3 C4 E4 | G3 C4 E4").is_empty()
  expect faults("G C", "G3 C3", "D4 G4 | G4 C5").is_empty()
  expect faults("G F", "B2 A2", "D4 G4 | C4 F4").is_empty()
  expect faults("C Bdim", "C3 B2", "G3 | F3").is_empty()
}

test "fifths that only sound parallel are a matter of spelling" {
  expect faults("F E", "F3 E3", "C4 | Cb4") == [:wrong_note(:tenor)]
}

test "an upper voice may leap a fourth, and the bass any distance" {
  expect faults("C C", "C3 C2", each("G3 | C4", "C4 | G3")).is_empty()
  expect faults("G7 G7", "G2 G2", each("F3 | B3", "B3 | F3")) == [:leap(:tenor)]
}

// Returns the faults that the strict level adds in this key.
fn added(keynote: Str, chords: Str, bass: Str, notes: Str) -> List<Fault> {
  columns = music(chords, bass, notes)
  basic = complaints(columns, :basic)
  strict = complaints(columns, strict_in(keynote))
  strict.filter(complaint => not basic.has(complaint)).map(complaint => complaint.fault)
}

test "neighboring upper voices may be an octave apart, by pitch, and no more" {
  expect added("C", "C", "C2", each("E3 E4 E5", "E3 - G5", "- C4 B#4", "- C5 G3")).is_empty()
  expect added("C", "C", "C2", "C3 C#4 D5") == [:wide(:tenor_alto), :wide(:alto_soprano)]
}

test "each pair that has the leading note doubles it, but only as the key spells it" {
  expect added("C#", "G#", "B#2", "B#3 G#4 B#4") == [
    :doubled_leading_note(:bass_tenor),
    :doubled_leading_note(:bass_soprano),
    :doubled_leading_note(:tenor_soprano),
  ]
  expect added("C#", "G#", "B#2", each("C4 - C5", "B3 - B4")).is_empty()
  expect added("A", "G", "G3", "G#4 G#4") == [:doubled_leading_note(:tenor_alto)]
  expect added("A", "G", "G3", "G4 G4").is_empty()
}

test "the soprano's leading note steps up a semitone, if the next root is the keynote" {
  next = each("C", "Cm", "C7")
  expect added("C", "G {next}", "G2 G2", "- - B4 | - - C5").is_empty()
  for sung in ["B4", "B#4", "C#5", "C4", "C6", "G4"] {
    expect added("C", "G {next}", "G2 G2", "- - B4 | - - {sung}") == [:unresolved_leading_note]
  }
}

test "a leading note is free in an inner voice, or before another root" {
  expect added("C", "G C", "G2 C2", each("B3 | G3", "- B4 | - G4", "- - Cb5 | - - G4")).is_empty()
  expect added("C", each("G Am", "G B#m"), "G2 C2", "- - B4 | - - A4").is_empty()
}

test "an upper voice's seventh steps down one or two semitones" {
  upper = each(Upper.all)
  rests = "- ".repeat(Int(upper))
  for sung in ["E4", "Eb4"] {
    expect added("C", "G7 C", "G2 C2", "{rests}F4 | {rests}{sung}").is_empty()
  }

  for sung in ["F4", "Fb4", "E#4", "D#4", "E3", "G4"] {
    expect added("C", "G7 C", "G2 C2", "{rests}F4 | {rests}{sung}") == [:unresolved_seventh(upper)]
  }
}

test "a seventh is free in the bass or the last chord, and only a 7 chord has one" {
  expect added("C", "G7 G7", "F2 D2", "G3 | F3").is_empty()
  expect added("C", "G7 C", "G2 C2", "E#4 | G4").is_empty()
  expect added("C", each("G C", "Bdim C"), "D2 C2", "F4 | G4").is_empty()
}

test "an upper voice may move a minor third, but not an augmented second" {
  expect added("A", "F E", "F2 E2", each("F3 | G#3", "G#3 | F3", "Bb3 | C#4"))
    == [:augmented_second(:tenor)]
  expect added("C", "F E", "F2 G#2", each("F3 | Ab3", "G#3 | E#3", "F3 | G#4")).is_empty()
}

test "a step's letter and pitch go the same way" {
  expect added("C", "C#7 F#", "C#2 C#2", "B4 | Cbb5") == [:unresolved_seventh(:tenor)]
  expect added("C", "C C", "C2 C2", "E##4 | Fbb4").is_empty()
}

test "a voice may reach its neighbor's last note, by pitch, but not go past it" {
  expect added("F", "C C", "C3 G3", each("G3 C4 E4 | C4 E4 B#3", "G3 C4 E4 | B#2 G3")).is_empty()
  expect added("C", "C C", "C3 G#3", "G3 C4 E4 | C#4 F4")
    == [:overlap(:bass_above_tenor), :overlap(:tenor_above_alto), :overlap(:alto_above_soprano)]
  expect added("C", "C C", "C3 C2", "G3 C4 E4 | Cb3 F#3 B3")
    == [:overlap(:tenor_below_bass), :overlap(:alto_below_tenor), :overlap(:soprano_below_alto)]
}

test "only neighbors overlap, even while the voice between two isn't written" {
  expect added("C", "C C", "C3 C3", "G3 - E4 | G4 - E3").is_empty()
}
