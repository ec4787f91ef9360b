// Finds the rules that an answer breaks. A note that isn't written yet breaks none.
part proofs/rules

import ./chord { Chord, Progression }
import ./level { Level }
import ./note { Perfect, Spelling, perfect_interval }
import ./rulebook
import ./voice { Column, Overlap, Pair, Place, Upper, Voice, Voicing }

// In semitones. This is a perfect fourth.
pub const max_leap = 5

// In semitones. This is an octave.
const max_gap = 12

pub type Fault =
  | wrong_note(Upper)
  | missing(Spelling)
  | out_of_range(Upper)
  | crossed(Pair)
  | parallel(Pair, Perfect)
  | leap(Upper)
  | wide(Pair)
  | doubled_leading_note(Pair)
  | unresolved_leading_note
  | unresolved_seventh(Upper)
  | augmented_second(Upper)
  | overlap(Overlap)

// `at` is the chord's index. A fault in a move is in the one from the chord before to that chord.
pub data Complaint { at: Size, fault: Fault }

// Returns the voices that are involved.
pub fn Fault.voices(self) -> List<Voice> {
  match self {
    :wrong_note(upper) | :out_of_range(upper) | :leap(upper) => [upper.voice]
    :missing(_) => [:tenor, :alto, :soprano]
    :crossed(pair) | :parallel(pair, _) => [pair.low, pair.high]
    :wide(pair) | :doubled_leading_note(pair) => [pair.low, pair.high]
    :unresolved_leading_note => [:soprano]
    :unresolved_seventh(upper) | :augmented_second(upper) => [upper.voice]
    :overlap(overlap) => [overlap.neighbor, overlap.mover]
  }
}

pub fn Fault.is_in_move(self) -> Bool {
  self is :parallel(_, _) | :leap(_) | :overlap(_)
    or self is :unresolved_leading_note | :unresolved_seventh(_) | :augmented_second(_)
}

pub fn Complaint.involves(self, place: Place) -> Bool {
  // An overlap is about one note of each voice, where other moves are about both.
  if @fault is :overlap(overlap) {
    return (place.at == @at and place.voice == overlap.mover)
      or (place.at == @at - 1 and place.voice == overlap.neighbor)
  }

  @fault.voices().has(place.voice)
    and (place.at == @at or (@fault.is_in_move() and place.at == @at - 1))
}

// How many chords it is from the one at `at` to the nearest that the complaint is about.
pub fn Complaint.distance(self, at: Size) -> Int {
  if @fault.is_in_move() and at < @at { @at - 1 - at } else { (@at - at).abs() }
}

pub fn passes(columns: [Column], level: Level) -> Bool {
  // Any solution passes, and nothing else does.
  claim result == rulebook.is_solution(columns, level)

  columns.all(column => column.voicing.is_full()) and complaints(columns, level).is_empty()
}

// Returns them in the order of their chords, and then of their rules.
pub fn complaints(columns: [Column], level: Level) -> List<Complaint> {
  // Every complaint is true of the voices and chords that it names, and none is left out.
  claim every complaint: Complaint { result.has(complaint) == is_true(complaint, columns, level) }
  claim (is_full(columns) and result.is_empty()) == rulebook.is_solution(columns, level)

  var found = List<Complaint>()
  for at, column in columns {
    // The proof is much quicker with this.
    invariant every complaint: Complaint {
      found.has(complaint) == (complaint.at < at and is_true(complaint, columns, level))
    }

    invariant (is_full(columns[..at]) and found.is_empty())
      == rulebook.is_solution(columns[..at], level)

    var faults = chord_faults(column.chord, column.voicing)
    if at > 0 {
      faults += move_faults(columns[at - 1].voicing, column.voicing)
    }

    if level is :strict(keynote) {
      faults += strict_chord_faults(column.voicing, keynote)
      if at > 0 {
        chords = columns[at - 1].progression_to(column)
        faults += strict_move_faults(chords, columns[at - 1].voicing, column.voicing, keynote)
      }
    }

    prove (column.voicing.is_full() and faults.is_empty()) == is_good_at(columns, at, level)
    found += faults.map(fault => Complaint { at, fault })
  }

  found
}

pub fn allows_chord(chord: Chord, voicing: Voicing, level: Level) -> Bool {
  claim (voicing.is_full() and result) == rulebook.is_good_chord(chord, voicing, level)

  if not chord_faults(chord, voicing).is_empty() { return false }
  :strict(keynote) = level else return true
  strict_chord_faults(voicing, keynote).is_empty()
}

pub fn allows_move(chords: Progression, from: Voicing, to: Voicing, level: Level) -> Bool {
  claim result == rulebook.is_good_move(chords, from, to, level)

  if not move_faults(from, to).is_empty() { return false }
  :strict(keynote) = level else return true
  strict_move_faults(chords, from, to, keynote).is_empty()
}

fn chord_faults(chord: Chord, voicing: Voicing) -> List<Fault> {
  claim every fault: Fault { result.has(fault) == is_true_of_chord(fault, chord, voicing) }
  claim (voicing.is_full() and result.is_empty()) == rulebook.is_basic_chord(chord, voicing)

  wrong = Upper.all.filter(upper => is_wrong_note(chord, voicing, upper))
  missing = chord.tones.filter(tone => is_missing(chord, voicing, tone))
  out_of_range = Upper.all.filter(upper => is_out_of_range(voicing, upper))
  crossed = Pair.all.filter(pair => is_crossed(voicing, pair))
  prove every upper: Upper {
    wrong.has(upper) == is_true_of_chord(:wrong_note(upper), chord, voicing)
  }

  prove every tone: Spelling {
    missing.has(tone) == is_true_of_chord(:missing(tone), chord, voicing)
  }

  prove every upper: Upper {
    out_of_range.has(upper) == is_true_of_chord(:out_of_range(upper), chord, voicing)
  }

  prove every pair: Pair {
    crossed.has(pair) == is_true_of_chord(:crossed(pair), chord, voicing)
  }

  wrong.map(upper => Fault.wrong_note(upper))
    + missing.map(tone => Fault.missing(tone))
    + out_of_range.map(upper => Fault.out_of_range(upper))
    + crossed.map(pair => Fault.crossed(pair))
}

fn move_faults(from: Voicing, to: Voicing) -> List<Fault> {
  claim every fault: Fault { result.has(fault) == is_true_of_move(fault, from, to) }
  claim result.is_empty() == rulebook.is_basic_move(from, to)

  fifths = Pair.all.filter(pair => parallel(from, to, pair) == :fifth)
  octaves = Pair.all.filter(pair => parallel(from, to, pair) == :octave)
  leaping = Upper.all.filter(upper => leaps_too_far(from, to, upper))
  prove every pair: Pair {
    fifths.has(pair) == is_true_of_move(:parallel(pair, :fifth), from, to)
  }

  prove every pair: Pair {
    octaves.has(pair) == is_true_of_move(:parallel(pair, :octave), from, to)
  }

  prove every upper: Upper {
    leaping.has(upper) == is_true_of_move(:leap(upper), from, to)
  }

  faults = fifths.map(pair => Fault.parallel(pair, :fifth))
    + octaves.map(pair => Fault.parallel(pair, :octave))
    + leaping.map(upper => Fault.leap(upper))
  prove every pair: Pair { faults.has(:parallel(pair, :fifth)) == fifths.has(pair) }
  prove every pair: Pair { faults.has(:parallel(pair, :octave)) == octaves.has(pair) }
  prove every upper: Upper { faults.has(:leap(upper)) == leaping.has(upper) }
  proof pairs_cover_the_voices(from, to)
  faults
}

fn strict_chord_faults(voicing: Voicing, keynote: Spelling) -> List<Fault> {
  claim every fault: Fault {
    result.has(fault) == is_true_of_strict_chord(fault, voicing, keynote)
  }

  claim result.is_empty() == rulebook.is_strict_chord(voicing, keynote)

  wide = Pair.all.filter(pair => is_wide(voicing, pair))
  doubled = Pair.all.filter(pair => {
    sings_leading_note(voicing, pair.low, keynote)
      and sings_leading_note(voicing, pair.high, keynote)
  })

  wide.map(pair => Fault.wide(pair)) + doubled.map(pair => Fault.doubled_leading_note(pair))
}

fn strict_move_faults(
  chords: Progression,
  from: Voicing,
  to: Voicing,
  keynote: Spelling,
) -> List<Fault> {
  claim every fault: Fault {
    result.has(fault) == is_true_of_strict_move(fault, chords, from, to, keynote)
  }

  claim result.is_empty() == rulebook.is_strict_move(chords, from, to, keynote)

  leading: List<Fault> = if strands_leading_note(chords.to, from, to, keynote) {
    [:unresolved_leading_note]
  } else {
    []
  }

  sevenths = Upper.all.filter(upper => strands_seventh(chords.from, from, to, upper))
  augmented = Upper.all.filter(upper => moves_by_augmented_second(from, to, upper))
  overlapping = Overlap.all.filter(overlap => overlaps(from, to, overlap))
  prove every upper: Upper {
    sevenths.has(upper) == not rulebook.resolves_seventh(chords.from, from, to, upper)
  }

  prove every upper: Upper {
    augmented.has(upper) == rulebook.moves_by_augmented_second(from, to, upper)
  }

  prove every overlap: Overlap {
    overlapping.has(overlap) == rulebook.overlaps(from, to, overlap.mover, overlap.neighbor)
  }

  faults = leading
    + sevenths.map(upper => Fault.unresolved_seventh(upper))
    + augmented.map(upper => Fault.augmented_second(upper))
    + overlapping.map(overlap => Fault.overlap(overlap))
  prove faults.has(:unresolved_leading_note)
    == not rulebook.resolves_leading_note(chords.to, from, to, keynote)
  prove every upper: Upper {
    faults.has(:unresolved_seventh(upper)) == sevenths.has(upper)
  }

  prove every upper: Upper { faults.has(:augmented_second(upper)) == augmented.has(upper) }
  prove every overlap: Overlap { faults.has(:overlap(overlap)) == overlapping.has(overlap) }
  proof overlaps_cover_the_voices(from, to)
  faults
}

fn is_wrong_note(chord: Chord, voicing: Voicing, upper: Upper) -> Bool {
  voicing.note(upper.voice) is some(sung) and not chord.tones.has(sung.spelling)
}

// While a chord has a wrong note, that's the one to mend, so the other voices aren't blamed for
// the tone that it displaced.
fn is_missing(chord: Chord, voicing: Voicing, tone: Spelling) -> Bool {
  voicing.is_full()
    and not Upper.all.any(upper => is_wrong_note(chord, voicing, upper))
    and not Voice.all.any(voice => voicing.note(voice)?.spelling == tone)
}

fn is_out_of_range(voicing: Voicing, upper: Upper) -> Bool {
  voicing.note(upper.voice) is some(sung) and not upper.can_sing(sung)
}

fn is_crossed(voicing: Voicing, pair: Pair) -> Bool {
  (some(low), some(high)) = (voicing.note(pair.low), voicing.note(pair.high)) else return false
  high.pitch() < low.pitch()
}

// Repeated notes and contrary motion aren't parallel.
fn parallel(from: Voicing, to: Voicing, pair: Pair) -> Perfect? {
  claim every interval: Perfect {
    (result == interval) == rulebook.are_parallel(from, to, pair.low, pair.high, interval)
  }

  low_move = try motion(from, to, pair.low)
  high_move = try motion(from, to, pair.high)
  if low_move == 0 or low_move.sign() != high_move.sign() { return none }

  first = perfect_interval(try from.note(pair.low), try from.note(pair.high))
  second = perfect_interval(try to.note(pair.low), try to.note(pair.high))
  if first == second { first } else { none }
}

fn leaps_too_far(from: Voicing, to: Voicing, upper: Upper) -> Bool {
  motion(from, to, upper.voice) is some(semitones) and semitones.abs() > max_leap
}

// The tenor may be any distance above the bass.
fn is_wide(voicing: Voicing, pair: Pair) -> Bool {
  (some(low), some(high)) = (voicing.note(pair.low), voicing.note(pair.high)) else return false
  pair is :tenor_alto | :alto_soprano and high.pitch() - low.pitch() > max_gap
}

fn sings_leading_note(voicing: Voicing, voice: Voice, keynote: Spelling) -> Bool {
  claim result == rulebook.has_leading_note(voicing, voice, keynote)

  voicing.note(voice) is some(sung) and sung.spelling.leads_to(keynote)
}

fn strands_leading_note(next: Chord, from: Voicing, to: Voicing, keynote: Spelling) -> Bool {
  claim result == not rulebook.resolves_leading_note(next, from, to, keynote)

  (some(first), some(second)) = (from.soprano, to.soprano) else return false
  first.spelling.leads_to(keynote)
    and next.tones.first() == keynote
    and not second.is_step_above(first, 1)
}

fn strands_seventh(chord: Chord, from: Voicing, to: Voicing, upper: Upper) -> Bool {
  claim result == not rulebook.resolves_seventh(chord, from, to, upper)

  (some(first), some(second)) = (from.note(upper.voice), to.note(upper.voice)) else return false
  chord.seventh() == first.spelling
    and not (first.is_step_above(second, 1) or first.is_step_above(second, 2))
}

fn moves_by_augmented_second(from: Voicing, to: Voicing, upper: Upper) -> Bool {
  claim result == rulebook.moves_by_augmented_second(from, to, upper)

  (some(first), some(second)) = (from.note(upper.voice), to.note(upper.voice)) else return false
  second.is_step_above(first, 3) or first.is_step_above(second, 3)
}

fn overlaps(from: Voicing, to: Voicing, overlap: Overlap) -> Bool {
  claim result == rulebook.overlaps(from, to, overlap.mover, overlap.neighbor)

  (some(left), some(reached)) =
    (from.note(overlap.neighbor), to.note(overlap.mover)) else return false
  if overlap.is_upward() { reached.pitch() > left.pitch() } else { reached.pitch() < left.pitch() }
}

// Returns how many semitones a voice rises, which is negative if it falls.
pub fn motion(from: Voicing, to: Voicing, voice: Voice) -> Int? {
  (try to.note(voice)).pitch() - (try from.note(voice)).pitch()
}
