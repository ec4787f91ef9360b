// What each complaint means by the rulebook, and the lemmas behind the checker's claims.
part of rules

// Whether the notes have the fault that the complaint says, by a rule of this level.
pub spec fn is_true(complaint: Complaint, columns: [Column], level: Level) -> Bool {
  Complaint { at, fault } = complaint
  column = columns.get(at) else return false
  is_true_of_chord(fault, column.chord, column.voicing)
    or (at > 0 and is_true_of_move(fault, columns[at - 1].voicing, column.voicing))
    or (level is :strict(keynote) and is_true_of_strict_chord(fault, column.voicing, keynote))
    or (level is :strict(keynote)
      and columns.get(at - 1) is some(before)
      and is_true_of_strict_move(
        fault,
        Progression { from: before.chord, to: column.chord },
        before.voicing,
        column.voicing,
        keynote,
      ))
}

// What each basic fault tells the student about one chord.
spec fn is_true_of_chord(fault: Fault, chord: Chord, voicing: Voicing) -> Bool {
  match fault {
    :wrong_note(upper) => not rulebook.sings_chord_tone(chord, voicing, upper)
    :missing(tone) => chord.tones.has(tone)
      and not rulebook.is_sung(voicing, tone)
      and voicing.is_full()
      and every upper: Upper { rulebook.sings_chord_tone(chord, voicing, upper) }
    :out_of_range(upper) => not rulebook.is_in_range(voicing, upper)
    :crossed(pair) => rulebook.is_below(voicing, pair.high, pair.low)
    else => false
  }
}

// What each basic fault tells the student about the move between two chords.
spec fn is_true_of_move(fault: Fault, from: Voicing, to: Voicing) -> Bool {
  match fault {
    :parallel(pair, interval) => rulebook.are_parallel(from, to, pair.low, pair.high, interval)
    :leap(upper) => not rulebook.moves_smoothly(from, to, upper)
    else => false
  }
}

// What each strict fault tells the student about one chord.
spec fn is_true_of_strict_chord(fault: Fault, voicing: Voicing, keynote: Spelling) -> Bool {
  match fault {
    :wide(pair) => rulebook.is_too_wide(voicing, pair.low, pair.high)
    :doubled_leading_note(pair) =>
      rulebook.double_leading_note(voicing, pair.low, pair.high, keynote)
    else => false
  }
}

// What each strict fault tells the student about the move between two chords.
spec fn is_true_of_strict_move(
  fault: Fault,
  chords: Progression,
  from: Voicing,
  to: Voicing,
  keynote: Spelling,
) -> Bool {
  match fault {
    :unresolved_leading_note => not rulebook.resolves_leading_note(chords.to, from, to, keynote)
    :unresolved_seventh(upper) => not rulebook.resolves_seventh(chords.from, from, to, upper)
    :augmented_second(upper) => rulebook.moves_by_augmented_second(from, to, upper)
    :overlap(overlap) => rulebook.overlaps(from, to, overlap.mover, overlap.neighbor)
    else => false
  }
}

// A complaint names every upper note that it's about: it stays, whatever happens to the others.
pub proof fn unnamed_notes_are_blameless(
  complaint: Complaint,
  columns: [Column],
  edited: [Column],
  level: Level,
) {
  require is_true(complaint, columns, level), rulebook.is_same_exercise(edited, columns)
  require every at in 0..columns.size {
    every upper: Upper {
      if complaint.involves(Place { at, voice: upper.voice }) {
        edited[at].voicing.note(upper.voice) == columns[at].voicing.note(upper.voice)
      }
    }
  }

  claim is_true(complaint, edited, level)
}

// And it names no others: it can't be true while any note that it names is erased.
pub proof fn named_notes_are_needed(
  complaint: Complaint,
  columns: [Column],
  place: Place,
  level: Level,
) {
  require is_true(complaint, columns, level), complaint.involves(place)

  claim place.at < columns.size and columns[place.at].voicing.note(place.voice) is not none
}

// No complaint is made of notes that could still become a solution.
pub proof fn no_complaint_is_early(
  complaint: Complaint,
  columns: [Column],
  answer: [Column],
  level: Level,
) {
  require rulebook.finishes(answer, columns, level)

  claim not is_true(complaint, columns, level)

  // It would be true of the answer too, since that has all of the notes that it names.
  solutions_are_blameless(complaint, answer, level)
  if is_true(complaint, columns, level) {
    prove every place: Place {
      if complaint.involves(place) {
        place.at < columns.size and columns[place.at].voicing.note(place.voice) is not none
      }
    } by {
      named_notes_are_needed(complaint, columns, place, level)
    }

    unnamed_notes_are_blameless(complaint, columns, answer, level)
  }
}

proof fn solutions_are_blameless(complaint: Complaint, answer: [Column], level: Level) {
  require rulebook.is_solution(answer, level)

  claim not is_true(complaint, answer, level)

  Complaint { at, fault } = complaint
  Column { chord, voicing } = answer.get(at) else return
  prove rulebook.is_good_chord(chord, voicing, level)
  prove not is_true_of_chord(fault, chord, voicing)
  prove if level is :strict(keynote) { not is_true_of_strict_chord(fault, voicing, keynote) }
  before = answer.get(at - 1) else return
  chords = Progression { from: before.chord, to: chord }
  prove rulebook.is_good_move(chords, before.voicing, voicing, level)
  prove rulebook.is_basic_move(before.voicing, voicing)
  prove not is_true_of_move(fault, before.voicing, voicing)
  :strict(keynote) = level else return
  prove rulebook.is_strict_move(chords, before.voicing, voicing, keynote)
  prove not is_true_of_strict_move(fault, chords, before.voicing, voicing, keynote)
}

proof fn pairs_cover_the_voices(from: Voicing, to: Voicing) {
  claim rulebook.is_basic_move(from, to)
    == ((every upper: Upper { rulebook.moves_smoothly(from, to, upper) }) and every pair: Pair {
      not rulebook.are_parallel(from, to, pair.low, pair.high, :fifth)
        and not rulebook.are_parallel(from, to, pair.low, pair.high, :octave)
    })

  prove every one: Voice {
    every other: Voice {
      every interval: Perfect {
        rulebook.are_parallel(from, to, one, other, interval)
          == rulebook.are_parallel(from, to, other, one, interval)
      }
    }
  }
}

proof fn overlaps_cover_the_voices(from: Voicing, to: Voicing) {
  claim (every mover: Voice {
    every other: Voice { not rulebook.overlaps(from, to, mover, other) }
  })
    == every overlap: Overlap {
      not rulebook.overlaps(from, to, overlap.mover, overlap.neighbor)
    }
}

spec fn is_full(columns: [Column]) -> Bool {
  every column in columns { column.voicing.is_full() }
}

// Whether the chord at `at` keeps the rules, and so does any move into it.
spec fn is_good_at(columns: [Column], at: Size, level: Level) -> Bool {
  Column { chord, voicing } = columns.get(at) else return false
  rulebook.is_good_chord(chord, voicing, level)
    and if columns.get(at - 1) is some(before) {
      rulebook.is_good_move(
        Progression { from: before.chord, to: chord },
        before.voicing,
        voicing,
        level,
      )
    }
}
