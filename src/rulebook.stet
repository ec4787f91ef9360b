// The rules on the screen, stated for the prover. The checker and the look-ahead are proved against
// these, so they must not call either one.
import ./chord { Chord, Progression }
import ./level { Level }
import ./note { Direction, Note, Perfect, Spelling }
import ./voice { Column, Upper, Voice, Voicing }

pub spec fn is_solution(columns: [Column], level: Level) -> Bool {
  (every at in 0..columns.size { is_good_chord(columns[at].chord, columns[at].voicing, level) })
    and every at in 1..columns.size {
      chords = Progression { from: columns[at - 1].chord, to: columns[at].chord }
      is_good_move(chords, columns[at - 1].voicing, columns[at].voicing, level)
    }
}

pub spec fn can_be_finished(columns: [Column], level: Level) -> Bool {
  any answer: List<Column> { finishes(answer, columns, level) }
}

// Whether `answer` is a solution that has the same chords, and every note that's written so far.
pub spec fn finishes(answer: [Column], columns: [Column], level: Level) -> Bool {
  answer.size == columns.size and is_solution(answer, level) and every at in 0..columns.size {
    answer[at].chord == columns[at].chord and has_notes_of(answer[at].voicing, columns[at].voicing)
  }
}

// Whether the two have the same chords and the same bass.
pub spec fn is_same_exercise(one: [Column], other: [Column]) -> Bool {
  one.size == other.size and every at in 0..one.size {
    one[at].chord == other[at].chord and one[at].voicing.bass == other[at].voicing.bass
  }
}

pub spec fn has_notes_of(voicing: Voicing, begun: Voicing) -> Bool {
  voicing.bass == begun.bass
    and (begun.tenor is none or voicing.tenor == begun.tenor)
    and (begun.alto is none or voicing.alto == begun.alto)
    and (begun.soprano is none or voicing.soprano == begun.soprano)
}

pub spec fn is_good_chord(chord: Chord, voicing: Voicing, level: Level) -> Bool {
  is_basic_chord(chord, voicing)
    and if level is :strict(keynote) { is_strict_chord(voicing, keynote) }
}

pub spec fn is_good_move(chords: Progression, from: Voicing, to: Voicing, level: Level) -> Bool {
  opaque
  is_basic_move(from, to)
    and if level is :strict(keynote) { is_strict_move(chords, from, to, keynote) }
}

// Rules 1 to 4.
pub spec fn is_basic_chord(chord: Chord, voicing: Voicing) -> Bool {
  (some(tenor), some(alto), some(soprano)) =
    (voicing.tenor, voicing.alto, voicing.soprano) else return false
  (every upper: Upper {
    sings_chord_tone(chord, voicing, upper) and is_in_range(voicing, upper)
  })
    and (every tone in chord.tones { is_sung(voicing, tone) })
    and voicing.bass.pitch() <= tenor.pitch() <= alto.pitch() <= soprano.pitch()
}

// Rules 5 and 6.
pub spec fn is_basic_move(from: Voicing, to: Voicing) -> Bool {
  opaque
  (every upper: Upper { moves_smoothly(from, to, upper) }) and every one: Voice {
    every other: Voice {
      one == other
        or not (are_parallel(from, to, one, other, :fifth)
          or are_parallel(from, to, one, other, :octave))
    }
  }
}

// Rules 7 and 8.
pub spec fn is_strict_chord(voicing: Voicing, keynote: Spelling) -> Bool {
  opaque
  every one: Voice {
    every other: Voice {
      not is_too_wide(voicing, one, other) and not double_leading_note(voicing, one, other, keynote)
    }
  }
}

// Rules 9 to 12.
pub spec fn is_strict_move(
  chords: Progression,
  from: Voicing,
  to: Voicing,
  keynote: Spelling,
) -> Bool {
  opaque
  resolves_leading_note(chords.to, from, to, keynote)
    and (every upper: Upper {
      resolves_seventh(chords.from, from, to, upper)
        and not moves_by_augmented_second(from, to, upper)
    })
    and every mover: Voice {
      every other: Voice { not overlaps(from, to, mover, other) }
    }
}

pub spec fn sings_chord_tone(chord: Chord, voicing: Voicing, upper: Upper) -> Bool {
  sung = voicing.note(upper.voice) else return true
  chord.tones.has(sung.spelling)
}

pub spec fn is_sung(voicing: Voicing, tone: Spelling) -> Bool {
  voicing.bass.spelling == tone
    or voicing.tenor?.spelling == tone
    or voicing.alto?.spelling == tone
    or voicing.soprano?.spelling == tone
}

// Middle C's pitch is 48.
pub spec fn is_in_range(voicing: Voicing, upper: Upper) -> Bool {
  sung = voicing.note(upper.voice) else return true
  match upper {
    :tenor => 36 <= sung.pitch() <= 55
    :alto => 43 <= sung.pitch() <= 62
    :soprano => 48 <= sung.pitch() <= 67
  }
}

pub spec fn is_below(voicing: Voicing, one: Voice, other: Voice) -> Bool {
  voicing.note(one) is some(a) and voicing.note(other) is some(b) and a.pitch() < b.pitch()
}

pub spec fn are_parallel(
  from: Voicing,
  to: Voicing,
  one: Voice,
  other: Voice,
  interval: Perfect,
) -> Bool {
  opaque
  (some(a), some(b)) = (from.note(one), from.note(other)) else return false
  (some(next_a), some(next_b)) = (to.note(one), to.note(other)) else return false
  both_rise = a.pitch() < next_a.pitch() and b.pitch() < next_b.pitch()
  both_fall = a.pitch() > next_a.pitch() and b.pitch() > next_b.pitch()
  (both_rise or both_fall) and are_apart(a, b, interval) and are_apart(next_a, next_b, interval)
}

pub spec fn are_apart(a: Note, b: Note, interval: Perfect) -> Bool {
  opaque
  match interval {
    :octave => a.spelling == b.spelling
    :fifth => is_fifth_below(a, b) or is_fifth_below(b, a)
  }
}

// The checker counts letters and semitones. This goes by the circle of fifths instead, so that the
// two can't share a slip.
spec fn is_fifth_below(low: Note, high: Note) -> Bool {
  low.pitch() < high.pitch() and fifths_above_f(high.spelling) == fifths_above_f(low.spelling) + 1
}

spec fn fifths_above_f(spelling: Spelling) -> Int {
  of_letter = match spelling.letter {
    :f => 0
    :c => 1
    :g => 2
    :d => 3
    :a => 4
    :e => 5
    :b => 6
  }

  sharps = match spelling.accidental {
    :double_flat => -2
    :flat => -1
    :natural => 0
    :sharp => 1
    :double_sharp => 2
  }

  of_letter + 7 * sharps
}

// Goes from C to the note by fifths, each of which is seven semitones and four letters, and comes
// back an octave for every seven letters.
pub spec fn pitch_by_fifths(sung: Note) -> Int {
  fifths = fifths_above_f(sung.spelling) - 1
  7 * fifths + 12 * (sung.octave - (4 * fifths).floor_div(7))
}

// Whether the tones are exactly those that the name stands for. A fifth is one place up the circle
// of fifths, a major third four up, a minor third three down, and so on.
pub spec fn is_spelled_as_named(chord: Chord) -> Bool {
  root = chord.tones.first() else return false
  places = chord.tones.map(tone => fifths_above_f(tone) - fifths_above_f(root))
  name = root.letter.symbol + root.accidental.symbol
  (chord.name == name and places == [0, 4, 1])
    or (chord.name == name + "m" and places == [0, -3, 1])
    or (chord.name == name + "dim" and places == [0, -3, -6])
    or (chord.name == name + "7" and places == [0, 4, 1, -2])
}

pub spec fn moves_smoothly(from: Voicing, to: Voicing, upper: Upper) -> Bool {
  (some(first), some(second)) = (from.note(upper.voice), to.note(upper.voice)) else return true
  -5 <= second.pitch() - first.pitch() <= 5
}

pub spec fn is_too_wide(voicing: Voicing, low: Voice, high: Voice) -> Bool {
  (some(under), some(over)) = (voicing.note(low), voicing.note(high)) else return false
  (low, high) is (:tenor, :alto) | (:alto, :soprano) and over.pitch() > under.pitch() + 12
}

pub spec fn double_leading_note(
  voicing: Voicing,
  one: Voice,
  other: Voice,
  keynote: Spelling,
) -> Bool {
  one != other
    and has_leading_note(voicing, one, keynote)
    and has_leading_note(voicing, other, keynote)
}

// B is five fifths above C.
pub spec fn has_leading_note(voicing: Voicing, voice: Voice, keynote: Spelling) -> Bool {
  voicing.note(voice) is some(sung) and fifths_between(keynote, sung.spelling) == 5
}

pub spec fn resolves_leading_note(
  next: Chord,
  from: Voicing,
  to: Voicing,
  keynote: Spelling,
) -> Bool {
  (some(first), some(second)) = (from.soprano, to.soprano) else return true
  if has_leading_note(from, :soprano, keynote) and next.tones.first() == keynote {
    is_minor_second(first, second)
  }
}

// By `is_spelled_as_named`, the chords with four tones are the 7 chords, and the seventh is last.
pub spec fn resolves_seventh(chord: Chord, from: Voicing, to: Voicing, upper: Upper) -> Bool {
  (some(first), some(second)) = (from.note(upper.voice), to.note(upper.voice)) else return true
  if chord.tones.size > 3 and first.spelling == chord.tones[3] {
    is_minor_second(second, first) or is_major_second(second, first)
  }
}

pub spec fn moves_by_augmented_second(from: Voicing, to: Voicing, upper: Upper) -> Bool {
  (some(first), some(second)) = (from.note(upper.voice), to.note(upper.voice)) else return false
  is_augmented_second(first, second) or is_augmented_second(second, first)
}

// Whether `mover` goes past where `other` was, and that's the voice just above or below it.
pub spec fn overlaps(from: Voicing, to: Voicing, mover: Voice, other: Voice) -> Bool {
  (some(left), some(reached)) = (from.note(other), to.note(mover)) else return false
  (is_just_below(mover, other) and reached.pitch() > left.pitch())
    or (is_just_below(other, mover) and reached.pitch() < left.pitch())
}

spec fn is_just_below(low: Voice, high: Voice) -> Bool {
  (low, high) is (:bass, :tenor) | (:tenor, :alto) | (:alto, :soprano)
}

// Whether `to` is a whole tone from `from`, by its spelling as well as its pitch.
pub spec fn is_transposed(from: Note, to: Note, direction: Direction) -> Bool {
  opaque
  if direction is :up { is_major_second(from, to) } else { is_major_second(to, from) }
}

// From C, Db is five fifths down, D is two up, and D# is nine up.
spec fn is_minor_second(low: Note, high: Note) -> Bool {
  high.pitch() == low.pitch() + 1 and fifths_between(low.spelling, high.spelling) == -5
}

spec fn is_major_second(low: Note, high: Note) -> Bool {
  high.pitch() == low.pitch() + 2 and fifths_between(low.spelling, high.spelling) == 2
}

spec fn is_augmented_second(low: Note, high: Note) -> Bool {
  high.pitch() == low.pitch() + 3 and fifths_between(low.spelling, high.spelling) == 9
}

spec fn fifths_between(from: Spelling, to: Spelling) -> Int {
  opaque
  fifths_above_f(to) - fifths_above_f(from)
}
