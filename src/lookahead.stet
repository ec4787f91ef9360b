// Works out whether the notes written so far can still become a solution.
part proofs/lookahead

import ./chord { Progression }
import ./level { Level }
import ./note { Note, Octave }
import ./rulebook { can_be_finished, finishes, has_notes_of, is_good_chord, is_good_move }
import ./rules { Complaint }
import ./voice { Column, Place, Upper, Voicing }

const octaves: List<Octave> = [0, 1, 2, 3, 4, 5, 6, 7, 8, 9]

// The chords from `first` to `last` can't be finished while all of the notes in `causes` stay.
pub data DeadEnd { first: Size, last: Size, causes: List<Place> }

// Notes that have drawn a complaint are going to change, so they count as unwritten. That way a
// mistake isn't reported twice, and doesn't hide a dead end elsewhere.
pub fn dead_end(columns: [Column], level: Level) -> DeadEnd? {
  // There's never a warning while there's a way to finish.
  claim every answer: List<Column> {
    if finishes(answer, columns, level) { result is none }
  }

  // If there's no complaint and no warning, there's a way to finish.
  claim if rules.complaints(columns, level).is_empty() and result is none {
    can_be_finished(columns, level)
  }

  // Complaints or not, there's a warning just when the notes that have none can't be finished.
  claim (result is none) == can_be_finished(unblamed(columns, level), level)

  // Its chords are blocked. No passage that ends earlier is, nor a shorter one that ends here.
  claim if result is some(DeadEnd { first, last, .. }) {
    first <= last < columns.size
      and not can_be_finished(unblamed(columns, level)[first..=last], level)
      and can_be_finished(unblamed(columns, level)[..last], level)
      and can_be_finished(unblamed(columns, level)[first + 1..last + 1], level)
  }

  // The notes that it names are written in those chords, have no complaint, and are enough to block
  // them. If any one of them were erased, the others wouldn't be.
  claim if result is some(DeadEnd { first, last, causes }) {
    not can_be_finished(keeping(columns, causes)[first..=last], level) and every cause in causes {
      first <= cause.at <= last
        and is_written(unblamed(columns, level), cause)
        and can_be_finished(erasing(keeping(columns, causes), cause)[first..=last], level)
    }
  }

  trusted = without_faulty_notes(columns, rules.complaints(columns, level))
  prove trusted == unblamed(columns, level)
  last = try blocked_at(trusted, level)
  var first = last
  prove finishes([], trusted[last + 1..last + 1], level)
  while blocked_at(trusted[first..=last], level) is none {
    invariant first <= last and can_be_finished(trusted[first + 1..last + 1], level)

    first -= 1
  }

  needed = needed_to_block(trusted[first..=last], level)
  causes = needed.map(place => Place { ..place, at: first + place.at })
  proof same_passage(columns, first, last, needed, causes, level)
  DeadEnd { first, last, causes }
}

fn without_faulty_notes(columns: [Column], complaints: [Complaint]) -> List<Column> {
  claim result.size == columns.size
  claim every at in 0..columns.size {
    result[at].chord == columns[at].chord and has_notes_of(columns[at].voicing, result[at].voicing)
  }

  claim if complaints.is_empty() { result == columns }
  claim every at in 0..columns.size {
    every upper: Upper {
      result[at].voicing.note(upper.voice)
        == if is_named(complaints, Place { at, voice: upper.voice }) {
          none
        } else {
          columns[at].voicing.note(upper.voice)
        }
    }
  }

  var trusted = List<Column>()
  for at, column in columns {
    trusted.push(Column {
      chord: column.chord,
      voicing: faultless_part(column.voicing, at, complaints),
    })
  }

  trusted
}

fn faultless_part(voicing: Voicing, at: Size, complaints: [Complaint]) -> Voicing {
  claim has_notes_of(voicing, result)
  claim if complaints.is_empty() { result == voicing }
  claim every upper: Upper {
    result.note(upper.voice)
      == if is_named(complaints, Place { at, voice: upper.voice }) {
        none
      } else {
        voicing.note(upper.voice)
      }
  }

  var kept = voicing
  for upper in Upper.all {
    place = Place { at, voice: upper.voice }
    if complaints.any(complaint => complaint.involves(place)) { kept.set(upper, none) }
  }

  kept
}

// Erases each note of a blocked passage in turn, and returns those that had to be put back to keep
// it blocked.
fn needed_to_block(take columns: List<Column>, level: Level) -> List<Place> {
  proved require not can_be_finished(columns, level)

  claim not can_be_finished(keeping(old columns, result), level)
  claim every place in result {
    is_written(old columns, place)
      and can_be_finished(erasing(keeping(old columns, result), place), level)
  }

  var needed = List<Place>()
  for at in 0..columns.size {
    invariant is_sifted(columns, old columns, needed, 3 * at)
    invariant is_blocked_by(columns, needed, level)

    for position, upper in Upper.all {
      invariant is_sifted(columns, old columns, needed, 3 * at + position)
      invariant is_blocked_by(columns, needed, level)

      prove Int(upper) == position
      spec before = columns
      spec place = Place { at, voice: upper.voice }
      sung = columns[at].voicing.note(upper.voice) else continue
      columns[at].voicing.set(upper, none)
      prove columns == erasing(before, place)
      if blocked_at(columns, level) is none {
        columns[at].voicing.set(upper, sung)
        prove columns == before
        needed.push(Place { at, voice: upper.voice })
      } else {
        prove every other in needed { can_be_finished(erasing(columns, other), level) } by {
          erasing_keeps_a_way(erasing(before, other), erasing(columns, other), level)
        }
      }
    }
  }

  prove columns == keeping(old columns, needed)
  needed
}

// Returns the first chord that no legal way of filling the gaps can reach. The rules only link
// neighboring chords, so it's enough to carry forward the voicings that can be reached.
pub fn blocked_at(columns: [Column], level: Level) -> Size? {
  claim every answer: List<Column> {
    if finishes(answer, columns, level) { result is none }
  }

  claim if result is none { can_be_finished(columns, level) }
  claim if result is some(last) {
    last < columns.size
      and can_be_finished(columns[..last], level)
      and not can_be_finished(columns[..=last], level)
  }

  var reached = List<Voicing>()
  for at, column in columns {
    invariant at == 0 or not reached.is_empty()
    invariant every answer: List<Column> {
      if at > 0 and finishes(answer, columns[..at], level) { reached.has(answer[at - 1].voicing) }
    }

    // Above, no solution's voicing is missed. Here, each one that's reached has a legal way to it.
    invariant every voicing in reached { can_end_with(columns[..at], voicing, level) }

    next = if at == 0 {
      fillings(column, level)
    } else {
      next_voicings(reached, columns[at - 1].progression_to(column), column, level)
    }

    prove every to in next { can_end_with(columns[..at + 1], to, level) } by {
      reach(columns, at, reached, to, level)
    }

    prove every answer: List<Column> {
      if finishes(answer, columns[..at + 1], level) { next.has(answer[at].voicing) }
    } by {
      prove finishes(answer[..at], columns[..at], level)
    }

    prove every answer: List<Column> {
      if finishes(answer, columns, level) { finishes(answer[..at + 1], columns[..at + 1], level) }
    }

    if next.is_empty() { return at }
    reached = next
  }

  none
}

fn next_voicings(
  reached: [Voicing],
  chords: Progression,
  column: Column,
  level: Level,
) -> List<Voicing> {
  claim every to: Voicing {
    result.has(to)
      == (fills(to, column, level)
        and any from in reached { is_good_move(chords, from, to, level) })
  }

  fillings(column, level)
    .filter(to => reached.any(from => rules.allows_move(chords, from, to, level)))
}

// Returns every legal way to complete one chord, taken by itself.
fn fillings(column: Column, level: Level) -> List<Voicing> {
  claim every voicing: Voicing { result.has(voicing) == fills(voicing, column, level) }

  voicings = combinations(
    column.voicing.bass,
    choices(column, :tenor),
    choices(column, :alto),
    choices(column, :soprano),
  )

  voicings.filter(voicing => rules.allows_chord(column.chord, voicing, level))
}

fn combinations(bass: Note, tenors: [Note], altos: [Note], sopranos: [Note]) -> List<Voicing> {
  claim every voicing: Voicing {
    result.has(voicing)
      == (voicing.bass == bass
        and (voicing.tenor is some(tenor) and tenors.has(tenor))
        and (voicing.alto is some(alto) and altos.has(alto))
        and (voicing.soprano is some(soprano) and sopranos.has(soprano)))
  }

  tenors.flat_map(tenor => altos.flat_map(alto => {
    sopranos.map(soprano => Voicing { bass, tenor, alto, soprano })
  }))
}

// Returns the voice's note if it's written, or else every tone of the chord that's in its range.
fn choices(column: Column, upper: Upper) -> List<Note> {
  claim every choice: Note {
    result.has(choice)
      == if column.voicing.note(upper.voice) is some(sung) {
        choice == sung
      } else {
        column.chord.tones.has(choice.spelling) and upper.can_sing(choice)
      }
  }

  if column.voicing.note(upper.voice) is some(sung) { return [sung] }
  notes = column.chord.tones.flat_map(spelling => octaves.map(octave => Note { spelling, octave }))
  prove every choice: Note { octaves.has(choice.octave) }
  prove every choice: Note { notes.has(choice) == column.chord.tones.has(choice.spelling) }
  notes.filter(sung => upper.can_sing(sung))
}

// The exercise as it would be if every upper note that has a complaint were erased.
spec fn unblamed(columns: [Column], level: Level) -> [Column] {
  only_where(columns, place => not is_blamed(columns, place, level))
}

spec fn is_blamed(columns: [Column], place: Place, level: Level) -> Bool {
  any complaint: Complaint {
    rules.is_true(complaint, columns, level) and complaint.involves(place)
  }
}

spec fn keeping(columns: [Column], places: [Place]) -> [Column] {
  only_where(columns, place => places.has(place))
}

spec fn erasing(columns: [Column], erased: Place) -> [Column] {
  only_where(columns, place => place != erased)
}

// The chords and the bass always stay.
spec fn only_where(columns: [Column], stays: fn(Place) -> Bool) -> [Column] {
  range_list(0, columns.size).map(index => {
    Column { chord, voicing } = columns[index]
    at = Size(index)
    Column {
      chord,
      voicing: Voicing {
        bass: voicing.bass,
        tenor: if stays(Place { at, voice: :tenor }) { voicing.tenor } else { none },
        alto: if stays(Place { at, voice: :alto }) { voicing.alto } else { none },
        soprano: if stays(Place { at, voice: :soprano }) { voicing.soprano } else { none },
      },
    }
  })
}

// Whether there's an upper note at this place.
spec fn is_written(columns: [Column], place: Place) -> Bool {
  place.voice is not :bass
    and columns.get(place.at) is some(column)
    and column.voicing.note(place.voice) is not none
}

spec fn is_named(complaints: [Complaint], place: Place) -> Bool {
  any complaint in complaints { complaint.involves(place) }
}

spec fn fills(voicing: Voicing, column: Column, level: Level) -> Bool {
  has_notes_of(voicing, column.voicing) and is_good_chord(column.chord, voicing, level)
}
