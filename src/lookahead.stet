// Works out whether the notes written so far can still become a solution.
import ./note { Note, Octave }
import ./rulebook { can_be_finished, finishes, has_notes_of, is_good_chord, is_good_move }
import ./rules { Complaint }
import ./voice { Column, Place, Upper, Voice, Voicing }

const octaves: List<Octave> = [0, 1, 2, 3, 4, 5, 6, 7, 8, 9]

// The chords from `first` to `last` can't be finished while all of the notes in `causes` stay.
pub data DeadEnd { first: Size, last: Size, causes: List<Place> }

// Notes that have drawn a complaint are going to change, so they count as unwritten. That way a
// mistake isn't reported twice, and doesn't hide a dead end elsewhere.
pub fn dead_end(columns: [Column]) -> DeadEnd? {
  // There's never a warning while there's a way to finish.
  claim every answer: List<Column> {
    if finishes(answer, columns) { result is none }
  }

  // If there's no complaint and no warning, there's a way to finish.
  claim if rules.complaints(columns).is_empty() and result is none { can_be_finished(columns) }

  // Complaints or not, there's a warning just when the notes that have none can't be finished.
  claim (result is none) == can_be_finished(unblamed(columns))

  // Its chords are blocked. No passage that ends earlier is, and nor is a shorter one that ends
  // here.
  claim if result is some(DeadEnd { first, last, .. }) {
    first <= last < columns.size
      and not can_be_finished(unblamed(columns)[first..=last])
      and can_be_finished(unblamed(columns)[..last])
      and can_be_finished(unblamed(columns)[first + 1..last + 1])
  }

  trusted = without_faulty_notes(columns, rules.complaints(columns))
  prove trusted == unblamed(columns)
  last = try blocked_at(trusted)
  var first = last
  prove finishes([], trusted[last + 1..last + 1])
  while blocked_at(trusted[first..=last]) is none {
    invariant first <= last and can_be_finished(trusted[first + 1..last + 1])

    first -= 1
  }

  causes = needed_to_block(trusted[first..=last])
  DeadEnd { first, last, causes: causes.map(place => Place { ..place, at: first + place.at }) }
}

fn without_faulty_notes(columns: [Column], complaints: [Complaint]) -> List<Column> {
  claim result.size == columns.size
  claim every at in 0..columns.size {
    result[at].chord == columns[at].chord and has_notes_of(columns[at].voicing, result[at].voicing)
  }

  claim if complaints.is_empty() { result == columns }
  claim every at in 0..columns.size {
    every upper: Upper {
      result[at].voicing.note(upper.voice)
        == if is_named(complaints, Place { at, voice: upper.voice }) {
          none
        } else {
          columns[at].voicing.note(upper.voice)
        }
    }
  }

  var trusted = List<Column>()
  for at, column in columns {
    trusted.push(Column {
      chord: column.chord,
      voicing: faultless_part(column.voicing, at, complaints),
    })
  }

  trusted
}

fn faultless_part(voicing: Voicing, at: Size, complaints: [Complaint]) -> Voicing {
  claim has_notes_of(voicing, result)
  claim if complaints.is_empty() { result == voicing }
  claim every upper: Upper {
    result.note(upper.voice)
      == if is_named(complaints, Place { at, voice: upper.voice }) {
        none
      } else {
        voicing.note(upper.voice)
      }
  }

  var kept = voicing
  for upper in Upper.all {
    place = Place { at, voice: upper.voice }
    if complaints.any(complaint => complaint.involves(place)) { kept.set(upper, none) }
  }

  kept
}

// Erases each note of a blocked passage in turn, and returns those that had to be put back to keep
// it blocked.
fn needed_to_block(take columns: List<Column>) -> List<Place> {
  var needed = List<Place>()
  for at in 0..columns.size {
    for upper in Upper.all {
      sung = columns[at].voicing.note(upper.voice) else continue
      columns[at].voicing.set(upper, none)
      if blocked_at(columns) is none {
        columns[at].voicing.set(upper, sung)
        needed.push(Place { at, voice: upper.voice })
      }
    }
  }

  needed
}

// Returns the first chord that no legal way of filling the gaps can reach. The rules only link
// neighboring chords, so it's enough to carry forward the voicings that can be reached.
fn blocked_at(columns: [Column]) -> Size? {
  claim every answer: List<Column> {
    if finishes(answer, columns) { result is none }
  }

  claim if result is none { can_be_finished(columns) }
  claim if result is some(last) {
    last < columns.size
      and can_be_finished(columns[..last])
      and not can_be_finished(columns[..=last])
  }

  var reached = List<Voicing>()
  for at, column in columns {
    invariant at == 0 or not reached.is_empty()
    invariant every answer: List<Column> {
      if at > 0 and finishes(answer, columns[..at]) { reached.has(answer[at - 1].voicing) }
    }

    // Above, no solution's voicing is missed. Here, each one that's reached has a legal way to it.
    invariant every voicing in reached { can_end_with(columns[..at], voicing) }

    next = if at == 0 { fillings(column) } else { next_voicings(reached, column) }
    prove every to in next { can_end_with(columns[..at + 1], to) } by {
      reach(columns, at, reached, to)
    }

    prove every answer: List<Column> {
      if finishes(answer, columns[..at + 1]) { next.has(answer[at].voicing) }
    } by {
      prove finishes(answer[..at], columns[..at])
    }

    prove every answer: List<Column> {
      if finishes(answer, columns) { finishes(answer[..at + 1], columns[..at + 1]) }
    }

    prove finishes([], columns[..0])
    if next.is_empty() { return at }
    reached = next
  }

  none
}

fn next_voicings(reached: [Voicing], column: Column) -> List<Voicing> {
  claim every to: Voicing {
    result.has(to) == (fills(to, column) and any from in reached { is_good_move(from, to) })
  }

  fillings(column).filter(to => reached.any(from => rules.move_faults(from, to).is_empty()))
}

// Returns every legal way to complete one chord, taken by itself.
fn fillings(column: Column) -> List<Voicing> {
  claim every voicing: Voicing { result.has(voicing) == fills(voicing, column) }

  voicings = combinations(
    column.voicing.bass,
    choices(column, :tenor),
    choices(column, :alto),
    choices(column, :soprano),
  )

  voicings.filter(voicing => rules.chord_faults(column.chord, voicing).is_empty())
}

fn combinations(bass: Note, tenors: [Note], altos: [Note], sopranos: [Note]) -> List<Voicing> {
  claim every voicing: Voicing {
    result.has(voicing)
      == (voicing.bass == bass
        and (voicing.tenor is some(tenor) and tenors.has(tenor))
        and (voicing.alto is some(alto) and altos.has(alto))
        and (voicing.soprano is some(soprano) and sopranos.has(soprano)))
  }

  tenors.flat_map(tenor => altos.flat_map(alto => {
    sopranos.map(soprano => Voicing { bass, tenor, alto, soprano })
  }))
}

// Returns the voice's note if it's written, or else every tone of the chord that's in its range.
fn choices(column: Column, upper: Upper) -> List<Note> {
  claim every choice: Note {
    result.has(choice)
      == if column.voicing.note(upper.voice) is some(sung) {
        choice == sung
      } else {
        column.chord.tones.has(choice.spelling) and upper.can_sing(choice)
      }
  }

  if column.voicing.note(upper.voice) is some(sung) { return [sung] }
  notes = column.chord.tones.flat_map(spelling => octaves.map(octave => Note { spelling, octave }))
  prove every choice: Note { octaves.has(choice.octave) }
  prove every choice: Note { notes.has(choice) == column.chord.tones.has(choice.spelling) }
  notes.filter(sung => upper.can_sing(sung))
}

// The exercise as it would be if every upper note that has a complaint were erased.
spec fn unblamed(columns: [Column]) -> [Column] {
  claim result.size == columns.size

  range_list(0, columns.size).map(at => Column {
    chord: columns[at].chord,
    voicing: Voicing {
      bass: columns[at].voicing.bass,
      tenor: unblamed_note(columns, at, :tenor),
      alto: unblamed_note(columns, at, :alto),
      soprano: unblamed_note(columns, at, :soprano),
    },
  })
}

spec fn unblamed_note(columns: [Column], at: Int, singer: Voice) -> Note? {
  column = columns.get(at) else return none
  index = Size.of(at) else return none
  if is_blamed(columns, Place { at: index, voice: singer }) {
    none
  } else {
    column.voicing.note(singer)
  }
}

spec fn is_blamed(columns: [Column], place: Place) -> Bool {
  any complaint: Complaint {
    rules.is_true(complaint, columns) and complaint.involves(place)
  }
}

spec fn is_named(complaints: [Complaint], place: Place) -> Bool {
  any complaint in complaints { complaint.involves(place) }
}

spec fn fills(voicing: Voicing, column: Column) -> Bool {
  has_notes_of(voicing, column.voicing) and is_good_chord(column.chord, voicing)
}

spec fn can_end_with(columns: [Column], last: Voicing) -> Bool {
  any answer: List<Column> { ends_with(answer, columns, last) }
}

spec fn ends_with(answer: [Column], columns: [Column], last: Voicing) -> Bool {
  finishes(answer, columns) and answer.size > 0 and answer[answer.size - 1].voicing == last
}

// A legal move from a voicing that was reached makes a solution one chord longer.
proof fn reach(columns: [Column], at: Size, reached: [Voicing], to: Voicing) {
  require at < columns.size <= 1 << 48, fills(to, columns[at])
  require every from in reached { can_end_with(columns[..at], from) }
  require at == 0 or any from in reached { is_good_move(from, to) }

  claim can_end_with(columns[..at + 1], to)

  if at == 0 {
    extend(columns, at, [], to)
  } else if reached.first_where(from => is_good_move(from, to)) is some(from) {
    // Whichever answer ends with `from`, adding `to` to it gives the longer one.
    prove every answer: List<Column> {
      if ends_with(answer, columns[..at], from) { can_end_with(columns[..at + 1], to) }
    } by {
      extend(columns, at, answer, to)
    }
  }
}

proof fn extend(columns: [Column], at: Size, answer: [Column], to: Voicing) {
  require at < columns.size <= 1 << 48, fills(to, columns[at]), finishes(answer, columns[..at])
  require at == 0 or is_good_move(answer[at - 1].voicing, to)

  claim can_end_with(columns[..at + 1], to)

  prove ends_with(
    answer + [Column { chord: columns[at].chord, voicing: to }],
    columns[..at + 1],
    to,
  )
}
