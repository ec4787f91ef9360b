// Works out whether the notes written so far can still become a solution.
import ./note { Note, Octave }
import ./rules { Complaint }
import ./voice { Column, Place, Upper, Voicing }

const octaves: List<Octave> = [0, 1, 2, 3, 4, 5, 6, 7, 8, 9]

// The chords from `first` to `last` can't be finished while all of the notes in `causes` stay.
pub data DeadEnd { first: Size, last: Size, causes: List<Place> }

// Notes that have drawn a complaint are going to change, so they count as unwritten. That way a
// mistake isn't reported twice, and doesn't hide a dead end elsewhere.
pub fn dead_end(columns: [Column]) -> DeadEnd? {
  trusted = without_faulty_notes(columns)
  last = try blocked_at(trusted)
  var first = last
  while blocked_at(trusted[first..=last]) is none { first -= 1 }
  causes = needed_to_block(trusted[first..=last])
  DeadEnd { first, last, causes: causes.map(place => Place { ..place, at: first + place.at }) }
}

fn without_faulty_notes(take columns: List<Column>) -> List<Column> {
  for complaint in rules.complaints(columns) { erase_notes(edit columns, complaint) }
  columns
}

fn erase_notes(edit columns: List<Column>, complaint: Complaint) {
  for at in 0..columns.size {
    for upper in Upper.all {
      if complaint.involves(Place { at, voice: upper.voice }) {
        columns[at].voicing.set(upper, none)
      }
    }
  }
}

// Erases each note of a blocked passage in turn, and returns those that had to be put back to keep
// it blocked.
fn needed_to_block(take columns: List<Column>) -> List<Place> {
  var needed = List<Place>()
  for at in 0..columns.size {
    for upper in Upper.all {
      sung = columns[at].voicing.note(upper.voice) else continue
      columns[at].voicing.set(upper, none)
      if blocked_at(columns) is none {
        columns[at].voicing.set(upper, sung)
        needed.push(Place { at, voice: upper.voice })
      }
    }
  }

  needed
}

// Returns the first chord that no legal way of filling the gaps can reach. The rules only link
// neighboring chords, so it's enough to carry forward the voicings that can be reached.
fn blocked_at(columns: [Column]) -> Size? {
  var reached = List<Voicing>()
  for at, column in columns {
    reached = if at == 0 { fillings(column) } else { next_voicings(reached, column) }
    if reached.is_empty() { return at }
  }

  none
}

fn next_voicings(reached: [Voicing], column: Column) -> List<Voicing> {
  fillings(column).filter(to => reached.any(from => rules.move_faults(from, to).is_empty()))
}

// Returns every legal way to complete one chord, taken by itself.
fn fillings(column: Column) -> List<Voicing> {
  altos = choices(column, :alto)
  sopranos = choices(column, :soprano)
  voicings = choices(column, :tenor).flat_map(tenor => altos.flat_map(alto => {
    sopranos.map(soprano => Voicing { bass: column.voicing.bass, tenor, alto, soprano })
  }))

  voicings.filter(voicing => rules.chord_faults(column.chord, voicing).is_empty())
}

// Returns the voice's note if it's written, or else every tone of the chord that's in its range.
fn choices(column: Column, upper: Upper) -> List<Note> {
  if column.voicing.note(upper.voice) is some(sung) { return [sung] }
  notes = column.chord.tones.flat_map(spelling => octaves.map(octave => Note { spelling, octave }))
  notes.filter(sung => upper.can_sing(sung))
}
