// Finds the rules that an answer breaks. A note that isn't written yet breaks none.
import ./chord { Chord }
import ./note { Perfect, Spelling, perfect_interval }
import ./voice { Column, Pair, Upper, Voice, Voicing }

// In semitones. This is a perfect fourth.
pub const max_leap = 5

pub type Fault =
  | wrong_note(Upper)
  | missing(Spelling)
  | out_of_range(Upper)
  | crossed(Pair)
  | parallel(Pair, Perfect)
  | leap(Upper)

// `at` is the chord's index. A parallel or a leap is in the move from the chord before to that one.
pub data Complaint { at: Size, fault: Fault }

pub fn passes(columns: [Column]) -> Bool {
  columns.all(column => column.voicing.is_full()) and complaints(columns).is_empty()
}

// Returns them in the order of their chords.
pub fn complaints(columns: [Column]) -> List<Complaint> {
  var found = List<Complaint>()
  for at, column in columns {
    var faults = chord_faults(column.chord, column.voicing)
    if at > 0 {
      faults += move_faults(columns[at - 1].voicing, column.voicing)
    }

    found += faults.map(fault => Complaint { at, fault })
  }

  found
}

pub fn chord_faults(chord: Chord, voicing: Voicing) -> List<Fault> {
  var faults = List<Fault>()
  for upper in Upper.all {
    if is_wrong_note(chord, voicing, upper) { faults.push(:wrong_note(upper)) }
    if is_out_of_range(voicing, upper) { faults.push(:out_of_range(upper)) }
  }

  for tone in chord.tones {
    if is_missing(chord, voicing, tone) { faults.push(:missing(tone)) }
  }

  for pair in Pair.all {
    if is_crossed(voicing, pair) { faults.push(:crossed(pair)) }
  }

  faults
}

pub fn move_faults(from: Voicing, to: Voicing) -> List<Fault> {
  var faults = List<Fault>()
  for pair in Pair.all {
    if parallel(from, to, pair) is some(interval) { faults.push(:parallel(pair, interval)) }
  }

  for upper in Upper.all {
    if leaps_too_far(from, to, upper) { faults.push(:leap(upper)) }
  }

  faults
}

fn is_wrong_note(chord: Chord, voicing: Voicing, upper: Upper) -> Bool {
  voicing.note(upper.voice) is some(sung) and not chord.tones.has(sung.spelling)
}

// While a chord has a wrong note, that's the one to mend, so the other voices aren't blamed for
// the tone that it displaced.
fn is_missing(chord: Chord, voicing: Voicing, tone: Spelling) -> Bool {
  voicing.is_full()
    and not Upper.all.any(upper => is_wrong_note(chord, voicing, upper))
    and not Voice.all.any(voice => voicing.note(voice)?.spelling == tone)
}

fn is_out_of_range(voicing: Voicing, upper: Upper) -> Bool {
  sung = voicing.note(upper.voice) else return false
  not (upper.lowest.pitch() <= sung.pitch() <= upper.highest.pitch())
}

fn is_crossed(voicing: Voicing, pair: Pair) -> Bool {
  (some(low), some(high)) = (voicing.note(pair.low), voicing.note(pair.high)) else return false
  high.pitch() < low.pitch()
}

// Repeated notes and contrary motion aren't parallel.
fn parallel(from: Voicing, to: Voicing, pair: Pair) -> Perfect? {
  low_move = try motion(from, to, pair.low)
  high_move = try motion(from, to, pair.high)
  if low_move == 0 or low_move.sign() != high_move.sign() { return none }

  first = perfect_interval(try from.note(pair.low), try from.note(pair.high))
  second = perfect_interval(try to.note(pair.low), try to.note(pair.high))
  if first == second { first } else { none }
}

fn leaps_too_far(from: Voicing, to: Voicing, upper: Upper) -> Bool {
  motion(from, to, upper.voice) is some(semitones) and semitones.abs() > max_leap
}

// Returns how many semitones a voice rises, which is negative if it falls.
pub fn motion(from: Voicing, to: Voicing, voice: Voice) -> Int? {
  (try to.note(voice)).pitch() - (try from.note(voice)).pitch()
}
