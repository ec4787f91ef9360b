// The rules, the replies, the complaints and the warning, in the words that the student reads.
// Chords are numbered from 1 here.
import io
import ./chord { Chord }
import ./level { Level }
import ./lookahead { DeadEnd }
import ./note { Note, Octave }
import ./rules { Complaint, Fault, max_leap }
import ./sheet { NoStrictSolution, NotTransposed }
import ./voice { Column, Upper, Voice, Voicing }

// These are in the order of their numbers.
pub table Rule     | is_strict: Bool {
  chord_tones      | false
  complete         | false
  range            | false
  crossing         | false
  parallels        | false
  leaps            | false
  spacing          | true
  doubling         | true
  leading_note     | true
  seventh          | true
  augmented_second | true
  overlaps         | true
}

pub const basic_rules: List<Rule> = Rule.all.filter(rule => not rule.is_strict)
pub const strict_rules: List<Rule> = Rule.all.filter(rule => rule.is_strict)

pub table rule_of(fault: Fault) -> Rule {
  :wrong_note(_)           => :chord_tones
  :missing(_)              => :complete
  :out_of_range(_)         => :range
  :crossed(_)              => :crossing
  :parallel(_, _)          => :parallels
  :leap(_)                 => :leaps
  :wide(_)                 => :spacing
  :doubled_leading_note(_) => :doubling
  :unresolved_leading_note => :leading_note
  :unresolved_seventh(_)   => :seventh
  :augmented_second(_)     => :augmented_second
  :overlap(_)              => :overlaps
}

pub fn Rule.number(self) -> Int { Int(self) + 1 }

pub fn Rule.statement(self) -> Text {
  match self {
    :chord_tones => "Use only the chord's notes, spelled its way."
    :complete => "Use all of its notes. The bass counts."
    :range => "Ranges: Soprano {range(:soprano)}, Alto {range(:alto)}, Tenor {range(:tenor)}."
    :crossing => "Voices may meet, but may not cross."
    :parallels => "No two voices move the same way in perfect fifths or octaves. Unisons and compound intervals count too."
    :leaps => "S, A and T move at most {max_leap} semitones (a fourth)."
    :spacing => "S is at most an octave above A, and A above T."
    :doubling => "Don't double the leading note. The bass counts."
    :leading_note => "A leading note in S steps up a semitone if the next root is tonic."
    :seventh => "A chord's 7th in S, A or T steps down 1 or 2 semitones."
    :augmented_second => "S, A and T never move by an augmented second."
    :overlaps => "No voice goes past its neighbor's last note. The bass counts."
  }
}

fn range(upper: Upper) -> Text { "{upper.lowest}–{upper.highest}" }

// The replies to keys and pastes.

pub const typing_help = "Type a letter, then any # or b, then the octave: c4 (middle C), f#4, bb3."
pub const sign_help = "Not written: a note's sign is #, ##, b or bb, with a small b."
pub const not_notes = "Not pasted: paste only notes, such as c4 f#4 bb3."
pub const not_solved = "Not saved: write every note and clear every complaint first."

pub fn no_room_to_paste(notes: Int, room: Int) -> Text {
  "Not pasted: {notes} notes, but room for {room}."
}

pub table no_strict_solution(refusal: NoStrictSolution) -> Str {
  :in_this_key   => "Not changed: this exercise has no strict solution in this key."
  :in_either_key => "Not changed: this exercise has no solution under the strict rules."
}

pub fn not_transposed(refusal: NotTransposed, level: Level) -> Text {
  solution = if level is :basic { "solution" } else { "strict solution" }
  match refusal {
    :unwritable(sung) => "Not moved: {sung} can't be written in the other key."
    :no_solution => "Not moved: this exercise has no {solution} in the other key."
  }
}

pub fn saved_as(name: Str) -> Text { "Saved as {name}." }

pub fn disk_failed(cause: io.Error) -> Text { "Not saved: {cause}" }

pub fn left_behind(name: Str, cause: io.Error) -> Text {
  "Not saved: {cause}. {name} couldn't be removed, and may be unfinished."
}

// The complaints and the warning.

// The complaint has to be one that was found in these columns.
pub fn complaint_text(complaint: Complaint, columns: [Column]) -> Text {
  Complaint { at, fault } = complaint
  Column { chord, voicing } = columns[at]

  // A fault in a move begins in the chord before.
  first = if fault.is_in_move() { at - 1 } else { at }
  (from, chords) = (columns[first].voicing, span(first, at))
  match fault {
    :wrong_note(upper) => {
      sung = written(voicing, upper.voice)
      named = "{chord.name} ({chord.spelled_out()})"
      if respelled(sung, chord) is some(right) {
        "Misspelled note in {chords}: {singing(voicing, upper.voice)} is {right} in {named}."
      } else {
        "Wrong note in {chords}: {singing(voicing, upper.voice)} isn't in {named}."
      }
    }
    :missing(tone) =>
      "Missing note in {chords}: {chord.name} needs {tone} in Tenor, Alto or Soprano."
    :out_of_range(upper) =>
      "Out of range in {chords}: {singing(voicing, upper.voice)} is outside {range(upper)}."
    :crossed(pair) => "Crossed voices in {chords}: {singing(voicing, pair.high)} is below {singing(voicing, pair.low)}."
    :parallel(pair, interval) => {
      moves = "{moving(from, voicing, pair.low)} and {moving(from, voicing, pair.high)}"
      "Parallel {interval.name}s in {chords}: {moves}."
    }
    :leap(upper) => {
      move = moving(from, voicing, upper.voice)
      "Leap in {chords}: {move} is more than {max_leap} semitones."
    }
    :wide(pair) => {
      (low, high) = (singing(voicing, pair.low), singing(voicing, pair.high))
      "Wide spacing in {chords}: {high} is over an octave above {low}."
    }
    :doubled_leading_note(pair) => {
      (low, high) = (singing(voicing, pair.low), singing(voicing, pair.high))
      "Doubled leading note in {chords}: {low} and {high}."
    }
    :unresolved_leading_note => {
      move = moving(from, voicing, :soprano)

      // The rule only applies when this chord's root is the keynote.
      "Leading note in {chords}: {move} should rise a semitone to {chord.tones[0]}."
    }
    :unresolved_seventh(upper) => {
      step = step_to_fall(written(from, upper.voice), written(voicing, upper.voice))
      "Unresolved seventh in {chords}: {moving(from, voicing, upper.voice)} should fall {step}."
    }
    :augmented_second(upper) =>
      "Augmented second in {chords}: {moving(from, voicing, upper.voice)}."
    :overlap(overlap) => {
      reached = "{singing(voicing, overlap.mover)} in {span(at, at)}"
      left = "{singing(from, overlap.neighbor)} in {span(first, first)}"
      side = if overlap.is_upward() { "above" } else { "below" }
      "Overlap: {reached} is {side} {left}."
    }
  }
}

// The dead end has to be one that was found in these columns.
pub fn dead_end_text(dead_end: DeadEnd, columns: [Column]) -> Text {
  var groups = List<Text>()
  for at in dead_end.first..=dead_end.last {
    causes = dead_end.causes.filter(place => place.at == at)
    notes = causes.map(place => singing(columns[at].voicing, place.voice))
    if not notes.is_empty() { groups.push("{notes.join(", ")} in {span(at, at)}") }
  }

  "Dead end: no legal way to finish {span(dead_end.first, dead_end.last)} with {groups.join(" and ")}."
}

// Returns the chord's own way to write this pitch, if it has one.
fn respelled(sung: Note, chord: Chord) -> Note? {
  spelling = try chord.tones.first_where(tone => tone.sounds_like(sung.spelling))
  Note { spelling, octave: try Octave.of((sung.pitch() - spelling.semitones()) / 12) }
}

// What rule 10 asks of a seventh that went to `next`. One that already falls a step is told the
// step's size, since a complaint mustn't ask for what the voice already does.
fn step_to_fall(seventh: Note, next: Note) -> Text {
  is_step_down = next.step() == seventh.step() - 1 and next.pitch() < seventh.pitch()
  if is_step_down { "a step of 1 or 2 semitones" } else { "a step" }
}

fn span(first: Int, last: Int) -> Text {
  if first == last { "chord {first + 1}" } else { "chords {first + 1}–{last + 1}" }
}

fn singing(voicing: Voicing, voice: Voice) -> Text { "{voice.title} {written(voicing, voice)}" }

fn moving(from: Voicing, to: Voicing, voice: Voice) -> Text {
  "{singing(from, voice)}→{written(to, voice)}"
}

fn written(voicing: Voicing, voice: Voice) -> Note {
  voicing.note(voice) else panic("only a note that's written can be blamed")
}
