// The four voices, and what they sing in one chord.
import ./chord { Chord, Progression }
import ./note { Letter, Note, Octave, Spelling }

// These go from the bottom up.
pub table Voice | title: Str {
  bass          | "Bass"
  tenor         | "Tenor"
  alto          | "Alto"
  soprano       | "Soprano"
}

// The voices that the student writes.
pub table Upper | voice: Voice | lowest: Note   | highest: Note {
  tenor         | :tenor       | natural(:c, 3) | natural(:g, 4)
  alto          | :alto        | natural(:g, 3) | natural(:d, 5)
  soprano       | :soprano     | natural(:c, 4) | natural(:g, 5)
}

fn natural(letter: Letter, octave: Octave) -> Note {
  Note { spelling: Spelling { letter }, octave }
}

pub fn Upper.can_sing(self, sung: Note) -> Bool {
  @lowest.pitch() <= sung.pitch() <= @highest.pitch()
}

// Each two voices, whether or not they're neighbors.
pub table Pair  | low: Voice | high: Voice {
  bass_tenor    | :bass      | :tenor
  bass_alto     | :bass      | :alto
  bass_soprano  | :bass      | :soprano
  tenor_alto    | :tenor     | :alto
  tenor_soprano | :tenor     | :soprano
  alto_soprano  | :alto      | :soprano
}

// Each way for a voice to go past the note that its neighbor has just left.
pub table Overlap    | mover: Voice | neighbor: Voice {
  bass_above_tenor   | :bass        | :tenor
  tenor_below_bass   | :tenor       | :bass
  tenor_above_alto   | :tenor       | :alto
  alto_below_tenor   | :alto        | :tenor
  alto_above_soprano | :alto        | :soprano
  soprano_below_alto | :soprano     | :alto
}

pub fn Overlap.is_upward(self) -> Bool { Int(@mover) < Int(@neighbor) }

// An upper note is none until it's written.
pub data Voicing { bass: Note, tenor: Note? = none, alto: Note? = none, soprano: Note? = none }

// One chord of an exercise, with the notes that it has so far.
pub data Column { chord: Chord, voicing: Voicing }

// Returns the chords of the move from this column to the next.
pub fn Column.progression_to(self, next: Column) -> Progression {
  Progression { from: @chord, to: next.chord }
}

// One voice in the chord whose index is `at`.
pub data Place { at: Size, voice: Voice }

// The rulebook looks notes up as the checker does, so a mix-up of voices would be in both.
pub proof fn each_voice_has_its_own_note(voicing: Voicing) {
  claim voicing.note(:bass) == voicing.bass
  claim voicing.note(Upper.tenor.voice) == voicing.tenor
  claim voicing.note(Upper.alto.voice) == voicing.alto
  claim voicing.note(Upper.soprano.voice) == voicing.soprano
}

pub fn Voicing.note(self, voice: Voice) -> Note? {
  match voice {
    :bass => @bass
    :tenor => @tenor
    :alto => @alto
    :soprano => @soprano
  }
}

pub fn Voicing.set(edit self, upper: Upper, note: Note?) {
  match upper {
    :tenor => @tenor = note
    :alto => @alto = note
    :soprano => @soprano = note
  }
}

pub fn Voicing.is_full(self) -> Bool {
  @tenor is not none and @alto is not none and @soprano is not none
}
