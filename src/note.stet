// Notes as they're written, and the intervals between them.
import ./rulebook

// `semitones` counts up from C.
pub table Letter | symbol: Str | semitones: Int {
  c              | "C"         | 0
  d              | "D"         | 2
  e              | "E"         | 4
  f              | "F"         | 5
  g              | "G"         | 7
  a              | "A"         | 9
  b              | "B"         | 11
}

pub table Accidental | symbol: Str | semitones: Int {
  double_flat        | "bb"        | -2
  flat               | "b"         | -1
  natural            | ""          | 0
  sharp              | "#"         | 1
  double_sharp       | "##"        | 2
}

// A note's name without its octave. G# and Ab are different spellings.
pub data Spelling { letter: Letter, accidental: Accidental = :natural }

// Middle C is C4. The number goes with the letter, so B#3 sounds as C4, and Cb4 as B3.
pub type Octave = Int where 0 <= it <= 9

pub data Note { spelling: Spelling, octave: Octave }

pub Spelling is Shown {
  fn text(self) -> Text { "{@letter.symbol}{@accidental.symbol}" }
}

pub Note is Shown {
  fn text(self) -> Text { "{@spelling}{@octave}" }
}

// Reads a name such as "F#".
pub fn Spelling.parse(text: Str) -> Spelling? {
  letter = try Letter.all.first_where(letter => text.starts_with(letter.symbol))
  signs = text.trim_prefix(letter.symbol)
  accidental = try Accidental.all.first_where(accidental => accidental.symbol == signs)
  Spelling { letter, accidental }
}

// Adds a character to the end of the name, if that still makes a name.
pub fn Spelling.with_sign(self, sign: Char) -> Spelling? {
  claim if result is some(signed) { is_signed(signed, self, sign) }

  Spelling.parse("{self}{sign}")
}

// Whether the name of `after` is that of `before` with `sign` at its end.
pub spec fn is_signed(after: Spelling, before: Spelling, sign: Char) -> Bool {
  after.letter == before.letter
    and sign is '#' | 'b'
    and after.accidental.symbol.bytes == before.accidental.symbol.bytes + [u8(sign)]
}

// Reads a note such as "F#4".
pub fn Note.parse(text: Str) -> Note? {
  digit = text.last_bytes(1)
  octave = try Octave.of(try digit.to_int())
  Note { spelling: try Spelling.parse(text.trim_suffix(digit)), octave }
}

// Reads a run of whole notes such as "c4 F#4bb3", whose letters may be in either case. Returns none
// if there's anything else but spaces, tabs and line ends around them.
pub fn parse_run(text: Str) -> List<Note>? {
  var notes = List<Note>(), name = ""
  for char in text.chars {
    if name.is_empty() and char is ' ' | '\t' | '\r' | '\n' { continue }
    name.push_char(if name.is_empty() { char.upper_ascii() } else { char })
    if char.is_digit() {
      notes.push(try Note.parse(name))
      name.clear()
    }
  }

  if name.is_empty() { notes } else { none }
}

pub fn Spelling.semitones(self) -> Int { @letter.semitones + @accidental.semitones }

pub fn Spelling.sounds_like(self, other: Spelling) -> Bool {
  (@semitones() - other.semitones()) % 12 == 0
}

// Whether this is one letter and one semitone below the keynote.
pub fn Spelling.leads_to(self, keynote: Spelling) -> Bool {
  (Int(@letter) + 1) % 7 == Int(keynote.letter)
    and (keynote.semitones() - @semitones()).floor_mod(12) == 1
}

// How high the note sounds, in semitones above C0.
pub fn Note.pitch(self) -> Int { 12 * @octave + @spelling.semitones() }

// The rulebook calls `pitch` as the checker does, so a slip in it would be in both.
pub proof fn pitch_follows_the_circle_of_fifths(sung: Note) {
  claim sung.pitch() == rulebook.pitch_by_fifths(sung)
}

// How high the note is written, in lines and spaces above C0.
pub fn Note.step(self) -> Int { 7 * @octave + Int(@spelling.letter) }

// Whether this is one letter and `semitones` above the other.
pub fn Note.is_step_above(self, other: Note, semitones: Int) -> Bool {
  @step() == other.step() + 1 and @pitch() == other.pitch() + semitones
}

pub table Direction | sign: Int {
  up                | 1
  down              | -1
}

// Goes a whole tone, which is one letter and two semitones. It's none if that would need a third
// sharp or flat, or an octave that has no digit.
pub fn Note.transposed(self, direction: Direction) -> Note? {
  claim every other: Note {
    (result == other) == rulebook.is_transposed(self, other, direction)
  }

  step = @step() + direction.sign
  octave = try Octave.of(step.floor_div(7))
  letter = Letter.all[step.floor_mod(7)]
  needed = @pitch() + 2 * direction.sign - 12 * octave - letter.semitones
  accidental = try Accidental.all.first_where(accidental => accidental.semitones == needed)
  Note { spelling: Spelling { letter, accidental }, octave }
}

// The name of the note that's a whole tone higher, which is the same in any octave.
pub fn Spelling.transposed_up(self) -> Spelling? {
  Note { spelling: self, octave: 4 }.transposed(:up)?.spelling
}

pub type Perfect = fifth | octave

// Returns the perfect fifth or octave that two notes make, in either order and with any octaves
// added. A unison counts as an octave. Both the letters and the pitches have to agree, so C to Abb
// isn't a fifth, although it sounds like one.
pub fn perfect_interval(one: Note, other: Note) -> Perfect? {
  claim every interval: Perfect {
    (result == interval) == rulebook.are_apart(one, other, interval)
  }

  (low, high) = if one.step() <= other.step() { (one, other) } else { (other, one) }
  steps = high.step() - low.step()
  semitones = high.pitch() - low.pitch() - steps / 7 * 12
  match (steps % 7, semitones) {
    (0, 0) => :octave
    (4, 7) => :fifth
    else => none
  }
}
