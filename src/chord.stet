// Chord names, and the notes that they stand for.
import ./note { Accidental, Letter, Spelling }
import ./rulebook

// `tones` starts at the root and goes up in thirds.
pub data Chord { name: Text, tones: List<Spelling> }

// The two chords that a move joins.
pub data Progression { from: read Chord, to: read Chord }

// How many semitones above the root each tone is.
table Quality      | suffix: Str | semitones: [Int] {
  major            | ""          | [0, 4, 7]
  minor            | "m"         | [0, 3, 7]
  diminished       | "dim"       | [0, 3, 6]
  dominant_seventh | "7"         | [0, 4, 7, 10]
}

// Reads a name such as "F#m" or "Bb7". It's none if a tone would need a triple sharp or flat.
pub fn Chord.parse(name: Str) -> Chord? {
  // The rulebook takes a chord's tones on trust, so here they're proved to be those of its name.
  claim if result is some(chord) { chord.name == name and rulebook.is_spelled_as_named(chord) }

  // Every name ends with the major chord's empty suffix, so that one is tried last.
  quality = try Quality.all.last_where(quality => name.ends_with(quality.suffix))
  root = try Spelling.parse(name.trim_suffix(quality.suffix))
  var tones = List<Spelling>()
  for thirds, semitones in quality.semitones { tones.push(try above(root, 2 * thirds, semitones)) }
  Chord { name, tones }
}

// The steps choose the letter, and the accidental makes up the pitch.
fn above(root: Spelling, steps: Int, semitones: Int) -> Spelling? {
  position = Int(root.letter) + steps
  letter = Letter.all[position % 7]
  needed = root.semitones() + semitones - letter.semitones - position / 7 * 12
  accidental = try Accidental.all.first_where(accidental => accidental.semitones == needed)
  Spelling { letter, accidental }
}

// The chord of the same quality that's a whole tone higher, if its tones can be written.
pub fn Chord.transposed_up(self) -> Chord? {
  root = @tones[0]
  Chord.parse("{try root.transposed_up()}{@name.trim_prefix("{root}")}")
}

// Only a 7 chord has one.
pub fn Chord.seventh(self) -> Spelling? { @tones.get(3) }

// Returns the tones as in "E G# B".
pub fn Chord.spelled_out(self) -> Text { @tones.map(tone => "{tone}").join(" ") }
