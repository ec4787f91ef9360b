// The note that these keys spell, as a paste would read it. It begins at the last of the letters a
// and c to g, or else at the first b, and spaces don't count.
fn spelled_by(keys: [Char]) -> Note? {
  start = try (keys.find_last_where(key => key is 'a' | 'c'..='g' | 'A' | 'C'..='G')
    else keys.find_where(key => key is 'b' | 'B'))
  name = keys[start..].filter(key => key != ' ').map(key => "{key}").join("")
  (try note.parse_run(name)).first()
}

// Types the keys, none of which is a digit, and then the octave.
fn expect_written_as_spelled(keys: [Char], octave: Char) {
  var state = App.new(), expected = App.new()
  for key in keys + [octave] { state.type_char(key) }
  if spelled_by(keys + [octave]) is some(sung) { expected.paste([sung]) }
  expect state == App { ..expected, notice: state.notice }
}

test "any few keys and a digit write the note that they spell, or else nothing" {
  var runs: List<List<Char>> = [[each("bBcE#x ".char_list())]]
  for _ in 0..4 {
    runs = runs.flat_map(keys => "bBcE#x ".char_list().map(key => keys + [key]))
    for keys in runs { expect_written_as_spelled(keys, '4') }
  }
}

test "no key is ever left out of a note, whatever it is and wherever it comes" (
  spelling: Spelling,
  stray: Char,
  octave: Octave,
) {
  for key in [stray, '♯', '♭', '♮', '𝄪', '４', '\u{a0}']
      + List.filled_by(95, i => Char(u8(32 + i))) {
    if key.is_digit() { continue }
    name = "{spelling}".char_list()
    for at in 1..=name.size {
      expect_written_as_spelled(name[..at] + [key] + name[at..], Char(u8(48 + octave)))
    }
  }
}
