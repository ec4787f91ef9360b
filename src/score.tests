import ./exercises { Exercise }
import ./samples { Changes }

// The first exercise is drawn with its chords ten columns apart.
fn drawn(keys: Str, rows: Int = 40) -> Frame {
  var state = App.new(), frame = Frame.new((label_width + 40, rows))
  for char in keys.chars {
    match char {
      'r' => state.switch_level()
      'n' => state.turn_page(1)
      else => state.type_char(char)
    }
  }

  draw(edit frame, state)
  frame
}

// Counts the lines of this color in one column of the graph. One that slopes may take several rows.
fn lines_at(frame: Frame, column: Int, color: Color) -> Int {
  is_inked = frame.runs().map(row => {
    cells = row.flat_map(run => run.text.char_list().map(char => (char, run.style.color)))
    cells.get(label_width + column) is some((char, found)) and char is '⠁'..='⣿' and found == color
  })

  is_inked.chunks_by(inked => inked).count(rows => rows[0])
}

// Returns how many lines of this color leave each of the first three chords.
fn lines_leaving(keys: Str, color: Color) -> List<Int> {
  frame = drawn(keys)
  [1, 11, 21].map(column => lines_at(frame, column, color))
}

test "a wrong note colors the lines on both sides of it" {
  expect lines_leaving("a3f4c5 g3g4c5 ab3f4b4 g3e4c5", :red) == [0, 1, 1]
}

test "parallels that leave a wrong note are drawn over its color" {
  keys = "a3f4c5 g3g4c5 a3f4b4 g3e4c5"
  expect lines_leaving(keys, :red) == [0, 1, 0] and lines_leaving(keys, :magenta) == [0, 0, 2]
}

test "parallels color the two voices' lines, in that move only" {
  expect lines_leaving("a3f4c5 c4g4c5 b3f4b4", :magenta) == [0, 2, 0]
}

test "crossed voices are joined by a line in their chord" {
  frame = drawn("c4a4f4 c4g4g4")
  expect lines_at(frame, -1, :yellow) == 1 and not has_line(frame, :yellow, 0, 10)
}

// The picture and the table get this much of a terminal that's 80 by 24.
const least_columns = 52
const least_rows = 18

fn has_line(frame: Frame, color: Color, first: Int, last: Int) -> Bool {
  for column in first..=last {
    if lines_at(frame, column, color) > 0 { return true }
  }

  false
}

test "voices that cross by a step have a line on the smallest screen" {
  expect has_line(drawn("a3f4c5 g3g4c5 b3g4f4", least_rows), :yellow, 18, 22)
}

test "a wrong note has a line before its neighbors are written" {
  expect has_line(drawn("c4g4c5"), :red, -2, 2)
}

const blue = Color.numbered(12)
const orange = Color.numbered(208)

test "a leap colors that voice's line, in that move only" {
  expect lines_leaving("a3f4c5 c4g4g5 b3f4g5", blue) == [1, 0, 0]
}

test "parallels keep their color when the voices also leap" {
  expect lines_leaving("f3f4a4 c4c5c5", :magenta) == [2, 0, 0]
}

test "a note that's out of range colors the lines on both sides of it" {
  expect lines_leaving("a3c5f5 c4e5g5 g3b4f5", :red) == [1, 1, 0]
}

test "a missing note is a line through the upper voices of its chord" {
  frame = drawn("a3f4a4 c4g4g4")

  // The alto's initial cuts the line in two.
  expect [0, 1, 10].map(column => lines_at(frame, column, :red)) == [2, 0, 0]
}

// The most initials that one row has in these columns.
fn most_initials(frame: Frame, first: Int, last: Int) -> Int {
  counts = frame.text().lines().first_items(frame.rows - table_rows).map(line => {
    chars = line.pad_end(frame.columns).char_list()
    chars[label_width + first..=label_width + last].count(char => char is 'S' | 'A' | 'T' | 'B')
  })

  counts.max() else panic("the picture has no rows")
}

test "every complaint has a line of its color beside its notes" (
  exercise: Exercise,
  is_strict: Bool,
  is_begun: Bool,
  changes: Changes,
) {
  var state = samples.opened(exercise, samples.changed(exercise, is_begun, changes))
  if is_strict { state.switch_level() }
  for size in [(least_columns, least_rows), (72, 23)] {
    var frame = Frame.new(size)
    draw(edit frame, state)
    spacing = (frame.columns - label_width) / state.sheet().columns.size
    for Complaint { at, fault } in state.sheet().complaints {
      (before, here) = ((at - 1) * spacing, at * spacing)
      (first, last) = if fault.is_in_move() { (before + 1, here - 1) } else { (here - 2, here) }

      // A character has one color, so a gap needs three of them to show red, yellow and magenta.
      is_crowded = at > 0 and spacing - most_initials(frame, before, here - 1) < 3
      colors: List<Color> = if wording.rule_of(fault).is_strict {
        // Another complaint's color may cover it, if that reaches these chords.
        state.sheet().complaints
          .filter(other => other.distance(at) <= 1)
          .map(other => rule_color(wording.rule_of(other.fault)))
      } else if is_crowded {
        wording.basic_rules.map(rule_color)
      } else if fault is :leap(_) {
        [blue, :magenta]
      } else {
        [rule_color(wording.rule_of(fault))]
      }

      expect colors.any(color => has_line(frame, color, first, last))
    }
  }
}

// Returns the initials and then the table's notes that have this color, from the top down.
fn marked(keys: Str, color: Color) -> Text {
  runs = drawn(keys).runs().flat_map(row => row.filter(run => run.style.color == color))
  chars = runs.map(run => run.text).join(" ").char_list().filter(char => char is not '⠁'..='⣿')
  chars.map(char => "{char}").join("").words().list().join(" ")
}

test "just the notes that are to blame are marked, in the color of their rule" {
  cases: List<(Text, Color, Text)> = [
    ("c4g4", :red, "A G4!"),
    ("a3f4a4", :red, "S A T A4! F4! A3!"),
    ("a3c5f5 c4e5", :red, "A E5!"),
    ("c4a4f4", :yellow, "A S F4! A4!"),
    ("c4f4a4 c4e4", :magenta, "A A B B F4! E4! F3! E3!"),
    ("a3f4c5 c4g4g5", blue, "S S C5! G5!"),
    ("f3f4", :cyan, "A T F4? F3?"),
    ("a3c4fr5", orange, "S A F5! C4!"),
    ("rc4f4a4 g3c4e4", orange, "A S E4! F4!"),
    // The bass has the leading note too, and then is overlapped.
    ("nra3c4a4 c4e4", orange, "A E4!"),
    ("ra3f4c5 e3", orange, "T E3!"),
  ]
  for (keys, color, notes) in cases {
    for other in [:red, :yellow, :magenta, blue, orange, :cyan, :green] {
      expect marked(keys, other) == if other == color { notes } else { "" }
    }
  }
}

test "a dead end and a complaint are marked side by side" {
  expect marked("f3f4f#4", :cyan) == "A T F4? F3?" and marked("f3f4f#4", :red) == "S F#4!"
}

test "all four lines turn green when the exercise is solved" {
  expect lines_leaving("a3f4c5 g3g4c5 g3f4b4 g3e4", :green) == [0, 0, 0]
  expect lines_leaving("a3f4c5 g3g4c5 g3f4b4 g3e4c5", :green) == [4, 4, 4]
}

test "higher notes are drawn higher, unisons side by side, and far notes at the edge" {
  for (keys, heads) in [("c4a4f4", "A S T B"), ("f3a4c5", "S A BT"), ("c9", "T B")] {
    rows = drawn(keys).text().lines().first_items(40 - table_rows).map(line => {
      line.char_list()
        .first_items(label_width + 2)
        .filter(char => char is 'S' | 'A' | 'T' | 'B')
        .map(char => "{char}")
        .join("")
    })

    expect rows.filter(row => not row.is_empty()).join(" ") == heads
  }
}

test "an unresolved leading note and seventh color their voices' lines, in that move only" {
  expect lines_leaving("ra3f4c5 g3g4c5 g3f4b4 g3g4e5", orange) == [0, 0, 2]
}

// Returns the picture's rows that have an orange line or initial in this column.
fn orange_rows(frame: Frame, column: Int) -> List<Int> {
  var rows = List<Int>()
  for index, row in frame.runs().first_items(frame.rows - table_rows) {
    colors = row.flat_map(run => run.text.char_list().map(_ => run.style.color))
    if colors.get(label_width + column) == orange { rows.push(index) }
  }

  rows
}

test "wide spacing has a bracket from one note to the other" {
  frame = drawn("ra3c4f5", each(least_rows, 40))
  [soprano, alto] = orange_rows(frame, 0) else panic("two notes should be marked")
  expect orange_rows(frame, -1) == List.filled_by(alto - soprano + 1, row => soprano + row)
}

test "a leading note that's doubled in unison has a line on the smallest screen" {
  expect lines_at(drawn("ra3c4c5 g3c4c5 b3b3", least_rows), 19, orange) == 1
}

test "an overlap's line goes from the note that was left to the one that went past it" {
  frame = drawn("rc4f4a4 g3c4e4")
  expect orange_rows(frame, 0).size == 1 and orange_rows(frame, 10).size == 1
  expect orange_rows(frame, 1) == orange_rows(frame, 0)
  expect orange_rows(frame, 9) == orange_rows(frame, 10)
}
