// Draws an exercise as a line for each voice, above a table of its notes.
import extra/tui { Color, Frame, Style }
import ./app { App }
import ./plot { Plot, Point, dots_across, dots_down }
import ./rules { Complaint, Fault }
import ./sheet { Sheet }
import ./voice { Overlap, Pair, Place, Upper, Voice }
import ./wording { Rule }

const label_width = 8

// The chords' numbers, the four voices and the chords' names.
const table_rows = 6

pub const dead_end_color = Color.cyan

// A fault is drawn as its `strokes`, in the color of its rule.
pub table rule_color(rule: Rule) -> Color {
  :chord_tones or :complete or :range        => :red
  :crossing                                  => :yellow
  :parallels                                 => :magenta
  :leaps                                     => :numbered(12)   // bright blue
  :spacing or :doubling or :leading_note     => :numbered(208)  // orange
  :seventh or :augmented_second or :overlaps => :numbered(208)  // orange
}

// These are placed at the complaint's chord, and are drawn for the voices that it involves.
type Shape =
  | line_in            // from each voice's note in the chord before
  | line_out           // to each voice's note in the next chord
  | upright            // through the upper voices
  | dash               // on each note's left, since it may have no neighbors to be joined to
  | bracket(Pair)      // on the two notes' left, since initials could cover a line between them
  | overtake(Overlap)  // from the note that was left to the one that went past it

// A later layer is drawn over an earlier one. Rules 7 to 12 never cover the others. A fault in a
// move has only its lines to show it, and a leap still shows by its slope when it's part of a
// parallel. The shortest strokes go on top, so that the longer ones still show beside them.
type Layer = strict | notes | leaps | parallels | dashes | crossings

fn strokes(fault: Fault) -> List<(Shape, Layer)> {
  match fault {
    :wrong_note(_) | :out_of_range(_) => [(:line_in, :notes), (:line_out, :notes), (:dash, :dashes)]
    :missing(_) => [(:upright, :notes), (:dash, :dashes)]
    :crossed(pair) => [(:bracket(pair), :crossings)]
    :parallel(_, _) => [(:line_in, :parallels)]
    :leap(_) => [(:line_in, :leaps)]
    :wide(pair) | :doubled_leading_note(pair) => [(:bracket(pair), :strict)]
    :unresolved_leading_note | :unresolved_seventh(_) => [(:line_in, :strict)]
    :augmented_second(_) => [(:line_in, :strict)]
    :overlap(overlap) => [(:overtake(overlap), :strict)]
  }
}

pub fn draw(edit frame: Frame, state: App) {
  current = state.sheet()
  spacing = (frame.columns - label_width) / current.columns.size
  graph = Graph { sheet: current, rows: frame.rows - table_rows, spacing }
  graph.draw(edit frame)
  draw_table(edit frame, state, graph.rows, spacing)
}

// `spacing` is the number of columns from one chord to the next.
type Graph { sheet: read Sheet, rows: Int, spacing: Int }

fn Graph.draw(self, edit frame: Frame) {
  @draw_axis(edit frame)
  var lines = Plot.new()
  plain = if @sheet.is_solved() { Style { color: :green } } else { Style { dim: true } }
  for at in 1..@sheet.columns.size {
    for singer in Voice.all {
      @join_to_previous(edit lines, Place { at, voice: singer }, plain)
    }
  }

  @add_faults(edit lines)
  lines.draw(edit frame)
  @draw_heads(edit frame)
}

fn Graph.draw_axis(self, edit frame: Frame) {
  (lowest, highest) = @pitch_range()
  for octave in lowest.ceil_div(12)..=highest / 12 {
    frame.put(2, @height(12 * octave) / dots_down, "C{octave} ╴", Style { dim: true })
  }
}

// Each note is its voice's initial. Those that fall in one cell stand side by side.
fn Graph.draw_heads(self, edit frame: Frame) {
  var taken = List<(Int, Int)>()
  for at in 0..@sheet.columns.size {
    for singer in Voice.all {
      place = Place { at, voice: singer }
      point = @point(place) else continue
      (column, row) = point.cell()
      (sign, color) = marking(@sheet, place)
      style = Style { color, bold: true, reverse: not sign.is_empty() }
      beside = taken.count(other => other == (column, row))
      frame.put(column + beside, row, singer.title.first_bytes(1), style)
      taken.push((column, row))
    }
  }
}

fn Graph.add_faults(self, edit lines: Plot) {
  all_strokes = @sheet.complaints.map(complaint => strokes(complaint.fault))
  for layer in Layer.all {
    for index, complaint in @sheet.complaints {
      for (shape, its_layer) in all_strokes[index] {
        if its_layer == layer { @add_shape(edit lines, shape, complaint) }
      }
    }
  }
}

fn Graph.add_shape(self, edit lines: Plot, shape: Shape, complaint: Complaint) {
  Complaint { at, fault } = complaint
  style = Style { color: rule_color(wording.rule_of(fault)), bold: true }
  match shape {
    :line_in => for singer in fault.voices() {
      @join_to_previous(edit lines, Place { at, voice: singer }, style)
    }
    :line_out => for singer in fault.voices() {
      @join_to_previous(edit lines, Place { at: at + 1, voice: singer }, style)
    }
    :upright => @join(edit lines, Place { at, voice: :tenor }, Place { at, voice: :soprano }, style)
    :dash => for singer in fault.voices() {
      head = @blamed_point(at, singer)
      lines.line(head.left_by(2), head, style)
    }
    :bracket(pair) => {
      (one, other) = (@blamed_point(at, pair.low), @blamed_point(at, pair.high))
      lines.line(one.left_by(1), other.left_by(1), style)
      for head in [one, other] { lines.line(head.left_by(1), head, style) }
    }
    :overtake(overlap) => {
      left = Place { at: at - 1, voice: overlap.neighbor }
      @join(edit lines, left, Place { at, voice: overlap.mover }, style)
    }
  }
}

fn Graph.blamed_point(self, at: Size, singer: Voice) -> Point {
  @point(Place { at, voice: singer }) else panic("only a note that's written can be blamed")
}

// No line leads into the first chord, or out of the last.
fn Graph.join_to_previous(self, edit lines: Plot, place: Place, style: Style) {
  if 0 < place.at < @sheet.columns.size {
    @join(edit lines, Place { ..place, at: place.at - 1 }, place, style)
  }
}

fn Graph.join(self, edit lines: Plot, from: Place, to: Place, style: Style) {
  if @point(from) is some(start) and @point(to) is some(end) { lines.line(start, end, style) }
}

fn Graph.point(self, place: Place) -> Point? {
  sung = try @sheet.columns[place.at].voicing.note(place.voice)
  Point { x: (label_width + place.at * @spacing) * dots_across, y: @height(sung.pitch()) }
}

// Returns how many dots below the top a pitch is. A note that's off the scale is drawn at its edge,
// so that the picture holds still while notes are typed.
fn Graph.height(self, pitch: Int) -> Int {
  (lowest, highest) = @pitch_range()
  (highest - pitch.clamp(lowest, highest)) * (@rows * dots_down - 1) / (highest - lowest)
}

// The bass falls, so its last note is its lowest.
fn Graph.pitch_range(self) -> (Int, Int) {
  (@sheet.columns[@sheet.columns.size - 1].voicing.bass.pitch(), Upper.soprano.highest.pitch())
}

fn draw_table(edit frame: Frame, state: App, top: Int, spacing: Int) {
  muted = Style { dim: true }
  frame.put(0, top + 5, "Chord", muted)
  for singer in Voice.all { frame.put(0, top + 4 - Int(singer), singer.title, muted) }
  for at, column in state.sheet().columns {
    left = label_width + at * spacing
    frame.put(left, top, "{at + 1}", muted)
    frame.put(left, top + 5, column.chord.name, Style { bold: true })
    for singer in Voice.all {
      (text, style) = cell(state, Place { at, voice: singer })
      frame.put(left, top + 4 - Int(singer), text, style)
    }
  }
}

fn cell(state: App, place: Place) -> (Text, Style) {
  has_cursor = place == Place { at: state.cursor.at, voice: state.cursor.upper.voice }
  if has_cursor and state.draft is some(:valid(spelling) | :spoiled(spelling)) {
    return ("{spelling}_", Style { reverse: true, strike: state.draft is some(:spoiled(_)) })
  }

  sung = state.sheet().columns[place.at].voicing.note(place.voice)
    else return ("··", Style { dim: not has_cursor, reverse: has_cursor })

  (sign, color) = marking(state.sheet(), place)
  ("{sung}{sign}", Style { color, reverse: has_cursor })
}

// Returns a sign and a color for a note. The sign still shows on a terminal without colors.
fn marking(current: Sheet, place: Place) -> (Text, Color) {
  if current.complaints.first_where(complaint => marks(complaint, place)) is some(complaint) {
    ("!", rule_color(wording.rule_of(complaint.fault)))
  } else if current.dead_end is some(dead_end) and dead_end.causes.has(place) {
    ("?", dead_end_color)
  } else {
    ("", if current.is_solved() { :green } else { :usual })
  }
}

// Rules 7 to 12 may name the bass, but only mark upper notes.
fn marks(complaint: Complaint, place: Place) -> Bool {
  complaint.involves(place)
    and not (place.voice is :bass and wording.rule_of(complaint.fault).is_strict)
}
