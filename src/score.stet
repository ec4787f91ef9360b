// Draws an exercise as a line for each voice, above a table of its notes.
import extra/tui { Color, Frame, Style }
import ./app { App }
import ./plot { Plot, Point, dots_across, dots_down }
import ./rules { Complaint, Fault }
import ./sheet { Sheet }
import ./voice { Pair, Place, Upper, Voice }
import ./wording { Rule }

const label_width = 8

// The chords' numbers, the four voices and the chords' names.
const table_rows = 6

pub const dead_end_color = Color.cyan

pub table rule_color(rule: Rule) -> Color {
  :chord_tones or :complete or :range => :red
  :crossing                           => :yellow
  :parallels                          => :magenta
  :leaps                              => :numbered(12)   // bright blue
  else                                => :numbered(208)  // orange, for rules 7 to 12
}

pub fn draw(edit frame: Frame, state: App) {
  current = state.sheet()
  spacing = (frame.columns - label_width) / current.columns.size
  graph = Graph { sheet: current, rows: frame.rows - table_rows, spacing }
  graph.draw(edit frame)
  draw_table(edit frame, state, graph.rows, spacing)
}

// `spacing` is the number of columns from one chord to the next.
type Graph { sheet: read Sheet, rows: Int, spacing: Int }

fn Graph.draw(self, edit frame: Frame) {
  @draw_axis(edit frame)
  var lines = Plot.new()
  plain = if @sheet.is_solved() { Style { color: :green } } else { Style { dim: true } }
  for place in @places() {
    if place.at > 0 {
      @join(edit lines, Place { ..place, at: place.at - 1 }, place, plain)
    }
  }

  for complaint in @sheet.complaints.sorted_by(complaint => layer(complaint.fault)) {
    style = line_style(complaint.fault)
    for (from, to) in @faulty_lines(complaint) { @join(edit lines, from, to, style) }
    if complaint.fault is :wide(pair) | :doubled_leading_note(pair) {
      @add_bracket(edit lines, complaint.at, pair, style)
    }
  }

  // The shortest go on top, so that the longer ones still show beside them.
  @add_dashes(edit lines)
  @add_crossings(edit lines)
  lines.draw(edit frame)
  @draw_heads(edit frame)
}

fn line_style(fault: Fault) -> Style {
  Style { color: rule_color(wording.rule_of(fault)), bold: true }
}

// A higher layer is drawn over a lower one. A fault in a move has only its lines to show it, and a
// leap still shows by its slope when it's part of a parallel.
table layer(fault: Fault) -> Int {
  :parallel(_, _) => 2
  :leap(_)        => 1
  :wrong_note(_) or :missing(_) or :out_of_range(_) or :crossed(_) => 0
  else            => -1  // Rules 7 to 12 never cover the others.
}

fn Graph.draw_axis(self, edit frame: Frame) {
  (lowest, highest) = @pitch_range()
  for octave in lowest.ceil_div(12)..=highest / 12 {
    frame.put(2, @height(12 * octave) / dots_down, "C{octave} ╴", Style { dim: true })
  }
}

// Each note is its voice's initial. Those that fall in one cell stand side by side.
fn Graph.draw_heads(self, edit frame: Frame) {
  var taken = List<(Int, Int)>()
  for place in @places() {
    point = @point(place) else continue
    (column, row) = point.cell()
    (sign, color) = marking(@sheet, place)
    style = Style { color, bold: true, reverse: not sign.is_empty() }
    frame.put(
      column + taken.count(other => other == (column, row)),
      row,
      place.voice.title.first_bytes(1),
      style,
    )
    taken.push((column, row))
  }
}

// A wrong note colors the lines on both sides of it. A pair in one chord has only its bracket.
fn Graph.faulty_lines(self, complaint: Complaint) -> List<(Place, Place)> {
  Complaint { at, fault } = complaint
  if fault is :crossed(_) | :wide(_) | :doubled_leading_note(_) { return [] }
  if fault is :overlap(overlap) {
    return [(Place { at: at - 1, voice: overlap.neighbor }, Place { at, voice: overlap.mover })]
  }

  if fault is :missing(_) {
    return [(Place { at, voice: :tenor }, Place { at, voice: :soprano })]
  }

  var lines = List<(Place, Place)>()
  for singer in fault.voices() {
    place = Place { at, voice: singer }
    if at > 0 { lines.push((Place { ..place, at: at - 1 }, place)) }
    if at + 1 < @sheet.columns.size and not fault.is_in_move() {
      lines.push((place, Place { ..place, at: at + 1 }))
    }
  }

  lines
}

// Two characters lead into each note that's at fault in its own chord, since it may have no
// neighbors to be joined to.
fn Graph.add_dashes(self, edit lines: Plot) {
  for Complaint { at, fault } in @sheet.complaints {
    if fault is not :wrong_note(_) | :missing(_) | :out_of_range(_) { continue }
    for singer in fault.voices() {
      head = @blamed_point(at, singer)
      lines.line(head.left_by(2), head, line_style(fault))
    }
  }
}

fn Graph.add_crossings(self, edit lines: Plot) {
  for Complaint { at, fault } in @sheet.complaints {
    if fault is :crossed(pair) { @add_bracket(edit lines, at, pair, line_style(fault)) }
  }
}

// Two notes of a chord are joined on their left, since initials could cover a line between them.
fn Graph.add_bracket(self, edit lines: Plot, at: Size, pair: Pair, style: Style) {
  (one, other) = (@blamed_point(at, pair.low), @blamed_point(at, pair.high))
  lines.line(one.left_by(1), other.left_by(1), style)
  for head in [one, other] { lines.line(head.left_by(1), head, style) }
}

fn Graph.blamed_point(self, at: Size, singer: Voice) -> Point {
  @point(Place { at, voice: singer }) else panic("only a note that's written can be blamed")
}

fn Graph.join(self, edit lines: Plot, from: Place, to: Place, style: Style) {
  if @point(from) is some(start) and @point(to) is some(end) { lines.line(start, end, style) }
}

fn Graph.places(self) -> List<Place> {
  var places = List<Place>()
  for at in 0..@sheet.columns.size {
    places += Voice.all.map(singer => Place { at, voice: singer })
  }

  places
}

fn Graph.point(self, place: Place) -> Point? {
  sung = try @sheet.columns[place.at].voicing.note(place.voice)
  Point { x: (label_width + place.at * @spacing) * dots_across, y: @height(sung.pitch()) }
}

// Returns how many dots below the top a pitch is. A note that's off the scale is drawn at its edge,
// so that the picture holds still while notes are typed.
fn Graph.height(self, pitch: Int) -> Int {
  (lowest, highest) = @pitch_range()
  (highest - pitch.clamp(lowest, highest)) * (@rows * dots_down - 1) / (highest - lowest)
}

// The bass falls, so its last note is its lowest.
fn Graph.pitch_range(self) -> (Int, Int) {
  (@sheet.columns[@sheet.columns.size - 1].voicing.bass.pitch(), Upper.soprano.highest.pitch())
}

fn draw_table(edit frame: Frame, state: App, top: Int, spacing: Int) {
  muted = Style { dim: true }
  frame.put(0, top + 5, "Chord", muted)
  for singer in Voice.all { frame.put(0, top + 4 - Int(singer), singer.title, muted) }
  for at, column in state.sheet().columns {
    left = label_width + at * spacing
    frame.put(left, top, "{at + 1}", muted)
    frame.put(left, top + 5, column.chord.name, Style { bold: true })
    for singer in Voice.all {
      (text, style) = cell(state, Place { at, voice: singer })
      frame.put(left, top + 4 - Int(singer), text, style)
    }
  }
}

fn cell(state: App, place: Place) -> (Text, Style) {
  has_cursor = place == Place { at: state.cursor.at, voice: state.cursor.upper.voice }
  if has_cursor and state.draft is some(:valid(spelling) | :spoiled(spelling)) {
    return ("{spelling}_", Style { reverse: true, strike: state.draft is some(:spoiled(_)) })
  }

  sung = state.sheet().columns[place.at].voicing.note(place.voice)
    else return ("··", Style { dim: not has_cursor, reverse: has_cursor })

  (sign, color) = marking(state.sheet(), place)
  ("{sung}{sign}", Style { color, reverse: has_cursor })
}

// Returns a sign and a color for a note. The sign still shows on a terminal without colors.
fn marking(current: Sheet, place: Place) -> (Text, Color) {
  if current.complaints.first_where(complaint => marks(complaint, place)) is some(complaint) {
    ("!", rule_color(wording.rule_of(complaint.fault)))
  } else if current.dead_end is some(dead_end) and dead_end.causes.has(place) {
    ("?", dead_end_color)
  } else {
    ("", if current.is_solved() { :green } else { :usual })
  }
}

// Rules 7 to 12 may name the bass, but only mark upper notes.
fn marks(complaint: Complaint, place: Place) -> Bool {
  complaint.involves(place)
    and not (place.voice is :bass and wording.rule_of(complaint.fault).is_strict())
}
