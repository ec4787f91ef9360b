// Draws an exercise as a table of notes.
import extra/tui { Color, Frame, Style }
import ./app { App }
import ./sheet { Sheet }
import ./voice { Place, Voice }
import ./wording { Rule }

const label_width = 8

// The chords' numbers, the four voices and the chords' names.
const table_rows = 6

pub const dead_end_color = Color.cyan

pub table rule_color(rule: Rule) -> Color {
  :chord_tones or :complete or :range => :red
  :crossing                           => :yellow
  :parallels                          => :magenta
  :leaps                              => :numbered(12)  // bright blue
}

pub fn draw(edit frame: Frame, state: App) {
  current = state.sheet()
  spacing = (frame.columns - label_width) / current.columns.size
  draw_table(edit frame, state, frame.rows - table_rows, spacing)
}

fn draw_table(edit frame: Frame, state: App, top: Int, spacing: Int) {
  muted = Style { dim: true }
  frame.put(0, top + 5, "Chord", muted)
  for singer in Voice.all { frame.put(0, top + 4 - Int(singer), singer.title, muted) }
  for at, column in state.sheet().columns {
    left = label_width + at * spacing
    frame.put(left, top, "{at + 1}", muted)
    frame.put(left, top + 5, column.chord.name, Style { bold: true })
    for singer in Voice.all {
      (text, style) = cell(state, Place { at, voice: singer })
      frame.put(left, top + 4 - Int(singer), text, style)
    }
  }
}

fn cell(state: App, place: Place) -> (Text, Style) {
  has_cursor = place == Place { at: state.cursor.at, voice: state.cursor.upper.voice }
  if has_cursor and state.draft is some(draft) { return ("{draft}_", Style { reverse: true }) }
  sung = state.sheet().columns[place.at].voicing.note(place.voice)
    else return ("··", Style { dim: not has_cursor, reverse: has_cursor })

  (sign, color) = marking(state.sheet(), place)
  ("{sung}{sign}", Style { color, reverse: has_cursor })
}

// Returns a sign and a color for a note. The sign still shows on a terminal without colors.
fn marking(current: Sheet, place: Place) -> (Text, Color) {
  if current.complaints.first_where(complaint => complaint.involves(place)) is some(complaint) {
    ("!", rule_color(wording.rule_of(complaint.fault)))
  } else if current.dead_end is some(dead_end) and dead_end.causes.has(place) {
    ("?", dead_end_color)
  } else {
    ("", if current.is_solved() { :green } else { :usual })
  }
}
