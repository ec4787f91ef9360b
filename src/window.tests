// Runs the program for the tests, in a window with no terminal behind it.
import extra/term_ui as ui
import extra/tui { Frame }
import ./app { App }
import ./findings
import ./samples
import ./view
import ./voice { Upper }

// What a terminal sends for these keys.
pub const up = "\x1b[A"
pub const down = "\x1b[B"
pub const right = "\x1b[C"
pub const left = "\x1b[D"
pub const delete = "\x1b[3~"
pub const page_down = "\x1b[6~"
pub const page_up = "\x1b[5~"
pub const backspace = "\x7f"

// Returns what a terminal that marks pastes sends for this text.
pub fn pasted(text: Str) -> Text { "\x1b[200~{text}\x1b[201~" }

// Input that's sent straight to the session waits there until the window is next drawn.
pub data Window { state: App, size: (Int, Int), session: ui.Session }

pub fn Window.new(take state: App = App.new(), size: (Int, Int) = (80, 24)) -> Window {
  Window { state, size, session: ui.Session.new(size) }
}

pub fn Window.draw(edit self) -> Frame {
  @session.render((edit provider) => with ui.View = edit provider { view.show(edit @state, @size) })
}

// The input is handled at once, as on a terminal.
pub fn Window.frame_after(edit self, input: Str) -> Frame {
  @session.send_keys(input)
  @draw()
}

pub fn Window.send(edit self, input: Str) { _ = @frame_after(input) }

// The screen isn't drawn again first, since a key may arrive before it is.
pub fn Window.resize(edit self, columns: Int, rows: Int) {
  @size = (columns, rows)
  @session.resize(@size)
}

pub fn Window.screen(edit self) -> Text { @draw().text() }

// Returns the rows of the list under the picture, without the scroll bar of a long list.
pub fn Window.list(edit self) -> List<Text> {
  @screen().lines()[19..23].map(line => line.trim_suffix("┃").trim_suffix("│").trim_end())
}

pub fn Window.reply(edit self) -> Text { @list()[0] }

// Whether these are the first exercise's notes, written as for `samples.written`.
pub fn has_notes(state: App, notes: Str) -> Bool {
  state.sheet().columns == samples.first_exercise(notes)
}

// This and the functions below each type into a new Window.
pub fn after_typing(keys: Str, size: (Int, Int) = (80, 24)) -> (App, Frame) {
  var window = Window(size: size)
  frame = window.frame_after(keys)
  (window.state, frame)
}

pub fn screen_after(keys: Str) -> Text { after_typing(keys).1.text() }

// Returns the upper notes in the order of typing, up to the last one that's written.
pub fn notes_after(keys: Str) -> Text {
  (state, _) = after_typing(keys)
  var notes = ""
  for column in state.sheet().columns {
    for upper in Upper.all {
      notes.add(if column.voicing.note(upper.voice) is some(sung) { " {sung}" } else { " -" })
    }
  }

  while notes.ends_with(" -") { notes.truncate(notes.size - 2) }
  notes.trim()
}

// Returns the warning and the complaints, which all have to be on the screen.
pub fn findings_after(keys: Str) -> List<Text> {
  (state, frame) = after_typing(keys)
  texts = findings.finding_lines(state).map(line => line.text)
  expect texts.all(text => frame.text().contains(text))
  texts.filter(text => text.starts_with("[") or text.starts_with("Dead end"))
}

pub fn quits_after(keys: Str) -> Bool {
  var window = Window()
  window.send(keys)
  window.session.has_quit()
}
