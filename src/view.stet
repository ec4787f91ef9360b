// What the screen shows, and what each key does.
import io
import extra/term_ui as ui
import extra/tui { Event, Key, Style }
import ./app { App }
import ./findings
import ./layout { is_too_small, min_columns, min_rows }
import ./note
import ./panel
import ./saving
import ./score
import ./sheet { Sheet }

const key_help = "c4 note  ←↑↓→ Bksp edit  PgDn more  n/p exercise  r rules  t key  s save  q quit"

// This runs again after every key, so the state only changes inside a handler.
//
// `window` is the terminal's size right now. Keys go by that, since one can arrive before the
// layout has heard of a resize.
pub fn show(edit state: App, window: (Int, Int)) {
  // The size is tested inside the handler, which has to be there before the window shrinks.
  ui.intercept_keys(event => is_too_small(window) and handle_without_room(edit state, event))

  ui.with_size((columns, rows) => {
    if is_too_small((columns, rows)) {
      return ui.text("Make the window at least {min_columns} by {min_rows}, or press q to quit.")
    }

    heading(state)
    ui.row(height: :fill, () => {
      ui.canvas((edit frame) => score.draw(edit frame, state))
      panel.show(state, rows)
    })

    ui.column(height: :fixed(layout.findings_height(rows)), () => findings.show(state))
    ui.label(key_help, style: Style { dim: true })
  })

  ui.on_event(event => match event {
    :paste(text) => handle_paste(edit state, text)
    :key(:tab, :plain) if panel.is_split(state, window.1) => swap_panel(edit state)
    else => handle_key(edit state, event)
  })

  if state.is_confirming_quit { quit_dialog(edit state) }
}

// The student can't see the notes, so this takes every key and paste before the rest of the view
// does, and only allows quitting.
fn handle_without_room(edit state: App, event: Event) -> Bool {
  claim identical(state, App { ..old state, is_confirming_quit: state.is_confirming_quit })
  claim saving.save never called

  // Nothing goes on to the rest of the view but Ctrl-C, and keys while q's question is open.
  claim result
    or event is :key(:char('c'), :ctrl)
    or (state.is_confirming_quit and event is :key(..))

  match event {
    :key(:char('c'), :ctrl) => return false
    :key(:char('y' | 'n') | :escape, :plain) if state.is_confirming_quit => return false
    :key(:char('q'), :plain) if not state.is_confirming_quit => quit_or_ask(edit state)
    else => {}
  }

  true
}

fn handle_key(edit state: App, event: Event) -> Bool {
  key: Key = match event {
    :key(pressed, :plain) => pressed
    :key(:char('h'), :ctrl) => :backspace  // Some terminals send it this way.
    else => return false
  }

  state.notice.clear()
  match key {
    :char('q') => quit_or_ask(edit state)
    :char('s') => save(edit state)
    :char('r') => state.switch_level()
    :char('t') => state.switch_key()
    :char('n') => state.turn_page(1)
    :char('p') => state.turn_page(-1)
    :char(char) => state.type_char(char)
    :enter => state.type_char(' ')
    :left => state.move_cursor(chords: -1)
    :right => state.move_cursor(chords: 1)
    :up => state.move_cursor(voices: 1)
    :down => state.move_cursor(voices: -1)
    :backspace => state.erase_back()
    :delete => state.erase()
    :escape => state.draft = none
    else => return false
  }

  findings.scroll_to_top()
  true
}

// Unlike the other keys, this leaves the reply and the list's scrolling alone.
fn swap_panel(edit state: App) -> Bool {
  state.is_panel_swapped = not state.is_panel_swapped
  true
}

fn handle_paste(edit state: App, text: Str) -> Bool {
  // Pasted text is never a command.
  claim saving.save never called
  claim ui.quit never called
  claim state.page == old state.page and state.is_confirming_quit == old state.is_confirming_quit

  // If it isn't a run of notes, only the reply changes.
  claim if note.parse_run(text) is none {
    identical(state, App { ..old state, notice: state.notice })
  }

  // It writes all of its notes, or none.
  claim state.sheets == old state.sheets
    or (note.parse_run(text) is some(notes) and app.has_written_run(state, old state, notes))

  if note.parse_run(text) is some(notes) {
    if notes.is_empty() { return false }
    state.notice.clear()
    state.paste(notes)
  } else {
    state.notice = "Not pasted: paste only notes, such as c4 f#4 bb3."
  }

  findings.scroll_to_top()
  true
}

fn save(edit state: App) {
  name = saving.save(state.sheet()) catch e {
    state.notice = match e {
      saving.NotSolved(_) => "Not saved: write every note and clear every complaint first."
      io.Error(problem) => "Not saved: {problem}"
      saving.LeftBehind(left) =>
        "Not saved: {left.cause}. {left.name} couldn't be removed, and may be unfinished."
    }

    return
  }

  state.saved.push(state.sheet().columns)
  state.notice = "Saved as {name}."
}

fn quit_or_ask(edit state: App) {
  if state.has_unsaved_notes() { state.is_confirming_quit = true } else { ui.quit() }
}

fn quit_dialog(edit state: App) {
  ui.dialog("quit", "Quit?", () => {
    ui.text("Notes that you haven't saved will be lost.")
    if ui.is_pressed(:char('y'), help: "quit") { ui.quit() }
    if ui.is_pressed(:char('n'), help: "stay") or ui.is_pressed(:escape) {
      state.is_confirming_quit = false
    }

    ui.key_help()
  })
}

fn heading(state: App) {
  current = state.sheet()
  ui.row(() => {
    ui.label("Exercise {state.page + 1} of {state.sheets.size}: {current.title()}", style: Style {
      bold: true,
    })

    ui.spacer()
    ui.label(progress(current))
  })
}

fn progress(current: Sheet) -> Text {
  if current.is_solved() { return "solved" }
  notes = "{current.notes_written()}/{3 * current.columns.size} notes"
  count = current.complaints.size
  if count == 0 { notes } else { "{count.with_noun("complaint", "complaints")}, {notes}" }
}
