// What each key and paste does. The library has a few keys of its own: Page Down and Page Up scroll
// the list, Ctrl-C quits, Ctrl-Z suspends and Ctrl-L redraws.
import io
import extra/term_ui as ui
import extra/tui { Event, Key }
import ./app { App }
import ./findings
import ./note
import ./panel
import ./quitting { quit_or_ask }
import ./saving
import ./wording

// Returns whether the event was taken. `rows` is the window's height.
pub fn handle(edit state: App, event: Event, rows: Int) -> Bool {
  match event {
    :paste(text) => handle_paste(edit state, text)
    :key(key, :plain) => handle_key(edit state, key, rows)
    // Some terminals send Backspace this way.
    :key(:char('h'), :ctrl) => handle_key(edit state, :backspace, rows)
    else => false
  }
}

fn handle_key(edit state: App, key: Key, rows: Int) -> Bool {
  // Unlike the other keys, a swap leaves the reply and the list's scrolling alone.
  if key is :tab and panel.is_split(state, rows) {
    state.swap_panel()
    return true
  }

  state.clear_notice()
  match key {
    :char('q') => quit_or_ask(edit state)
    :char('s') => save(edit state)
    :char('r') => state.switch_level()
    :char('t') => state.transpose()
    :char('n') => state.turn_page(1)
    :char('p') => state.turn_page(-1)
    :char(char) => state.type_char(char)
    // A note ends at its digit, so Enter only separates notes, as a space does.
    :enter => state.type_char(' ')
    :left => state.move_cursor(chords: -1)
    :right => state.move_cursor(chords: 1)
    :up => state.move_cursor(voices: 1)
    :down => state.move_cursor(voices: -1)
    :backspace => state.erase_back()
    :delete => state.erase()
    :escape => state.drop_draft()
    else => return false
  }

  findings.scroll_to_top()
  true
}

fn save(edit state: App) {
  name = saving.save(state.sheet()) catch e {
    return state.set_notice(match e {
      saving.NotSolved(_) => wording.not_solved
      io.Error(problem) => wording.disk_failed(problem)
      saving.LeftBehind(left) => wording.left_behind(left.name, left.cause)
    })
  }

  state.mark_saved(name)
}

fn handle_paste(edit state: App, text: Str) -> Bool {
  // Pasted text is never a command.
  claim saving.save never called
  claim ui.quit never called
  claim state.page == old state.page and state.is_confirming_quit == old state.is_confirming_quit

  // If it isn't a run of notes, only the reply changes.
  claim if note.parse_run(text) is none {
    identical(state, App { ..old state, notice: state.notice })
  }

  // It writes all of its notes, or none.
  claim state.sheets == old state.sheets
    or (note.parse_run(text) is some(notes)
      and app.has_written(state, old state, (old state).cursor, notes.map(sung => some(sung))))

  if note.parse_run(text) is some(notes) {
    if notes.is_empty() { return false }
    state.clear_notice()
    state.paste(notes)
  } else {
    state.set_notice(wording.not_notes)
  }

  findings.scroll_to_top()
  true
}

// The student can't see the notes, so this takes every key and paste before the rest of the view
// does, and only allows quitting.
pub fn handle_without_room(edit state: App, event: Event) -> Bool {
  claim identical(state, App { ..old state, is_confirming_quit: state.is_confirming_quit })
  claim saving.save never called

  // Nothing goes on to the rest of the view but Ctrl-C, and keys while q's question is open.
  claim result
    or event is :key(:char('c'), :ctrl)
    or (state.is_confirming_quit and event is :key(..))

  match event {
    :key(:char('c'), :ctrl) => return false
    :key(:char('y' | 'n') | :escape, :plain) if state.is_confirming_quit => return false
    :key(:char('q'), :plain) if not state.is_confirming_quit => quit_or_ask(edit state)
    else => {}
  }

  true
}
