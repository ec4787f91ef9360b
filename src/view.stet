// Puts the screen together, and passes its keys and pastes to src/input.stet.
import extra/term_ui as ui
import extra/tui { Style }
import ./app { App }
import ./findings
import ./input
import ./layout { is_too_small, min_columns, min_rows }
import ./panel
import ./quitting
import ./score
import ./sheet { Sheet }

const key_help = "c4 note  ←↑↓→ Bksp edit  PgDn more  n/p exercise  r rules  t key  s save  q quit"

// This runs again after every key, so the state only changes inside a handler.
//
// `window` is the terminal's size right now. Keys go by that, since one can arrive before the
// layout has heard of a resize.
pub fn show(edit state: App, window: (Int, Int)) {
  // The size is tested inside the handler, which has to be there before the window shrinks.
  ui.intercept_keys(event => is_too_small(window) and input.handle_without_room(edit state, event))

  ui.with_size((columns, rows) => {
    if is_too_small((columns, rows)) {
      return ui.text("Make the window at least {min_columns} by {min_rows}, or press q to quit.")
    }

    heading(state)
    ui.row(height: :fill, () => {
      ui.canvas((edit frame) => score.draw(edit frame, state))
      panel.show(state, rows)
    })

    ui.column(height: :fixed(layout.findings_height(rows)), () => findings.show(state))
    ui.label(key_help, style: Style { dim: true })
  })

  ui.on_event(event => input.handle(edit state, event, window.1))
  if state.is_confirming_quit { quitting.show_question(edit state) }
}

fn heading(state: App) {
  current = state.sheet()
  ui.row(() => {
    ui.label("Exercise {state.page + 1} of {state.sheets.size}: {current.title()}", style: Style {
      bold: true,
    })

    ui.spacer()
    ui.label(progress(current))
  })
}

fn progress(current: Sheet) -> Text {
  if current.is_solved() { return "solved" }
  notes = "{current.notes_written()}/{3 * current.columns.size} notes"
  count = current.complaints.size
  if count == 0 { notes } else { "{count.with_noun("complaint", "complaints")}, {notes}" }
}
