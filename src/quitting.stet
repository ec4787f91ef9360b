// Quitting with q, and the question that it may ask first.
import extra/term_ui as ui
import ./app { App }

pub fn quit_or_ask(edit state: App) {
  if state.has_unsaved_notes() { state.ask_to_quit() } else { ui.quit() }
}

// While this is shown, it takes the keys in place of src/input.stet.
pub fn show_question(edit state: App) {
  ui.dialog("quit", "Quit?", () => {
    ui.text("Notes that you haven't saved will be lost.")
    if ui.is_pressed(:char('y'), help: "quit") { ui.quit() }
    if ui.is_pressed(:char('n'), help: "stay") or ui.is_pressed(:escape) { state.cancel_quit() }

    ui.key_help()
  })
}
