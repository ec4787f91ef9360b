// falling-bass
//
// A harmony exercise: type three upper notes for each bass note, and see the voices checked.
import cli
import io
import screen_io { ScreenIo }
import terminal
import extra/term_ui as ui
import ./app { App }
import ./saving
import ./view

// No file is ever replaced, on any disk, since nothing is renamed. The only way to open one is to
// create it, which the system refuses if the name is taken, and only an open file can be written or
// removed.
claim never uses files except [
  io.create_new,
  io.File.add,
  io.File.sync,
  io.File.close,
  io.sync_parent,
  Disk.unlink,
]

// So the claims on `saving.save` cover every file that's written.
claim never uses files except [saving.save]

// Harmony exercises over a falling bass. Finished ones are saved in the working folder.
data Options is cli.Cli {}

// How long the program has to finish after a signal such as SIGTERM.
const time_to_stop = 5s

// Takes over the terminal, runs the view until it ends, and then puts the terminal back.
fn run_on_screen(edit app: App) -> ui.Ending {
  // No key here uses Alt, so an Esc that arrives with the next key is still two keys. A paste is
  // written or refused as a whole, so it must never arrive in parts.
  options = ui.Options { uses_alt: false, max_paste_bytes: Size.largest() }
  (ending, received) = terminal.full_screen(time_to_stop, screen => with ScreenIo = screen.io() {
    ui.run(edit app, options, (edit draft, edit provider) => with ui.View = edit provider {
      view.show(edit draft, screen.size())
    })
  })

  // If a signal stopped the program, it exits by that signal once main has returned.
  if received is some(signal) { Signals.exit_with_signal(signal) }
  ending
}

fn main() -> u8 {
  _ = cli.read<Options>("falling-bass") catch e { return cli.report(e) }
  var app = App.new()
  ending = run_on_screen(edit app) catch e {
    return io.report(1, "falling-bass: can't use the terminal: {e}")
  }

  match ending {
    :quit => 0
    :interrupted => 130  // as a shell reports Ctrl-C
  }
}
