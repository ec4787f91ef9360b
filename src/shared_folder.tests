// The real main saves on a simulated machine, and is interrupted before each file operation in
// turn.
import sim
import extra/tui
import server/scenarios {
  HostProcess, becomes_true, main_host, read_file, remove_file, start_command, write_file,
}
import ./main
import ./samples { readme_answer, readme_file }

const first_name = "four-steps-home.txt"

// A save makes fewer file operations than this.
const operations = 12

fn screen_of(app: HostProcess) -> Text {
  var pane = tui.Pane.new(80, 24, 0)
  _ = pane.push(app.terminal_output().bytes)
  pane.frame(0).text()
}

// Types the keys, waits for the screen to show one of the texts, and returns the list's first line.
fn press(app: HostProcess, keys: Str, texts: [Text]) -> Text {
  app.type_text(keys)
  expect becomes_true(10s, () => texts.any(text => screen_of(app).contains(text)))
  screen_of(app).lines()[19].trim_end()
}

// Starts the program and solves the first exercise, on a disk with neither hard links nor a rename
// that refuses to replace.
fn start_solved() -> HostProcess {
  main_host().edit_disk(disk => (disk.supports_links, disk.supports_new_renames) = (false, false))
  app = start_command("", has_terminal: true)
  _ = press(app, readme_answer, ["Solved!"])
  app
}

fn file_count() -> Int { main_host().edit_disk(disk => disk.files.size) }

test "a file that another program creates during a save is kept, even if the save then fails"
    with scenarios {
  scenarios.run(main.main, autostart: false, () => {
    run_as_written()
    app = start_solved()
    (operation, is_full) = (each(1..=operations), each(false, true))
    if is_full { main_host().edit_disk(disk => disk.free_bytes = 20) }
    (reply, has_name) = sim.pause_at_file_operation(
      operation,
      1s,
      () => press(app, "s", ["Saved as", "Not saved"]),
      _ => {
        // A save that's going to fail also has its own file replaced.
        if is_full { remove_file(first_name) }
        is_free = read_file(first_name) is none
        if is_free { write_file(first_name, "mine") }
        is_free
      },
    )

    if operation == operations { expect has_name is none }
    if has_name == true { expect read_file(first_name) == "mine" }
    if is_full {
      expect reply.starts_with("Not saved") and file_count() == if has_name == true { 1 } else { 0 }
      _ = press(app, "q", ["Quit?"])
    } else {
      name = if has_name == true { "four-steps-home-2.txt" } else { first_name }
      expect reply == "Saved as {name}." and read_file(name) == readme_file
    }
  })
}

test "Ctrl-C or SIGTERM during a save leaves the whole file or none" with scenarios {
  scenarios.run(main.main, autostart: false, () => {
    run_as_written()
    app = start_solved()
    (operation, is_signal) = (each(1..=operations), each(false, true))
    (_, stopped) = sim.pause_at_file_operation(
      operation,
      1s,
      () => {
        app.type_text("s")
        app.wait_for_exit(10s)
      },
      _ => if is_signal { app.signal(:term) } else { app.type_text("\x03") },
    )

    if operation == operations { expect stopped is none }
    expect read_file(first_name) == readme_file or (is_signal and file_count() == 0)
  })
}
