// The real main is given arguments, on a simulated machine.
import server/scenarios { CommandResult, run_command }
import ./main

test "--help prints the usage" with scenarios {
  scenarios.run(main.main, autostart: false, () => {
    ended = run_command("--help")
    expect ended.exit_code == 0 and ended.stdout.starts_with("usage: falling-bass")
  })
}

test "an operand is refused" with scenarios {
  scenarios.run(main.main, autostart: false, () => {
    expect run_command("extra") == CommandResult {
      exit_code: 2,
      stderr: "falling-bass: it doesn't take any operands (see --help)\n",
    }
  })
}
