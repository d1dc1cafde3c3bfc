// These tests run the whole program, on a simulated machine.
import server/scenarios { CommandResult, run_command }
import ./main

test "--help says what the program is for" with scenarios {
  scenarios.run(main.main, autostart: false, () => {
    help = run_command("--help")
    expect help.exit_code == 0
    expect help.stdout.lines()[..2]
      == ["usage: tracker", "Tracks the turns, conditions and spells of a tabletop fight."]
  })
}

test "an operand is refused" with scenarios {
  scenarios.run(main.main, autostart: false, () => {
    stderr = "tracker: it doesn't take any operands (see --help)\n"
    expect run_command("fight.txt") == CommandResult { exit_code: 2, stderr }
  })
}
