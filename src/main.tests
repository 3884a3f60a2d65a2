// These tests run the real main on a simulated machine.
import server/scenarios { CommandResult, run_command }

fn with_tool(scene: fn()) { scenarios.run(main, autostart: false, scene) }

test "an act's plates are named in order" with scenarios {
  with_tool(() => {
    expect run_command("solve 2 4") == CommandResult { stdout: "A=2\nB=4\n" }
  })
}

test "an act needs plates, with whole periods of at least 1" with scenarios {
  with_tool(() => {
    for periods in ["", "0", "2 -3", "2.5", "two", "9223372036854775808"] {
      refused = run_command("solve {periods}")
      expect refused.exit_code == 2 and refused.stdout == "" and refused.stderr != ""
    }
  })
}
