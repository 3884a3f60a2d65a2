// These tests run the real main on a simulated machine.
import server/scenarios { CommandResult, run_command }

fn with_tool(scene: fn()) { scenarios.run(main, autostart: false, scene) }

fn check_solve(arguments: Str, exit_code: u8, lines: [Str]) {
  expect run_command("solve {arguments}")
    == CommandResult { exit_code, stdout: lines.join("\n") + "\n" }
}

test "solve prints each kind of verdict" with scenarios {
  with_tool(() => {
    check_solve("4 2 4", 0, [
      "Plates: A=4 B=2 C=4 (load 100.0%)",
      "Endless. Repeat 4 beats: B C B A",
      "States searched: 7",
    ])
    check_solve("2 3 12", 0, [
      "Plates: A=2 B=3 C=12 (load 91.7%)",
      "Doomed. Every way of keeping up A, B and C ends in a crash.",
      "States searched: 29",
    ])
    check_solve("2 2 9", 0, [
      "Plates: A=2 B=2 C=9 (load 111.1%)",
      "Doomed. The plates need more than one touch a beat.",
      "States searched: 0",
    ])
    check_solve("2 3 1000000 --memory 1", 3, [
      "Plates: A=2 B=3 C=1000000 (load 83.3%)",
      "Undecided. The search reached its memory limit, which --memory raises.",
      "States searched: 25,334",
    ])
  })
}

test "an act needs plates, with whole periods of at least 1" with scenarios {
  with_tool(() => {
    for periods in ["", "0", "2 -3", "2.5", "two", "2 --memory 0", "9223372036854775808"] {
      refused = run_command("solve {periods}")
      expect refused.exit_code == 2 and refused.stdout == "" and refused.stderr != ""
    }
  })
}
