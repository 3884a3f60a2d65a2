// These tests run the real main on a simulated machine.
import extra/tui
import server/scenarios { CommandResult, HostProcess, becomes_true, run_command, start_command }

fn with_tool(scene: fn()) { scenarios.run(main, autostart: false, scene) }

fn check_solve(arguments: Str, exit_code: u8, lines: [Str]) {
  expect run_command("solve {arguments}")
    == CommandResult { exit_code, stdout: lines.join("\n") + "\n" }
}

test "solve prints each kind of verdict" with scenarios {
  with_tool(() => {
    check_solve("4 2 4", 0, [
      "Plates: A=4 B=2 C=4 (load 100.0%)",
      "Endless. Repeat 4 beats: B C B A",
      "States searched: 4",
    ])
    check_solve("2 3 12", 0, [
      "Plates: A=2 B=3 C=12 (load 91.7%)",
      "Doomed. Every way of keeping up A, B and C ends in a crash.",
      "States searched: 0",
    ])
    check_solve("2 2 9", 0, [
      "Plates: A=2 B=2 C=9 (load 111.1%)",
      "Doomed. The plates need more than one touch a beat.",
      "States searched: 0",
    ])
    check_solve("3 4 4 1000000 --memory 1", 3, [
      "Plates: A=3 B=4 C=4 D=1000000 (load 83.3%)",
      "Undecided. The search reached its memory limit, which --memory raises.",
      "States searched: 27,985",
    ])
  })
}

test "an act needs plates, with whole periods of at least 1" with scenarios {
  with_tool(() => {
    for periods in ["", "0", "2 -3", "2.5", "two", "2 --memory 0", "9223372036854775808"] {
      refused = run_command("solve {periods}")
      expect refused.exit_code == 2 and refused.stdout == "" and refused.stderr != ""
    }
  })
}

fn screen(player: HostProcess) -> Text {
  var pane = tui.Pane.new(80, 24, 0)
  _ = pane.push(player.terminal_output().bytes)
  pane.frame(0).text()
}

// Types the keys, and waits for the screen to show the text.
fn press(player: HostProcess, keys: Str, expected: Str) {
  player.type_text(keys)
  expect becomes_true(1s, () => screen(player).contains(expected))
}

test "a player crashes, asks why, wins and moves on" with scenarios {
  with_tool(() => {
    player = start_command("", has_terminal: true)
    press(player, "", "1. First Rehearsal")
    press(player, "bacc", "Crash! You dropped A.")
    press(player, "s", "You lost it on beat 4")
    press(player, "u?", "Try A.")
    press(player, "a", "Bravo!")
    press(player, "", "Enter next")
    press(player, "\r\x1b[C", "3. Room to Spare")
    press(player, "x", "☆·★")
    player.type_text("q")
    expect player.wait_for_exit(1s) == 0
  })
}

test "a player can choose a level or bring an act" with scenarios {
  with_tool(() => {
    press(start_command("play --level 13", has_terminal: true), "", "13. Grand Finale")
    press(start_command("play 3 3 9", has_terminal: true), "abc", "3 beats: A B C")
  })
}

test "play refuses what it can't play" with scenarios {
  with_tool(() => {
    for arguments in ["--level 0", "--level 14", "--level 2 3 3", "0", "20 ".repeat(17)] {
      expect run_command("play {arguments}").exit_code == 2
    }

    refused = run_command("play")
    expect refused.exit_code == 1 and refused.stderr.contains("can't use the terminal")
  })
}
