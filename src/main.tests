// These tests run the real main on a simulated machine.
import tasks
import extra/tui
import server/scenarios { CommandResult, HostProcess, becomes_true, run_command, start_command }
import ./helpers { keys_from }

fn with_tool(scene: fn()) { scenarios.run(main, autostart: false, scene) }

fn check_solve(arguments: Str, exit_code: u8, lines: [Str]) {
  expect run_command("solve {arguments}")
    == CommandResult { exit_code, stdout: lines.join("\n") + "\n" }
}

test "solve prints each kind of verdict" with scenarios {
  with_tool(() => {
    check_solve("4 2 4", 0, [
      "Plates: A=4 B=2 C=4 (load 100.0%)",
      "Endless. Repeat 4 beats: B C B A",
      "States searched: 4",
    ])
    check_solve("2 3 12", 0, [
      "Plates: A=2 B=3 C=12 (load 91.7%)",
      "Doomed. Every way of keeping up A, B and C ends in a crash.",
      "States searched: 0",
    ])
    check_solve("2 2 9", 0, [
      "Plates: A=2 B=2 C=9 (load 111.1%)",
      "Doomed. The plates need more than one touch a beat.",
      "States searched: 0",
    ])
    check_solve("3 4 4 1000000 --memory 1", 3, [
      "Plates: A=3 B=4 C=4 D=1000000 (load 83.3%)",
      "Undecided. The search reached its memory limit, which --memory raises.",
      "States searched: 27,985",
    ])
  })
}

test "solve finds a routine for an easy act that's too wide to search" with scenarios {
  with_tool(() => {
    easy = run_command("solve 3{" 100".repeat(15)}")
    expect easy.exit_code == 0 and easy.stdout.contains("Endless.")

    check_solve("2 16 32 32 32 32 32 32 32 32 32 32 32 32 32 32", 0, [
      "Plates: A=2 B=16 C=32 D=32 E=32 F=32 G=32 H=32 I=32 J=32 K=32 L=32 M=32 N=32 O=32 P=32 (load 100.0%)",
      "Endless. Repeat 32 beats: A B A C A D A E A F A G A H A I A B A J A K A L A M A N A O A P",
      "States searched: 0",
    ])
    check_solve("64 64 64 64 64 64 32 4 32 2 64 64 64 64 64 64", 0, [
      "Plates: A=64 B=64 C=64 D=64 E=64 F=64 G=32 H=4 I=32 J=2 K=64 L=64 M=64 N=64 O=64 P=64 (load 100.0%)",
      "Endless. Repeat 64 beats: J H J G J H J I J H J A J H J B J H J C J H J D J H J E J H J F J H J G J H J I J H J K J H J L J H J M J H J N J H J O J H J P",
      "States searched: 0",
    ])

    var ruler = "A"
    for letter in "BCDEFGHI".chars { ruler = "{ruler} {letter} {ruler}" }
    check_solve("2 4 8 16 32 64 128 256 512 512", 0, [
      "Plates: A=2 B=4 C=8 D=16 E=32 F=64 G=128 H=256 I=512 J=512 (load 100.0%)",
      "Endless. Repeat 512 beats: {ruler} J",
      "States searched: 0",
    ])
  })
}

test "a wide act is undecided if its routine doesn't fit in memory" with scenarios {
  with_tool(() => {
    check_solve(
      "2 4 8 16 32 64 128 256 512 1024 2048 4096 8192 16384 32768 65536 131072 131072 --memory 1",
      3,
      [
        "Plates: A=2 B=4 C=8 D=16 E=32 F=64 G=128 H=256 I=512 J=1024 K=2048 L=4096 M=8192 N=16384 O=32768 P=65536 Q=131072 R=131072 (load 100.0%)",
        "Undecided. The search reached its memory limit, which --memory raises.",
        "States searched: 0",
      ],
    )
  })
}

test "an act that a search or another shortcut settles keeps that answer" with scenarios {
  with_tool(() => {
    check_solve("2 3 100 100 100 100 100 100 100 100 100 100 100 100 100 100", 0, [
      "Plates: A=2 B=3 C=100 D=100 E=100 F=100 G=100 H=100 I=100 J=100 K=100 L=100 M=100 N=100 O=100 P=100 (load 97.3%)",
      "Doomed. Every way of keeping up A, B and C ends in a crash.",
      "States searched: 0",
    ])
    check_solve("2 4 8 8", 0, [
      "Plates: A=2 B=4 C=8 D=8 (load 100.0%)",
      "Endless. Repeat 8 beats: A B A D A B A C",
      "States searched: 8",
    ])
  })
}

test "an act needs plates, with whole periods of at least 1" with scenarios {
  with_tool(() => {
    for periods in ["", "0", "2 -3", "2.5", "two", "2 --memory 0", "9223372036854775808"] {
      refused = run_command("solve {periods}")
      expect refused.exit_code == 2 and refused.stdout == "" and refused.stderr != ""
    }
  })
}

fn screen(player: HostProcess) -> Text {
  var pane = tui.Pane.new(80, 24, 0)
  _ = pane.push(player.terminal_output().bytes)
  pane.frame(0).text()
}

// Types the keys, and waits for the screen to show the text.
fn press(player: HostProcess, keys: Str, expected: Str) {
  player.type_text(keys)
  expect becomes_true(1s, () => screen(player).contains(expected))
}

test "a player crashes, asks why, wins and moves on" with scenarios {
  with_tool(() => {
    player = start_command("", has_terminal: true)
    press(player, "", "1. First Rehearsal")
    press(player, "bacc", "Crash! You dropped A.")
    press(player, "s", "You lost it on beat 4")
    press(player, "u?", "Try A.")
    press(player, "a", "Bravo!")
    press(player, "", "Enter next")
    press(player, "\r\x1b[C", "3. Room to Spare")
    press(player, "x", "☆·★")
    player.type_text("q")
    expect player.wait_for_exit(1s) == 0
  })
}

test "a player can choose a level or bring an act" with scenarios {
  with_tool(() => {
    press(start_command("play --level 13", has_terminal: true), "", "13. Grand Finale")
    press(start_command("play 3 3 9", has_terminal: true), "abc", "3 beats: A B C")
  })
}

test "play refuses what it can't play" with scenarios {
  with_tool(() => {
    for arguments in ["--level 0", "--level 14", "--level 2 3 3", "0", "20 ".repeat(17)] {
      expect run_command("play {arguments}").exit_code == 2
    }

    refused = run_command("play")
    expect refused.exit_code == 1 and refused.stderr.contains("can't use the terminal")
  })
}

// Types the keys all at once, and returns the screen when the game has done with them, without the
// row that's animated.
fn settled(player: HostProcess, keys: Str) -> List<Text> {
  player.type_text(keys)
  _ = tasks.sleep(300ms)
  screen(player).lines().filter(line => not line.contains("━")).map(line => copy line)
}

test "keys wait for an answer in order, and Esc does nothing between searches" (choices: [u8; 8])
    with scenarios {
  with_tool(() => {
    (hasty, patient) =
      (start_command("", has_terminal: true), start_command("", has_terminal: true))
    for choice in choices { _ = settled(patient, keys_from([choice])) }
    expect settled(hasty, keys_from(choices)) == settled(patient, "\x1b")
  })
}
