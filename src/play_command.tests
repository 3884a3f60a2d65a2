// `plates play` on a simulated terminal, and what it refuses.
import tasks
import extra/tui
import server/scenarios { HostProcess, becomes_true, run_command, start_command }
import ./command_line { check_last_words, check_refused, with_tool }
import ./helpers { keys_from }

fn screen(player: HostProcess) -> Text {
  var pane = tui.Pane.new(80, 24, 0)
  _ = pane.push(player.terminal_output().bytes)
  pane.frame(0).text()
}

// Types the keys, and waits for the screen to show the text.
fn press(player: HostProcess, keys: Str, expected: Str) {
  player.type_text(keys)
  expect becomes_true(1s, () => screen(player).contains(expected))
}

test "a player crashes, asks why, wins and moves on" with scenarios {
  with_tool(() => {
    player = start_command("", has_terminal: true)
    press(player, "", "1. First Rehearsal")
    press(player, "bacc", "Crash! You dropped A.")
    press(player, "s", "You lost it on beat 4")
    press(player, "u?", "Try A.")
    press(player, "a", "Bravo!")
    press(player, "", "Enter next")
    press(player, "\r\x1b[C", "3. Room to Spare")
    press(player, "x", "☆·★")
    player.type_text("q")
    expect player.wait_for_exit(1s) == 0
  })
}

test "a player can choose a level or bring an act" with scenarios {
  with_tool(() => {
    press(start_command("play --level 13", has_terminal: true), "", "13. Grand Finale")
    press(start_command("play 3 3 9", has_terminal: true), "abc", "3 beats: A B C")
  })
}

// Types the keys all at once, and returns the screen when the game has done with them, without the
// row that's animated.
fn settled(player: HostProcess, keys: Str) -> List<Text> {
  player.type_text(keys)
  _ = tasks.sleep(300ms)
  screen(player).lines().filter(line => not line.contains("━")).map(line => copy line)
}

test "keys wait for an answer in order, and Esc does nothing between searches" (choices: [u8; 8])
    with scenarios {
  with_tool(() => {
    (hasty, patient) =
      (start_command("", has_terminal: true), start_command("", has_terminal: true))
    for choice in choices { _ = settled(patient, keys_from([choice])) }
    expect settled(hasty, keys_from(choices)) == settled(patient, "\x1b")
  })
}

test "a book's puzzles are played under the numbers that they're printed with" with scenarios {
  with_tool(() => {
    for at, line in run_command("book 4 --longest 7 --answers").stdout.lines()[..5] {
      player = start_command("play --book 4 --longest 7 --level {at + 1}", has_terminal: true)
      press(player, "", "Book 4, puzzle {at + 1} of 5")
      chart = screen(player)
        .lines()
        .filter(row => row.contains("◆"))
        .map(row => copy row.words().list()[1])
      expect line.starts_with("{at + 1}. {chart.join(" ")}:")
      press(player, "x", if line.ends_with("doomed") { "Well called!" } else { "Not so" })
      player.type_text("q")
      expect player.wait_for_exit(1s) == 0
    }
  })
}

test "play refuses what it can't play" with scenarios {
  with_tool(() => {
    for arguments in ["--level 0", "--level 14", "--level 2 3 3", "0", "20 ".repeat(17)] {
      expect run_command("play {arguments}").exit_code == 2
    }

    refused = run_command("play")
    expect refused.exit_code == 1 and refused.stderr.contains("can't use the terminal")
  })
}

test "play refuses a book that it can't play, and gives the range of levels" with scenarios {
  with_tool(() => {
    check_refused("play --level 14", "--level has to be from 1 to 13")
    check_refused("play --book 4 --level 8", "--level has to be from 1 to 7")
    check_refused("play --book 4 --level 0", "--level")
    check_refused("play --book 9", "from 3 to 8")
    check_refused("play --book 5 --longest 4", "--longest has to be from 5 to 20")
    check_refused("play --book 3 2 4 4", "either --book or periods")
    check_refused("play --longest 10", "--longest needs --book")
    expect run_command("play --book 4 --level 7").exit_code == 1
  })
}

test "a level past a book's end is refused once the terminal is restored" with scenarios {
  with_tool(() => {
    check_last_words(start_command("play --book 4 --level 8", has_terminal: true), 2, "from 1 to 7")
  })
}
