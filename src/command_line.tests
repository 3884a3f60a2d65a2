// Runs the real main on a simulated machine, for the tests of each command.
import server/scenarios { HostProcess, run_command }
import ./main

pub fn with_tool(scene: fn()) { scenarios.run(main.main, autostart: false, scene) }

pub fn check_refused(arguments: Str, reason: Str) {
  refused = run_command(arguments)
  expect refused.exit_code == 2 and refused.stdout == "" and refused.stderr.contains(reason)
}

// Checks that the game ends by itself, and says this once it has left the game's screen.
pub fn check_last_words(player: HostProcess, exit_code: u8, words: Str) {
  expect player.wait_for_exit(1s) == exit_code
  output = player.terminal_output()
  expect output.cut_text("\x1b[?1049l").1 is some(after) and after.contains(words)
}
