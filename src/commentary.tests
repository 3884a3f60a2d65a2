import ./act { Period }
import ./helpers { forties }
import ./round { Action }

// Each digit touches that plate.
fn said_after(periods: [Period], touches: Str, last: Action? = none) -> Text {
  var current = Round.new(periods)
  for digit in touches.bytes { current.apply(:touch(digit - '0'), 100_000) }
  if last is some(action) { current.apply(action, 100_000) }
  on(current)
}

test "it warns of plates that are due, and names those that fell" {
  expect said_after([2, 4, 4], "1") == "A is about to fall!"
  expect said_after([2, 4, 4], "000") == "B and C are about to fall, and you have only one hand."
  expect said_after([2, 4, 4], "0000").starts_with("Crash! You dropped B and C.")
}

test "it announces both kinds of win" {
  expect said_after([2, 4, 4], "0102")
    == "Bravo! You could go on forever by repeating 4 beats: A B A C"
  expect said_after([2, 3, 12], "", :call_doomed).starts_with("Well called!")
}

test "it answers a hint" {
  expect said_after([2, 4, 4], "010", :hint) == "Try C."
  expect said_after([2, 4, 4], "000", :hint).starts_with("From here a crash is certain.")
  expect said_after([3, 4, 4, 1_000_000], "", :hint).starts_with("Undecided.")
}

test "it says whether the act could have lasted" {
  expect said_after([2, 4, 4], "1022", :ask)
    == "You lost it on beat 4 by touching C, where A would have done.\nThe act can last forever, by repeating 4 beats: A C A B"
  expect said_after([2, 3, 12], "01", :ask).starts_with("The act was doomed from the start.")
  expect said_after([3, 4, 4, 1_000_000], "01", :ask).starts_with("Undecided.")
}

test "a long routine is never shown in part" {
  expect said_after([2, 4, 8, 16, 32, 64, 64], "", :ask).contains("64 beats, too many to show")
}

test "a review finds a plain mistake in an act that's too wide to search" {
  periods = List<Period>.filled(16, 20)
  expect said_after(periods, "0".repeat(20), :ask)
    .starts_with("You lost it on beat 6 by touching A, where B would have done.")
  expect said_after(periods, "0".repeat(5), :hint) == "Try B."
  expect said_after(periods, "0".repeat(6), :hint).starts_with("From here a crash is certain.")
}

test "a review that can't find the slip still says that a crash is certain" {
  // After 85 beats, all sixteen plates have at most 15 left.
  expect said_after([3] + List.filled(15, 100), "0".repeat(90), :ask)
    .starts_with("A crash is certain, and has been since beat 85 at the latest.\nThe act can last")
  expect said_after(forties, "0000", :ask)
    .starts_with("A crash is certain, and has been since beat 4 at the latest.\nUndecided.")
}
