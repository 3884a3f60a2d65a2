import ./act { Period }
import ./helpers {
  forties, forties_lap, hungry_act, late_plan_act, out_of_memory, rounded_act, too_wide,
  undecided_act,
}
import ./typing { player_for }

const lost_by_four = "A crash is certain, and has been since beat 4 at the latest."
const so_far_so_good = "You haven't gone wrong so far.\nThe act can last forever, by repeating"

// The answer to these keys in a new game with little memory.
fn said_after(periods: [Period], keys: Str) -> Text { player_for(periods, 100_000).reply(keys) }

test "it warns of plates that are due, and names those that fell" {
  expect said_after([2, 4, 4], "b") == "A is about to fall!"
  expect said_after([2, 4, 4], "aaa") == "B and C are about to fall, and you have only one hand."
  expect said_after([2, 4, 4], "aaaa").starts_with("Crash! You dropped B and C.")
}

test "it announces both kinds of win" {
  expect said_after([2, 4, 4], "abac")
    == "Bravo! You could go on forever by repeating 4 beats: A B A C"
  expect said_after([2, 3, 12], "x").starts_with("Well called!")
}

test "it answers a hint" {
  expect said_after([2, 4, 4], "aba?") == "Try C."
  expect said_after([2, 4, 4], "aaa?").starts_with("From here a crash is certain.")
  expect said_after([3, 4, 4, 1_000_000], "?").starts_with("Undecided.")
}

test "a slip and an undo don't end the hints" {
  var player = player_for(rounded_act)
  expect player.reply("?a?b?a?") == "Try C."
  expect player.reply("eu?") == "Try C."
  expect player.reply("u?") == "Try A."
  expect player.reply("u?") == "Try B."
}

test "it says whether the act could have lasted" {
  expect said_after([2, 4, 4], "baccs")
    == "You lost it on beat 4 by touching C, where A would have done.\nThe act can last forever, by repeating 4 beats: A C A B"
  expect said_after([2, 3, 12], "abs").starts_with("The act was doomed from the start.")
  expect said_after([3, 4, 4, 1_000_000], "abs").starts_with("Undecided.")
}

test "a long routine is never shown in part" {
  expect said_after([2, 4, 8, 16, 32, 64, 64], "s").contains("64 beats, too many to show")
}

test "a review finds a plain mistake in an act that's too wide to search" {
  periods = List<Period>.filled(16, 20)
  expect said_after(periods, "a".repeat(20) + "s")
    .starts_with("You lost it on beat 6 by touching A, where B would have done.")
  expect said_after(periods, "a".repeat(5) + "?") == "Try B."
  expect said_after(periods, "a".repeat(6) + "?").starts_with("From here a crash is certain.")
}

test "a review that can't find the slip still says that a crash is certain" {
  // After 85 beats, all sixteen plates have at most 15 left.
  expect said_after([3] + List.filled(15, 100), "a".repeat(90) + "s")
    .starts_with("A crash is certain, and has been since beat 85 at the latest.\nThe act can last")
  expect said_after(forties, "aaaas")
    .starts_with("A crash is certain, and has been since beat 4 at the latest.\nUndecided.")
}

test "a review knows of the crash that a hint sees, whether or not the hint was asked for" {
  for (periods, keys, on_the_act) in [
    (rounded_act, "aaaa", "The act can last forever, by repeating 64 beats"),
    (undecided_act, "aabb", too_wide),
  ] {
    var player = player_for(periods)
    _ = player.reply(keys)
    if each(false, true) {
      expect player.reply("?") == "From here a crash is certain. Press s to see why."
    }

    expect player.reply("s").starts_with("{lost_by_four}\n{on_the_act}")
  }
}

test "a review knows of a win, and gives its routine if the solver has none" {
  routine = "40 beats: {forties_lap.upper_ascii().char_list().map(letter => "{letter}").join(" ")}"
  var player = player_for(forties)
  expect player.reply(forties_lap) == "Bravo! You could go on forever by repeating {routine}"
  expect player.reply("s") == "{so_far_so_good} {routine}"
}

test "a review knows that a hint has just named a plate" {
  var player = player_for(rounded_act)
  expect player.reply("?a?b?a?") == "Try C."
  expect player.reply("s")
    == "{so_far_so_good} 64 beats, too many to show here. `plates solve` prints a whole routine."
}

test "a review gives the routine that the hints lead to, where the start is undecided" {
  var player = player_for(late_plan_act, 1 << 20)
  expect player.reply("s").starts_with("Undecided.")

  said = player.reply(each("as", "a?s"))
  var reply = player.reply("?")
  while reply.starts_with("Try ") { reply = player.reply("{reply[4..5]}?") }
  (_, some(routine)) = reply.cut_text("repeating ") else panic("the hints win")
  expect said == "{so_far_so_good} {routine.trim_suffix(" `plates solve` prints a whole routine.")}"
}

test "a review doesn't send the player to `solve` for a routine that it can't find" {
  var player = player_for([2, 4, 8] + List.filled(12, 96))
  lap = "defghijklmno".char_list().map(slow => "abacaba{slow}").join("")
  expect player.reply("{lap}s") == "{so_far_so_good} 96 beats, too many to show here."
}

test "every question in a wide act gives the memory limit as its reason, if a search reached it" {
  var player = player_for(hungry_act, 1 << 20)
  expect player.reply(each("?", "x", "s")) == out_of_memory
}

test "a question that's only answered with Undecided costs no star" {
  var player = player_for(forties)
  expect player.reply(each("?", "s")) == too_wide
  expect player.settle(forties_lap).lines()[0].ends_with("★")
}

test "an undecided answer doesn't forgive earlier help, or excuse the rest of a review" {
  var player = player_for(forties)
  expect player.reply("aaaas") == "{lost_by_four}\n{too_wide}"
  expect player.reply(each("r?", "rs")) == too_wide
  expect player.settle(forties_lap).lines()[0].ends_with("☆")
}
