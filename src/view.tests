import ./act { Period }
import ./book { Edition }
import ./helpers { keys_from }
import ./typing { Player, below_heading, player_for }

fn screen_after(periods: [Period], keys: Str, size: (Int, Int) = (80, 24)) -> Text {
  var player = player_for(periods)
  player.settle(keys, size)
}

test "capitals touch plates too, and other keys cost no beat" {
  expect screen_after([5, 5, 5], "Adz1 b").contains("beat 2")
}

test "the screen says that the solver is at work" {
  expect player_for([2, 4, 4]).render("s").contains("Thinking")
}

test "a key that's typed while the solver is at work comes after its answer" {
  expect screen_after([2, 3, 12], "xa").contains("Well called!")
}

test "eight plates fit on a standard screen with their poles, and sixteen without" {
  eight = screen_after(List.filled(8, 20), "")
  expect eight.contains("┴") and eight.contains("press x.") and eight.contains("q quit")

  sixteen = screen_after(List.filled(max_plates, 20), "")
  expect sixteen.contains(" P ") and sixteen.contains("press x.") and sixteen.contains("q quit")
}

test "any keys can be typed on any screen" (choices: List<u8>, columns: u8, rows: u8) {
  keys =
    choices.map(choice => ["a", "b", "c", "d", "p", "u", "r", "?", "x", "s"][choice % 10]).join("")
  _ = screen_after([3, 4, 5, 8], keys, (columns, rows))
}

test "a stopped question and the keys behind it leave no trace" (
  before: [u8; 4],
  dropped: [u8; 2],
  later: [u8; 3],
) {
  var patient = Player.new(Game.new(game.levels, 0, 1 << 24))
  heading = copy patient.settle(keys_from(before)).lines()[0]

  var stopper = copy patient
  question = each("?", "x", "s")
  expect stopper.render(question + keys_from(dropped)).contains("Thinking")
  begun = QuestionBox.take_question() else panic("one was asked")
  _ = stopper.render("\x1b")
  QuestionBox.put_answer(begun.answered())  // The search may end before it notices.

  stopped = stopper.settle("")
  expect stopped.lines().has("Stopped.") and stopped.lines()[0] == heading

  // Winning shows whether the question counted as help.
  for keys in ["u{keys_from(later)}", "rabac", question] {
    expect stopper.settle(keys) == patient.settle(keys)
  }
}

test "a short screen shows the hint" {
  var player = Player.new(Game.new(game.levels, 12, 1 << 24))
  text = player.settle("?", (80, 12))
  expect text.contains("Try F.") and text.contains("Grand Finale") and text.contains("q quit")
}

// A tall screen shows everything, so it says what the short one has to have.
fn check_against_tall_screen(edit player: Player, columns: Int, rows: Int) {
  (tall, short) = (player.render("", (columns, 60)), player.render("", (columns, rows)))
  performance = player.app.game.round().performance
  plates = performance.periods.size
  (whole, kept) = (below_heading(tall), below_heading(short))
  words = whole[plates..]
  expect short.lines()[0] == tall.lines()[0] and kept.last_items(words.size) == words

  // The title, the heading and two gaps take four rows, and even an empty answer takes one.
  hidden = max(plates + 4 + max(words.size, 2) - rows, 0)
  var chart = List<Str>()
  for plate in 0..plates {
    var more_urgent = 0
    for other in 0..plates {
      if (performance.time_left(other), other) < (performance.time_left(plate), plate) {
        more_urgent += 1
      }
    }

    if more_urgent < plates - hidden { chart.push(whole[plate]) }
  }

  expect chart.size > 0 and kept[..chart.size] == chart
  expect kept.size == chart.size + Int(hidden > 0) + words.size
  if hidden > 0 {
    expect kept[chart.size] == " {hidden.with_noun("plate", "plates")} hidden"
  }
}

test "any screen of 80 by 12 or more has all the words, and the most urgent plates" (
  seeds: [u8; 16],
  choices: [u8; 12],
  shape: [u8; 3],
) {
  var player = player_for(seeds[shape[0] % 16..].map(seed => 2 + seed % 64 * 4))
  touches = choices.map(choice => "{Char(choice % 16 + 'a')}").join("")
  _ = player.settle(touches + each("", "r", "?", "x", "s"))
  check_against_tall_screen(edit player, 80, 12)
  check_against_tall_screen(edit player, 80 + shape[1] % 40, 12 + shape[2] % 24)
}

test "the longest answer fits on every screen" {
  var player = player_for([2, 4] + List.filled(14, 64))
  expect player.settle("bbs").contains("56 beats: ")
  check_against_tall_screen(edit player, each(80, 96), each(12..=33))
}

test "a hidden plate can be touched" {
  var player = player_for(List.filled(max_plates, 20))
  expect not player.settle("", (80, 12)).contains(" P ")
  expect player.settle("ponmlkjihgfedcba", (80, 12)).contains("Bravo!")
}

const up = "\x1b[A"
const down = "\x1b[B"
const right = "\x1b[C"
const left = "\x1b[D"

fn player_for_book(plates: Size, longest: Period) -> Player {
  puzzles = book.make(Edition { plates, longest }, 1 << 24) else panic("there's enough memory")
  Player.new(Game.new(game.book_levels(puzzles), 0, 1 << 24, is_book: true))
}

test "the arrows move through a book by one and by ten, and wrap around" {
  var player = player_for_book(5, 20)
  for (key, number) in [(left, 29), (right, 1), (down, 11), (down, 21), (down, 2), (up, 21)] {
    expect player.settle(key).starts_with(" Book 5, puzzle {number} of 29 ")
  }

  expect player_for_book(4, 20).settle(up).starts_with(" Book 4, puzzle 5 of 7 ")
}

test "outside a book, up and down do nothing, and Enter doesn't skip a level that's won" {
  var player = Player.new(Game.new(game.levels, 2, 1 << 24))
  expect player.settle("x" + each(up, down)).starts_with(" 3. Room to Spare ")
  expect player.settle("{left}abcabd\r").starts_with(" 3. Room to Spare ")
}

test "Enter goes from a win to the next puzzle with no star, until the book is finished" {
  var player = player_for_book(4, 7)
  for (keys, heading) in [
    ("\r", "1 of 5   load 100.0%  beat 0  ★ 0  ☆ 0"),
    ("abcd\r", "2 of 5   load 100.0%  beat 0  ★ 1  ☆ 0"),
    ("{right}{right}?x", "4 of 5   load 92.6%  beat 0  ★ 1  ☆ 1"),
    ("{left}abcad\r", "5 of 5   load 100.0%  beat 0  ★ 2  ☆ 1"),
    ("abacad\r", "2 of 5   load 100.0%  beat 0  ★ 3  ☆ 1"),
    ("abcabd", "2 of 5   load 100.0%  beat 6  ★ 4  ☆ 1"),
  ] {
    text = player.settle(keys)
    expect text.lines()[0] == " Book 4, puzzle {heading}" and not text.contains("finished")
  }

  last = player.settle("\r")
  expect last.contains("puzzle 2 of 5") and last.lines().has("You've finished the book!")
  expect not player.settle("r\r").contains("finished")
}

test "a book lists its keys in one row, even if it has one puzzle" {
  var player = player_for_book(3, 3)
  others = "u undo  r restart  x it's doomed  s ask solver  ←→↑↓ puzzle  q quit"
  expect player.settle("").lines()[23] == "? hint  {others}"
  expect player.settle("abc").lines()[23] == "Enter next  {others}"
  expect player.settle("\r").contains("You've finished the book!")
}

test "a book as long as the longest fits on a short screen" {
  puzzle = book.Puzzle { periods: List.filled(8, 8), is_doomed: false }
  levels = game.book_levels(List.filled(2489, puzzle))
  var player = Player.new(Game.new(levels, 2488, 1 << 24, is_book: true))
  expect player.settle("abcdefghs").lines()[0]
    == " Book 8, puzzle 2489 of 2489   load 100.0%  beat 8  ★ 1  ☆ 0"
  check_against_tall_screen(edit player, 80, each(12..=24))
}
