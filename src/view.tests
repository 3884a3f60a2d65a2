import ./act { Period }
import ./book { Edition }
import ./game { Level }
import ./helpers {
  forties, forties_lap, hungry_act, keys_from, late_plan_act, out_of_memory, rounded_act, too_wide,
  undecided_act,
}

with Desk = backstage.Tray.new()

fn app_for(periods: [Period], max_bytes: Size = 1 << 24) -> App {
  App.new(Game.new([Level { title: "Test", periods }], 0, max_bytes))
}

// Returns the text on a screen of this size just after these keys are typed.
fn App.render(edit self, keys: Str, size: (Int, Int) = (80, 24)) -> Text {
  var session = ui.Session.new(size)
  session.send_keys(keys)
  frame = session.render((edit provider) => with ui.View = edit provider { show(edit self) })
  frame.text()
}

// The same, once the solver has answered every question.
fn App.settle(edit self, keys: Str, size: (Int, Int) = (80, 24)) -> Text {
  var text = @render(keys, size)
  while Desk.take_question() is some(question) {
    Desk.put_answer(question.answered())
    text = @render("", size)
  }

  text
}

fn screen_after(periods: [Period], keys: Str, size: (Int, Int) = (80, 24)) -> Text {
  var app = app_for(periods)
  app.settle(keys, size)
}

test "capitals touch plates too, and other keys cost no beat" {
  expect screen_after([5, 5, 5], "Adz1 b").contains("beat 2")
}

test "the screen says that the solver is at work" {
  expect app_for([2, 4, 4]).render("s").contains("Thinking")
}

test "a key that's typed while the solver is at work comes after its answer" {
  expect screen_after([2, 3, 12], "xa").contains("Well called!")
}

test "eight plates fit on a standard screen with their poles, and sixteen without" {
  eight = screen_after(List.filled(8, 20), "")
  expect eight.contains("┴") and eight.contains("press x.") and eight.contains("q quit")

  sixteen = screen_after(List.filled(max_plates, 20), "")
  expect sixteen.contains(" P ") and sixteen.contains("press x.") and sixteen.contains("q quit")
}

test "any keys can be typed on any screen" (choices: List<u8>, columns: u8, rows: u8) {
  keys =
    choices.map(choice => ["a", "b", "c", "d", "p", "u", "r", "?", "x", "s"][choice % 10]).join("")
  _ = screen_after([3, 4, 5, 8], keys, (columns, rows))
}

test "a stopped question and the keys behind it leave no trace" (
  before: [u8; 4],
  dropped: [u8; 2],
  later: [u8; 3],
) {
  var patient = App.new(Game.new(game.levels, 0, 1 << 24))
  heading = copy patient.settle(keys_from(before)).lines()[0]

  var stopper = copy patient
  question = each("?", "x", "s")
  expect stopper.render(question + keys_from(dropped)).contains("Thinking")
  begun = Desk.take_question() else panic("one was asked")
  _ = stopper.render("\x1b")
  Desk.put_answer(begun.answered())  // The search may end before it notices.

  stopped = stopper.settle("")
  expect stopped.lines().has("Stopped.") and stopped.lines()[0] == heading

  // Winning shows whether the question counted as help.
  for keys in ["u{keys_from(later)}", "rabac", question] {
    expect stopper.settle(keys) == patient.settle(keys)
  }
}

test "a short screen shows the hint" {
  var app = App.new(Game.new(game.levels, 12, 1 << 24))
  text = app.settle("?", (80, 12))
  expect text.contains("Try F.") and text.contains("Grand Finale") and text.contains("q quit")
}

// A tall screen shows everything, so it says what the short one has to have.
fn App.check_against_tall_screen(edit self, columns: Int, rows: Int) {
  (tall, short) = (@render("", (columns, 60)), @render("", (columns, rows)))
  performance = @game.round().performance
  plates = performance.periods.size
  (whole, kept) = (below_heading(tall), below_heading(short))
  words = whole[plates..]
  expect short.lines()[0] == tall.lines()[0] and kept.last_items(words.size) == words

  // The title, the heading and two gaps take four rows, and even an empty answer takes one.
  hidden = max(plates + 4 + max(words.size, 2) - rows, 0)
  var chart = List<Str>()
  for plate in 0..plates {
    var more_urgent = 0
    for other in 0..plates {
      if (performance.time_left(other), other) < (performance.time_left(plate), plate) {
        more_urgent += 1
      }
    }

    if more_urgent < plates - hidden { chart.push(whole[plate]) }
  }

  expect chart.size > 0 and kept[..chart.size] == chart
  expect kept.size == chart.size + Int(hidden > 0) + words.size
  if hidden > 0 {
    expect kept[chart.size] == " {hidden.with_noun("plate", "plates")} hidden"
  }
}

// The rows below the chart's heading that aren't blank.
fn below_heading(screen: Str) -> List<Str> {
  lines = screen.lines()
  heading = lines.find_where(line => line.contains("│ ahead")) else panic("there's a chart")
  lines[heading + 1..].filter(line => not line.is_blank())
}

test "any screen of 80 by 12 or more has all the words, and the most urgent plates" (
  seeds: [u8; 16],
  choices: [u8; 12],
  shape: [u8; 3],
) {
  var app = app_for(seeds[shape[0] % 16..].map(seed => 2 + seed % 64 * 4))
  touches = choices.map(choice => "{Char(choice % 16 + 'a')}").join("")
  _ = app.settle(touches + each("", "r", "?", "x", "s"))
  app.check_against_tall_screen(80, 12)
  app.check_against_tall_screen(80 + shape[1] % 40, 12 + shape[2] % 24)
}

test "the longest answer fits on every screen" {
  var app = app_for([2, 4] + List.filled(14, 64))
  expect app.settle("bbs").contains("56 beats: ")
  app.check_against_tall_screen(each(80, 96), each(12..=33))
}

test "a hidden plate can be touched" {
  var app = app_for(List.filled(max_plates, 20))
  expect not app.settle("", (80, 12)).contains(" P ")
  expect app.settle("ponmlkjihgfedcba", (80, 12)).contains("Bravo!")
}

const up = "\x1b[A"
const down = "\x1b[B"
const right = "\x1b[C"
const left = "\x1b[D"

fn app_for_book(plates: Size, longest: Period) -> App {
  puzzles = book.make(Edition { plates, longest }, 1 << 24) else panic("there's enough memory")
  App.new(Game.of_book(puzzles, 0, 1 << 24))
}

test "the arrows move through a book by one and by ten, and wrap around" {
  var app = app_for_book(5, 20)
  for (key, number) in [(left, 29), (right, 1), (down, 11), (down, 21), (down, 2), (up, 21)] {
    expect app.settle(key).starts_with(" Book 5, puzzle {number} of 29 ")
  }

  expect app_for_book(4, 20).settle(up).starts_with(" Book 4, puzzle 5 of 7 ")
}

test "outside a book, up and down do nothing, and Enter doesn't skip a level that's won" {
  var app = App.new(Game.new(game.levels, 2, 1 << 24))
  expect app.settle("x" + each(up, down)).starts_with(" 3. Room to Spare ")
  expect app.settle("{left}abcabd\r").starts_with(" 3. Room to Spare ")
}

test "Enter goes from a win to the next puzzle with no star, until the book is finished" {
  var app = app_for_book(4, 7)
  for (keys, heading) in [
    ("\r", "1 of 5   load 100.0%  beat 0  ★ 0  ☆ 0"),
    ("abcd\r", "2 of 5   load 100.0%  beat 0  ★ 1  ☆ 0"),
    ("{right}{right}?x", "4 of 5   load 92.6%  beat 0  ★ 1  ☆ 1"),
    ("{left}abcad\r", "5 of 5   load 100.0%  beat 0  ★ 2  ☆ 1"),
    ("abacad\r", "2 of 5   load 100.0%  beat 0  ★ 3  ☆ 1"),
    ("abcabd", "2 of 5   load 100.0%  beat 6  ★ 4  ☆ 1"),
  ] {
    text = app.settle(keys)
    expect text.lines()[0] == " Book 4, puzzle {heading}" and not text.contains("finished")
  }

  last = app.settle("\r")
  expect last.contains("puzzle 2 of 5") and last.lines().has("You've finished the book!")
  expect not app.settle("r\r").contains("finished")
}

test "a book lists its keys in one row, even if it has one puzzle" {
  var app = app_for_book(3, 3)
  others = "u undo  r restart  x it's doomed  s ask solver  ←→↑↓ puzzle  q quit"
  expect app.settle("").lines()[23] == "? hint  {others}"
  expect app.settle("abc").lines()[23] == "Enter next  {others}"
  expect app.settle("\r").contains("You've finished the book!")
}

test "a book as long as the longest fits on a short screen" {
  puzzle = book.Puzzle { periods: List.filled(8, 8), is_doomed: false }
  var app = App.new(Game.of_book(List.filled(2489, puzzle), 2488, 1 << 24))
  expect app.settle("abcdefghs").lines()[0]
    == " Book 8, puzzle 2489 of 2489   load 100.0%  beat 8  ★ 1  ☆ 0"
  app.check_against_tall_screen(80, each(12..=24))
}

// Types the keys, and returns the game's answer, on a screen that's too wide to wrap it.
fn App.reply(edit self, keys: Str) -> Text {
  lines = below_heading(@settle(keys, (250, 60))).map(line => copy line)
  lines[@game.round().performance.periods.size..lines.size - 1].join("\n")
}

test "a slip and an undo don't end the hints" {
  var app = app_for(rounded_act)
  expect app.reply("?a?b?a?") == "Try C."
  expect app.reply("eu?") == "Try C."
  expect app.reply("u?") == "Try A."
  expect app.reply("u?") == "Try B."
}

const lost_by_four = "A crash is certain, and has been since beat 4 at the latest."

test "a review knows of the crash that a hint sees, whether or not the hint was asked for" {
  for (periods, keys, on_the_act) in [
    (rounded_act, "aaaa", "The act can last forever, by repeating 64 beats"),
    (undecided_act, "aabb", too_wide),
  ] {
    var app = app_for(periods)
    _ = app.reply(keys)
    if each(false, true) {
      expect app.reply("?") == "From here a crash is certain. Press s to see why."
    }

    expect app.reply("s").starts_with("{lost_by_four}\n{on_the_act}")
  }
}

const so_far_so_good = "You haven't gone wrong so far.\nThe act can last forever, by repeating"

test "a review knows of a win, and gives its routine if the solver has none" {
  routine = "40 beats: {forties_lap.upper_ascii().char_list().map(letter => "{letter}").join(" ")}"
  var app = app_for(forties)
  expect app.reply(forties_lap) == "Bravo! You could go on forever by repeating {routine}"
  expect app.reply("s") == "{so_far_so_good} {routine}"
}

test "a review knows that a hint has just named a plate" {
  var app = app_for(rounded_act)
  expect app.reply("?a?b?a?") == "Try C."
  expect app.reply("s")
    == "{so_far_so_good} 64 beats, too many to show here. `plates solve` prints a whole routine."
}

test "a review gives the routine that the hints lead to, where the start is undecided" {
  var app = app_for(late_plan_act, 1 << 20)
  expect app.reply("s").starts_with("Undecided.")

  said = app.reply(each("as", "a?s"))
  var reply = app.reply("?")
  while reply.starts_with("Try ") { reply = app.reply("{reply[4..5]}?") }
  (_, some(routine)) = reply.cut_text("repeating ") else panic("the hints win")
  expect said == "{so_far_so_good} {routine.trim_suffix(" `plates solve` prints a whole routine.")}"
}

test "a review doesn't send the player to `solve` for a routine that it can't find" {
  var app = app_for([2, 4, 8] + List.filled(12, 96))
  lap = "defghijklmno".char_list().map(slow => "abacaba{slow}").join("")
  expect app.reply("{lap}s") == "{so_far_so_good} 96 beats, too many to show here."
}

test "every question in a wide act gives the memory limit as its reason, if a search reached it" {
  var app = app_for(hungry_act, 1 << 20)
  expect app.reply(each("?", "x", "s")) == out_of_memory
}

test "a question that's only answered with Undecided costs no star" {
  var app = app_for(forties)
  expect app.reply(each("?", "s")) == too_wide
  expect app.settle(forties_lap).lines()[0].ends_with("★")
}

test "an undecided answer doesn't forgive earlier help, or excuse the rest of a review" {
  var app = app_for(forties)
  expect app.reply("aaaas") == "{lost_by_four}\n{too_wide}"
  expect app.reply(each("r?", "rs")) == too_wide
  expect app.settle(forties_lap).lines()[0].ends_with("☆")
}
