import ./act { Period }
import ./game { Level }
import ./helpers { keys_from }

with Desk = backstage.Tray.new()

fn app_for(periods: [Period]) -> App {
  App.new(Game.new([Level { title: "Test", periods }], 0, 1 << 24))
}

// Returns the text on a screen of this size just after these keys are typed.
fn App.render(edit self, keys: Str, size: (Int, Int) = (80, 24)) -> Text {
  var session = ui.Session.new(size)
  session.send_keys(keys)
  frame = session.render((edit provider) => with ui.View = edit provider { show(edit self) })
  frame.text()
}

// The same, once the solver has answered every question.
fn App.settle(edit self, keys: Str, size: (Int, Int) = (80, 24)) -> Text {
  var text = @render(keys, size)
  while Desk.take_question() is some(question) {
    Desk.put_answer(question.answered())
    text = @render("", size)
  }

  text
}

fn screen_after(periods: [Period], keys: Str, size: (Int, Int) = (80, 24)) -> Text {
  var app = app_for(periods)
  app.settle(keys, size)
}

test "capitals touch plates too, and other keys cost no beat" {
  expect screen_after([5, 5, 5], "Adz1 b").contains("beat 2")
}

test "the screen says that the solver is at work" {
  expect app_for([2, 4, 4]).render("s").contains("Thinking")
}

test "a key that's typed while the solver is at work comes after its answer" {
  expect screen_after([2, 3, 12], "xa").contains("Well called!")
}

test "eight plates fit on a standard screen with their poles, and sixteen without" {
  eight = screen_after(List.filled(8, 20), "")
  expect eight.contains("┴") and eight.contains("press x.") and eight.contains("q quit")

  sixteen = screen_after(List.filled(max_plates, 20), "")
  expect sixteen.contains(" P ") and sixteen.contains("press x.") and sixteen.contains("q quit")
}

test "any keys can be typed on any screen" (choices: List<u8>, columns: u8, rows: u8) {
  keys =
    choices.map(choice => ["a", "b", "c", "d", "p", "u", "r", "?", "x", "s"][choice % 10]).join("")
  _ = screen_after([3, 4, 5, 8], keys, (columns, rows))
}

test "a stopped question and the keys behind it leave no trace" (
  before: [u8; 4],
  dropped: [u8; 2],
  later: [u8; 3],
) {
  var patient = App.new(Game.new(game.levels, 0, 1 << 24))
  heading = copy patient.settle(keys_from(before)).lines()[0]

  var stopper = copy patient
  question = each("?", "x", "s")
  expect stopper.render(question + keys_from(dropped)).contains("Thinking")
  begun = Desk.take_question() else panic("one was asked")
  _ = stopper.render("\x1b")
  Desk.put_answer(begun.answered())  // The search may end before it notices.

  stopped = stopper.settle("")
  expect stopped.lines().has("Stopped.") and stopped.lines()[0] == heading

  // Winning shows whether the question counted as help.
  for keys in ["u{keys_from(later)}", "rabac", question] {
    expect stopper.settle(keys) == patient.settle(keys)
  }
}

test "a short screen shows the hint" {
  var app = App.new(Game.new(game.levels, 12, 1 << 24))
  text = app.settle("?", (80, 12))
  expect text.contains("Try F.") and text.contains("Grand Finale") and text.contains("q quit")
}
