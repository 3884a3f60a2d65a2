import ./act { Period }
import ./game { Level }

// Returns the text on a screen of this size after these keys are typed.
fn screen_after(periods: [Period], keys: Str, size: (Int, Int) = (80, 24)) -> Text {
  var app = App.new(Game.new([Level { title: "Test", periods }], 0, 1 << 24))
  var session = ui.Session.new(size)
  session.send_keys(keys)
  frame = session.render((edit provider) => with ui.View = edit provider { show(edit app) })
  frame.text()
}

test "capitals touch plates too, and other keys cost no beat" {
  expect screen_after([5, 5, 5], "Adz1 b").contains("beat 2")
}

test "the screen says that the solver is at work" {
  expect screen_after([2, 4, 4], "s").contains("Thinking")
}

test "a key that's typed while the solver is at work comes after its answer" {
  expect screen_after([2, 3, 12], "xa").contains("Well called!")
}

test "eight plates fit on a standard screen with their poles, and sixteen without" {
  eight = screen_after(List.filled(8, 20), "")
  expect eight.contains("┴") and eight.contains("press x.") and eight.contains("q quit")

  sixteen = screen_after(List.filled(max_plates, 20), "")
  expect sixteen.contains(" P ") and sixteen.contains("press x.") and sixteen.contains("q quit")
}

test "any keys can be typed on any screen" (choices: List<u8>, columns: u8, rows: u8) {
  keys =
    choices.map(choice => ["a", "b", "c", "d", "p", "u", "r", "?", "x", "s"][choice % 10]).join("")
  _ = screen_after([3, 4, 5, 8], keys, (columns, rows))
}
