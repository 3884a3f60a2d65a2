// Types keys into a game and reads its screen, for the tests of the view and the commentary.
import extra/term_ui as ui
import ./act { Period }
import ./backstage { QuestionBox }
import ./game { Game, Level }
import ./view { App }

pub data Player { app: App }

pub fn Player.new(take game: Game) -> Player { Player { app: App.new(game) } }

pub fn player_for(periods: [Period], max_bytes: Size = 1 << 24) -> Player {
  Player.new(Game.new([Level { title: "Test", periods }], 0, max_bytes))
}

// Returns the text on a screen of this size just after these keys are typed.
pub fn Player.render(edit self, keys: Str, size: (Int, Int) = (80, 24)) -> Text {
  var session = ui.Session.new(size)
  session.send_keys(keys)
  frame = session.render((edit provider) => with ui.View = edit provider { view.show(edit @app) })
  frame.text()
}

// The same, once the solver has answered every question.
pub fn Player.settle(edit self, keys: Str, size: (Int, Int) = (80, 24)) -> Text {
  var text = @render(keys, size)
  while QuestionBox.take_question() is some(question) {
    QuestionBox.put_answer(question.answered())
    text = @render("", size)
  }

  text
}

// The rows below the chart's heading that aren't blank.
pub fn below_heading(screen: Str) -> List<Str> {
  lines = screen.lines()
  heading = lines.find_where(line => line.contains("│ ahead")) else panic("there's a chart")
  lines[heading + 1..].filter(line => not line.is_blank())
}

// Types the keys, and returns the game's answer, on a screen that's too wide to wrap it. That's
// between the chart's rows, which each have a line, and the row of keys.
pub fn Player.reply(edit self, keys: Str) -> Text {
  screen = @settle(keys, (250, 60))
  words = below_heading(screen).filter(line => not line.contains("│"))
  words[..words.size - 1].join("\n")
}
