// What the screen shows, and what each key does.
import extra/term_ui as ui
import extra/tui { Run, Style }
import ./backstage { QuestionBox }
import ./commentary
import ./game { Game, Star }
import ./round { Action }
import ./stage { Row }
import ./wording

// The keys a to p touch plates, and the commands use later letters.
pub const max_plates = 16

// How many of a book's puzzles ↑ and ↓ move by.
const leap = 10

const frame_time = 120ms

// The title, the chart's heading, the commentary, the keys and the gaps between them.
const other_rows = 11

// The title, the chart's heading, and a row above and below the chart.
const frame_rows = 4

pub type App {
  game: Game,
  tick: Size = 0,
  is_thinking: Bool = false,
  waiting: Deque<tui.Key> = Deque(),  // the keys that were typed behind the solver's question
}

pub fn App.new(take game: Game) -> App { App { game } }

// This runs again after every key or timer, so the state only changes inside a handler, or for an
// answer, which can only be taken once.
pub fn show(edit app: App) {
  if QuestionBox.take_answer() is some(answered) { app.resume(answered) }
  ui.with_size((columns, rows) => draw(app, columns, rows))
  if ui.every("spin", frame_time) { app.tick += 1 }
  ui.on_event(event => {
    :key(key, :plain) = event else return false
    match key {
      :char('q' | 'Q') => ui.quit()
      :escape => if app.is_thinking { app.stop() }
      else => if app.is_thinking { app.waiting.push_back(key) } else { app.press(key) }
    }

    true
  })
}

fn App.press(edit self, key: tui.Key) {
  match key {
    :char(typed) => @type_letter(typed.lower_ascii())
    :backspace => @game.apply(:undo)
    :left => @game.move_by(-1)
    :right => @game.move_by(1)
    :up => if @game.is_book { @game.move_by(-leap) }
    :down => if @game.is_book { @game.move_by(leap) }
    :enter => @game.go_on()
    else => {}
  }
}

fn App.type_letter(edit self, typed: Char) {
  match typed {
    'a'..='p' => {
      plate = Int(typed) - 'a'
      if plate < @game.round().performance.periods.size { @game.apply(:touch(plate)) }
    }
    'u' => @game.apply(:undo)
    'r' => @game.apply(:restart)
    '?' => @ask(:hint)
    'x' => @ask(:call_doomed)
    's' => @ask(:review)
    else => {}
  }
}

fn App.ask(edit self, action: Action) {
  QuestionBox.ask(@game, action)
  @is_thinking = true
}

fn App.resume(edit self, take answered: Game) {
  @game = answered
  @is_thinking = false
  while not @is_thinking and @waiting.pop_front() is some(key) { @press(key) }
}

fn App.stop(edit self) {
  QuestionBox.withdraw()
  @is_thinking = false
  @waiting.clear()
  @game.note_stop()
}

fn draw(app: App, columns: Size, rows: Size) {
  current = app.game.round()
  plates = current.performance.periods.size
  words = if app.is_thinking { "Thinking…" } else { commentary.on(current) }
  answer: Row = [Run { text: words, style: Style { bold: current.win is not none } }]
  help = keys(app.game)

  // The words get their rows first, and the plates get what's left.
  room = max(rows - frame_rows - height(answer, columns) - height(help, columns), 0)
  put_rows([title(app.game), []])

  // The chart has all that a player needs, so a small screen goes without the poles.
  if rows >= other_rows + plates + stage.stage_height and columns >= plates * stage.narrowest_pole {
    put_rows(stage.plates_on_poles(current.performance, app.tick, columns) + [[]])
  }

  lit_beats = if current.win is some(:routine(touches)) { touches.size } else { 0 }
  put_rows(stage.chart(current.performance, lit_beats, min(columns, 80), room))
  put_rows([stage.hidden_note(max(plates - room, 0))])

  ui.styled_text(answer)
  ui.spacer()
  ui.styled_text(help)
}

// Even an empty paragraph takes a row.
fn height(paragraph: [Run], columns: Size) -> Size { max(tui.wrap(paragraph, columns).size, 1) }

fn put_rows(rows: [Row]) {
  for row in rows {
    ui.styled_text(if row.is_empty() { [Run { text: " " }] } else { row }, wraps: false)
  }
}

table star_picture(star: Star) -> Str {
  :not_won => "·"
  :helped  => "☆"
  :unaided => "★"
}

// A book has too many puzzles for a row of stars.
fn score(sitting: Game) -> Text {
  if not sitting.is_book {
    return sitting.stars.map(star => star_picture(star)).join("")
  }

  [Star.unaided, Star.helped]
    .map(kind => "{star_picture(kind)} {sitting.stars.count(star => star == kind)}")
    .join("  ")
}

fn title(sitting: Game) -> Row {
  level = sitting.levels[sitting.at]
  number = if sitting.levels.size > 1 and not sitting.is_book { "{sitting.at + 1}. " } else { "" }
  [
    Run { text: " {number}{level.title} ", style: Style { reverse: true, bold: true } },
    Run {
      text: "  load {wording.load(level.periods)}  beat {sitting.round().performance.touches.size}  ",
    },
    Run { text: score(sitting), style: Style { color: :yellow } },
  ]
}

fn keys(sitting: Game) -> Row {
  var help: List<(Str, Str)> = [
    ("?", "hint"),
    ("u", "undo"),
    ("r", "restart"),
    ("x", "it's doomed"),
    ("s", "ask solver"),
  ]
  if sitting.is_book or sitting.levels.size > 1 {
    help.push(if sitting.is_book { ("←→↑↓", "puzzle") } else { ("←→", "level") })
    if sitting.round().win is not none { help[0] = ("Enter", "next") }  // A winner needs no hint.
  }

  help.push(("q", "quit"))

  var runs = Row()
  for (key, meaning) in help {
    runs.push(Run { text: key, style: Style { bold: true } })
    runs.push(Run { text: " {meaning}  ", style: Style { dim: true } })
  }

  runs
}
