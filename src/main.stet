// plates [play [--level N | PERIODS...]]
// plates play --book N [--longest P] [--level K]
// plates solve PERIODS... [--bar B]
// plates book N [--longest P] [--answers]
import cli
import io
import screen_io { ScreenIo }
import tasks
import terminal
import extra/term_ui as ui
import ./act { Period }
import ./backstage
import ./bars { Bar }
import ./book { Edition }
import ./foyer { Order, Refusal, Visit }
import ./game { Game, Level, LevelNumber }
import ./performance { Performance }
import ./solver
import ./undecided
import ./view { App }
import ./wording

// The Plate Spinning Act: one hand, one touch a beat, and every plate has its own period.
data Options {
  memory: Mebibytes = 512,  // the solver's memory limit, in MiB
  command: Command?,
}

type Command =
  // play the levels (the default), a book, or an act of your own
  | play(periods: List<Period>, Play)
  | solve(periods: Periods, Solve)  // find an endless routine, or show that there's none
  | book(plates: BookNumber, Book)  // print the acts of this many plates that hang on a single beat

data Play {
  level: LevelNumber?,  // the level to start at
  book: BookNumber?,    // play the book of this many plates
  longest: Int?,        // the longest period in the book (20 by default)
}

data Solve {
  bar: Text?,  // print the routine in bars of B beats (2 to 16), going on until it's safe to repeat
}

data Book {
  longest: Int?,  // the longest period in the book (20 by default)
  answers: Bool,  // say whether each puzzle is endless or doomed
}

type BookNumber = Int where book.min_plates <= it <= book.max_plates, "has to be from 3 to 8"
type Periods = List<Period> where it.size > 0

// The upper bound is the most that can be counted in bytes.
type Mebibytes = Int where 1 <= it < 1 << 36

Options is cli.Cli { memory as "--memory MIB", command as "COMMAND" }

Play is cli.Cli {
  level as "--level N", book as "--book PLATES", longest as "--longest P"
}

Solve is cli.Cli { bar as "--bar B" }
Book is cli.Cli { longest as "--longest P" }

// How long the program has to finish after a signal such as SIGTERM.
const time_to_stop = 5s

fn play(periods: [Period], choices: Play, max_bytes: Size) -> u8 {
  var visit = visit_for(periods, choices, max_bytes) catch e { return cli.report(e) }
  if visit is :turned_away(refusal) { return report(refusal) }

  ending = run_on_screen(edit visit) catch e {
    // A bad level is refused even with no terminal, and only the book can show that it's bad.
    if choices.level is not none
        and visit is :waiting(order)
        and order.filled() is :turned_away(refusal) {
      return report(refusal)
    }

    return io.report(1, "plates: can't use the terminal: {e}")
  }

  match ending {
    :quit => if visit is :turned_away(refusal) { report(refusal) } else { 0 }
    :interrupted => 130  // as a shell reports Ctrl-C
  }
}

fn visit_for(periods: [Period], choices: Play, max_bytes: Size) -> Visit {
  level = choices.level else 1
  if choices.book is some(plates) {
    if not periods.is_empty() { fail cli.invalid("plates", "give either --book or periods") }
    return :waiting(Order { edition: edition_of(plates, choices.longest), level, max_bytes })
  }

  if choices.longest is not none { fail cli.invalid("plates", "--longest needs --book") }
  if periods.size > view.max_plates {
    fail cli.invalid("plates", "there are only keys for {view.max_plates} plates")
  }

  if choices.level is not none and not periods.is_empty() {
    fail cli.invalid("plates", "give either --level or periods")
  }

  levels: List<Level> = if periods.is_empty() {
    game.levels
  } else {
    [Level { title: "Your Own Act", periods }]
  }

  if level > levels.size { return :turned_away(:past_the_end(levels.size)) }
  :playing(App.new(Game.new(levels, level - 1, max_bytes)))
}

fn run_on_screen(edit visit: Visit) -> ui.Ending {
  awaited: Order? = if visit is :waiting(order) { order } else { none }
  (ending, received) = terminal.full_screen(time_to_stop, screen => with ScreenIo = screen.io() {
    tasks.cancel_when(
      () => run_view(edit visit),
      () => {
        if awaited is some(order) { foyer.make_book(order) }
        backstage.answer_questions()
      },
    )
  })

  if received is some(signal) { Signals.exit_with_signal(signal) }
  ending
}

fn run_view(edit visit: Visit) -> ui.Ending {
  // With Alt, a key that came just after Esc would hide both of them. Keys may be waiting behind an
  // answer, so it isn't held back for the next frame.
  options = ui.Options { uses_alt: false, redraw_on: backstage.changed, frame_interval: 0ms }
  ui.run(edit visit, options, (edit draft, edit provider) => with ui.View = edit provider {
    foyer.show(edit draft)
  })
}

// Either answer is a success. The code for no answer is 3, since 2 is for a bad command line.
fn solve(periods: [Period], choices: Solve, max_bytes: Size) -> u8 {
  bar = bar_of(choices) catch e { return cli.report(e) }
  answer = solver.solve(Performance.new(periods), max_bytes)
  wording.write_report(periods, answer, bar, piece => Stdout.write(piece))
  if answer.verdict is :undecided(_) { 3 } else { 0 }
}

// B is read here, since cli would refuse one that's too big for an Int without giving the range.
fn bar_of(choices: Solve) -> Bar? {
  text = try choices.bar
  if text.to_int() is some(beats) and Bar.of(beats) is some(bar) { return bar }
  fail cli.invalid("plates", "--bar has to be from 2 to 16")
}

fn edition_of(plates: BookNumber, longest: Int?) -> Edition {
  period = longest else book.max_period
  if not (plates <= period <= book.max_period) {
    fail cli.invalid("plates", "--longest has to be from {plates} to {book.max_period}")
  }

  Edition { plates, longest: period }
}

fn print_book(plates: BookNumber, choices: Book, max_bytes: Size) -> u8 {
  edition = edition_of(plates, choices.longest) catch e { return cli.report(e) }
  puzzles = book.make(edition, max_bytes) else return report(:undecided)
  Console.print(wording.listing(puzzles, choices.answers))
  0
}

fn report(refusal: Refusal) -> u8 {
  match refusal {
    :past_the_end(levels) =>
      cli.report(cli.invalid("plates", "--level has to be from 1 to {levels}"))
    :undecided => {
      Console.print(undecided.sentence(:memory))
      3
    }
  }
}

pub fn main() -> u8 {
  options = cli.read<Options>("plates") catch e { return cli.report(e) }
  max_bytes = options.memory << 20
  match options.command {
    none => play([], Play { level: none, book: none, longest: none }, max_bytes)
    some(:play(periods, choices)) => play(periods, choices, max_bytes)
    some(:solve(periods, choices)) => solve(periods, choices, max_bytes)
    some(:book(plates, choices)) => print_book(plates, choices, max_bytes)
  }
}
