// Reads the command line, and refuses a bad one.
//
// plates [play [--level N | PERIODS...]]
// plates play --book N [--longest P] [--level K]
// plates solve PERIODS... [--bar B]
// plates book N [--longest P] [--answers]
import cli
import ./act { Period }
import ./bars { Bar, max_bar, min_bar }
import ./book { BookNumber, Edition, max_period }
import ./foyer { Bill, Order }
import ./game { Level, LevelNumber }
import ./view

// What a good command line asks for.
pub type Request =
  | play(Order)
  | solve(periods: List<Period>, bar: Bar?, max_bytes: Size)
  | book(Edition, has_answers: Bool, max_bytes: Size)

// The Plate Spinning Act: one hand, one touch a beat, and every plate has its own period.
data Options {
  memory: Mebibytes = 512,  // the solver's memory limit, in MiB
  command: Command?,
}

type Command =
  // play the levels (the default), a book, or an act of your own
  | play(periods: List<Period>, Play)
  | solve(periods: Periods, Solve)  // find an endless routine, or show that there's none
  | book(plates: BookNumber, Book)  // print the acts of this many plates that hang on a single beat

data Play {
  level: LevelNumber?,  // the level to start at
  book: BookNumber?,    // play the book of this many plates
  longest: Int?,        // the longest period in the book (20 by default)
}

data Solve {
  bar: Text?,  // print the routine in bars of B beats (2 to 16), going on until it's safe to repeat
}

data Book {
  longest: Int?,  // the longest period in the book (20 by default)
  answers: Bool,  // say whether each puzzle is endless or doomed
}

type Periods = List<Period> where it.size > 0

// The upper bound is the most that can be counted in bytes.
type Mebibytes = Int where 1 <= it < 1 << 36

Options is cli.Cli { memory as "--memory MIB", command as "COMMAND" }

Play is cli.Cli {
  level as "--level N", book as "--book PLATES", longest as "--longest P"
}

Solve is cli.Cli { bar as "--bar B" }
Book is cli.Cli { longest as "--longest P" }

pub fn read() -> Request {
  options = cli.read<Options>("plates")
  max_bytes = options.memory << 20
  match options.command {
    none => :play(Order { bill: :levels(game.levels), level: none, max_bytes })
    some(:play(periods, choices)) =>
      :play(Order { bill: bill_of(periods, choices), level: choices.level, max_bytes })
    some(:solve(periods, choices)) => :solve(periods, bar_of(choices), max_bytes)
    some(:book(plates, choices)) =>
      :book(edition_of(plates, choices.longest), choices.answers, max_bytes)
  }
}

fn bill_of(periods: [Period], choices: Play) -> Bill {
  if choices.book is some(plates) {
    if not periods.is_empty() { fail cli.invalid("plates", "give either --book or periods") }
    return :book(edition_of(plates, choices.longest))
  }

  if choices.longest is not none { fail cli.invalid("plates", "--longest needs --book") }
  if periods.is_empty() { return :levels(game.levels) }

  if periods.size > view.max_plates {
    fail cli.invalid("plates", "there are only keys for {view.max_plates} plates")
  }

  if choices.level is not none { fail cli.invalid("plates", "give either --level or periods") }
  :levels([Level { title: "Your Own Act", periods }])
}

// B is read here, since cli would refuse one that's too big for an Int without giving the range.
fn bar_of(choices: Solve) -> Bar? {
  text = try choices.bar
  if text.to_int() is some(beats) and Bar.of(beats) is some(bar) { return bar }
  fail cli.invalid("plates", "--bar has to be from {min_bar} to {max_bar}")
}

fn edition_of(plates: BookNumber, longest: Int?) -> Edition {
  period = longest else max_period
  if not (plates <= period <= max_period) {
    fail cli.invalid("plates", "--longest has to be from {plates} to {max_period}")
  }

  Edition { plates, longest: period }
}
