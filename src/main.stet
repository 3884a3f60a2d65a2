// Carries out a command, and chooses its exit code.
import cli
import io
import ./act { Period }
import ./bars { Bar }
import ./book { Edition }
import ./foyer { Order, Refusal, Visit }
import ./options
import ./performance { Performance }
import ./session
import ./solver
import ./undecided
import ./wording

pub fn main() -> u8 {
  request = options.read() catch e { return cli.report(e) }
  match request {
    :play(order) => play(order)
    :solve(periods, bar, max_bytes) => solve(periods, bar, max_bytes)
    :book(edition, has_answers, max_bytes) => print_book(edition, has_answers, max_bytes)
  }
}

fn play(order: Order) -> u8 {
  // A book takes a while to make, so the player waits for it on the screen.
  var visit: Visit = if order.bill is :book(_) { :waiting(order) } else { order.filled() }
  if visit is :turned_away(refusal) { return report(refusal) }

  ending = session.run(edit visit)

  // A bad level is refused even with no terminal. Only the book can show that it's bad, so in that
  // case the whole book is made here.
  if ending is :no_terminal(_) and visit is :waiting(_) and order.level is not none {
    visit = order.filled()
  }

  match ending {
    :interrupted => 130  // as a shell reports Ctrl-C
    _ if visit is :turned_away(refusal) => report(refusal)
    :no_terminal(reason) => io.report(1, "plates: can't use the terminal: {reason}")
    :quit => 0
  }
}

// Either answer is a success. The code for no answer is 3, since 2 is for a bad command line.
fn solve(periods: [Period], bar: Bar?, max_bytes: Size) -> u8 {
  answer = solver.solve(Performance.new(periods), max_bytes)
  wording.write_report(periods, answer, bar, piece => Stdout.write(piece))
  if answer.verdict is :undecided(_) { 3 } else { 0 }
}

fn print_book(edition: Edition, has_answers: Bool, max_bytes: Size) -> u8 {
  puzzles = book.make(edition, max_bytes) else return report(:undecided)
  Console.print(wording.listing(puzzles, has_answers))
  0
}

fn report(refusal: Refusal) -> u8 {
  match refusal {
    :past_the_end(levels) =>
      cli.report(cli.invalid("plates", "--level has to be from 1 to {levels}"))
    :undecided => {
      Console.print(undecided.sentence(:memory))
      3
    }
  }
}
