// Where the player waits while a book is made on a helper thread. The game takes over the same
// screen, so no key is lost between the two.
import cores
import extra/term_ui as ui
import ./backstage
import ./book { Edition }
import ./game { Game, Level, LevelNumber }
import ./view { App }

// What's to be played.
pub type Bill = levels(List<Level>) | book(Edition)

// With no `level`, the game starts at the first.
pub data Order { bill: Bill, level: LevelNumber?, max_bytes: Size }

pub type Visit = waiting(Order) | playing(App) | turned_away(Refusal)

pub type Refusal = undecided | past_the_end(levels: Size)

// Where the book's maker leaves what comes next for the screen.
pub shared port BookBox = Contents { deliver, collect }

default BookBox = Contents {}

type Contents { next: Visit? = none }

fn Contents.deliver(edit self, take next: Visit) {
  @next = next
  backstage.changed.wake_all()
}

fn Contents.collect(edit self) -> Visit? { @next.take() }

// Gives up if its task is canceled.
pub fn make_book(order: Order) {
  if cores.compute(() => order.filled()) is some(next) { BookBox.deliver(next) }
}

// Sets up the game. For a book, that means making all of it, which can take seconds.
pub fn Order.filled(self) -> Visit {
  levels = match @bill {
    :levels(given) => given
    :book(edition) => {
      puzzles = book.make(edition, @max_bytes) else return :turned_away(:undecided)
      game.book_levels(puzzles)
    }
  }

  level = @level else 1
  if level > levels.size { return :turned_away(:past_the_end(levels.size)) }

  :playing(App.new(Game.new(levels, level - 1, @max_bytes, is_book: @bill is :book(_))))
}

pub fn show(edit visit: Visit) {
  if BookBox.collect() is some(next) { visit = next }
  match edit visit {
    :waiting(_) => show_wait()
    :playing(app) => view.show(edit app)
    :turned_away(_) => ui.quit()
  }
}

fn show_wait() {
  ui.text("Making the book…")
  ui.on_event(event => {
    :key(:char('q' | 'Q') | :escape, :plain) = event else return false
    ui.quit()
    true
  })
}
