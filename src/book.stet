// Puzzle books, which hold the acts that hang on a single beat.
part proofs/book

import ./act { Period }
import ./fate { is_doomed_act }
import ./ledger { Ledger }

pub const min_plates = 3
pub const max_plates = ledger.max_plates
pub const max_period = 20

// A condition's message can't name a constant, so options.tests checks this one against the limits.
pub type BookNumber = Int where min_plates <= it <= max_plates, "has to be from 3 to 8"

// Every period divides this many beats, so loads that are counted in them are exact.
const full_load = 232_792_560

claim every period in 1..=max_period { full_load % period == 0 }

// Which book is meant.
pub data Edition { plates: Size, longest: Period }
  where min_plates <= plates <= max_plates and plates <= longest <= max_period

pub data Puzzle { periods: List<Period>, is_doomed: Bool }

pub spec fn Edition.holds(self, periods: [Period]) -> Bool {
  periods.size == @plates
    and (every plate in 1..periods.size { periods[plate - 1] <= periods[plate] })
    and (every period in periods { period <= @longest })
    and periods.sum(period => full_load / period) <= full_load
    and hangs_on_a_beat(periods)
}

pub spec fn hangs_on_a_beat(periods: [Period]) -> Bool {
  if is_doomed_act(periods) {
    every plate in 0..periods.size { not is_doomed_with(periods, plate, periods[plate] + 1) }
  } else {
    every plate in 0..periods.size { is_doomed_with(periods, plate, periods[plate] - 1) }
  }
}

// Whether the act would be doomed if the plate had this period instead.
pub spec fn is_doomed_with(periods: [Period], plate: Int, period: Int) -> Bool {
  require 0 <= plate < periods.size

  fate.is_doomed(fate.at_start(periods)
    .with_item_at(plate, fate.Spin { period, time_left: period }))
}

pub spec fn comes_before(a: [Period], b: [Period]) -> Bool {
  a.sum() < b.sum() or (a.sum() == b.sum() and a < b)
}

// The order is strict, so no act comes twice.
pub spec fn is_book(edition: Edition, puzzles: [Puzzle]) -> Bool {
  (every puzzle in puzzles {
    edition.holds(puzzle.periods) and puzzle.is_doomed == is_doomed_act(puzzle.periods)
  })
    and (every periods: List<Period> {
      if edition.holds(periods) { has_act(puzzles, periods) }
    })
    and every at in 1..puzzles.size { comes_before(puzzles[at - 1].periods, puzzles[at].periods) }
}

pub spec fn has_act(puzzles: [Puzzle], periods: [Period]) -> Bool {
  any puzzle in puzzles { puzzle.periods == periods }
}

// Returns none if there's too little memory to be sure of the whole book.
pub fn make(edition: Edition, max_bytes: Size) -> List<Puzzle>? {
  claim if result is some(puzzles) { is_book(edition, puzzles) }

  var ledger = Ledger.new(edition.plates, edition.longest + 1, max_bytes)
  var puzzles = try puzzles_from(edition, [], edit ledger)
  spec found = puzzles
  puzzles.sort_by(puzzle => (puzzle.periods.sum(), puzzle.periods[..]))
  proof sorting_makes_the_book(edition, found, puzzles)
  puzzles
}

// Returns the book's puzzles whose periods begin with `start`.
fn puzzles_from(edition: Edition, start: [Period], edit ledger: Ledger) -> List<Puzzle>? {
  proved require start.size <= edition.plates and start.is_sorted()
  proved require every period in start { period <= edition.longest }
  claim if result is some(puzzles) { are_all_from(edition, start, puzzles) }

  var puzzles = List<Puzzle>()
  if start.sum(period => full_load / period) > full_load { return puzzles }

  if start.size < edition.plates {
    for period in (start.last() else 1)..edition.longest + 1 {
      invariant are_all_below(edition, start, period, puzzles)

      more = try puzzles_from(edition, start + [period], edit ledger)
      puzzles.append(more)
    }
  } else {
    is_doomed = try ledger.is_doomed(start)
    if try is_puzzle(start, is_doomed, edit ledger) {
      puzzles.push(Puzzle { periods: start, is_doomed })
    }
  }

  puzzles
}

fn is_puzzle(periods: [Period], is_doomed: Bool, edit ledger: Ledger) -> Bool? {
  proved require is_doomed == is_doomed_act(periods)
  claim if result is some(answer) { answer == hangs_on_a_beat(periods) }

  step = if is_doomed { 1 } else { -1 }

  // A beat is least likely to matter to the slowest plate, so most acts are ruled out at once.
  for plate in reverse 0..periods.size {
    invariant every tried in plate..periods.size {
      is_doomed != is_doomed_with(periods, tried, periods[tried] + step)
    }

    var changed = copy periods
    changed[plate] += step
    if (try ledger.is_doomed(changed)) == is_doomed { return false }
  }

  true
}
