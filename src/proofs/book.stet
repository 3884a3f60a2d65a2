part of book

// These are some of the book's puzzles that begin with `start`, each once and with its true answer.
spec fn are_from(edition: Edition, start: [Period], puzzles: [Puzzle]) -> Bool {
  puzzles.all_distinct(puzzle => puzzle.periods) and every puzzle in puzzles {
    start.is_prefix_of(puzzle.periods)
      and edition.holds(puzzle.periods)
      and puzzle.is_doomed == is_doomed_act(puzzle.periods)
  }
}

spec fn are_all_from(edition: Edition, start: [Period], puzzles: [Puzzle]) -> Bool {
  are_from(edition, start, puzzles) and every periods: List<Period> {
    if start.is_prefix_of(periods) and edition.holds(periods) { has_act(puzzles, periods) }
  }
}

// The same, for just those whose next period is less than `next`.
spec fn are_all_below(edition: Edition, start: [Period], next: Int, puzzles: [Puzzle]) -> Bool {
  are_from(edition, start, puzzles)
    and (every puzzle in puzzles { is_below(start, next, puzzle.periods) })
    and every periods: List<Period> {
      if is_below(start, next, periods) and edition.holds(periods) { has_act(puzzles, periods) }
    }
}

spec fn is_below(start: [Period], next: Int, periods: [Period]) -> Bool {
  start.is_prefix_of(periods) and start.size < periods.size and periods[start.size] < next
}

proof fn none_is_overloaded(edition: Edition, start: [Period]) {
  require start.sum(period => full_load / period) > full_load
  claim are_all_from(edition, start, [])

  prove every periods: List<Period> {
    if start.is_prefix_of(periods) { not edition.holds(periods) }
  } by {
    prove periods == start + periods[start.size..]
    prove periods[start.size..].sum(period => full_load / period) >= 0
  }
}

proof fn one_more_period(
  edition: Edition,
  start: [Period],
  next: Period,
  earlier: [Puzzle],
  more: [Puzzle],
) {
  require are_all_below(edition, start, next, earlier), are_all_from(edition, start + [next], more)
  claim are_all_below(edition, start, next + 1, earlier + more)

  prove every puzzle in more {
    is_below(start, next + 1, puzzle.periods) and puzzle.periods[start.size] == next
  }

  prove (earlier + more).all_distinct(puzzle => puzzle.periods)
  prove are_from(edition, start, earlier + more)
  prove every periods: List<Period> {
    if is_below(start, next + 1, periods) and edition.holds(periods) {
      has_act(earlier + more, periods)
    }
  } by {
    if periods[start.size] == next {
      prove (start + [next]).is_prefix_of(periods)
      prove has_act(more, periods)
    } else {
      prove has_act(earlier, periods)
    }
  }
}

proof fn no_period_is_left(edition: Edition, start: [Period], puzzles: [Puzzle]) {
  require start.size < edition.plates, are_all_below(edition, start, edition.longest + 1, puzzles)
  claim are_all_from(edition, start, puzzles)
}

proof fn one_period_differs(periods: [Period], plate: Int, changed: [Period]) {
  require 0 <= plate < periods.size, changed.size == periods.size
  require every other in 0..periods.size { other == plate or changed[other] == periods[other] }
  claim is_doomed_act(changed) == is_doomed_with(periods, plate, changed[plate])

  spin = fate.Spin { period: changed[plate], time_left: changed[plate] }
  prove fate.at_start(changed) == fate.at_start(periods).with_item_at(plate, spin)
}

proof fn sorting_makes_the_book(edition: Edition, found: [Puzzle], sorted: [Puzzle]) {
  require are_all_from(edition, [], found), is_permutation(sorted, found)
  require every at in 1..sorted.size {
    not comes_before(sorted[at].periods, sorted[at - 1].periods)
  }

  claim is_book(edition, sorted)

  permutation_has_same_items(sorted, found)
  permutation_distinct(sorted, found, puzzle => puzzle.periods)
  prove every at in 1..sorted.size { sorted[at - 1].periods != sorted[at].periods }
  prove every at in 1..sorted.size { comes_before(sorted[at - 1].periods, sorted[at].periods) }
}
