part of book

// These are some of the book's puzzles that begin with `start`, each once and with its true answer.
spec fn are_from(edition: Edition, start: [Period], puzzles: [Puzzle]) -> Bool {
  puzzles.all_distinct(puzzle => puzzle.periods) and every puzzle in puzzles {
    start.is_prefix_of(puzzle.periods)
      and edition.holds(puzzle.periods)
      and puzzle.is_doomed == is_doomed_act(puzzle.periods)
  }
}

spec fn are_all_from(edition: Edition, start: [Period], puzzles: [Puzzle]) -> Bool {
  are_from(edition, start, puzzles) and every periods: List<Period> {
    if start.is_prefix_of(periods) and edition.holds(periods) { has_act(puzzles, periods) }
  }
}

// The same, for just those whose next period is less than `next`.
spec fn are_all_below(edition: Edition, start: [Period], next: Int, puzzles: [Puzzle]) -> Bool {
  are_from(edition, start, puzzles)
    and (every puzzle in puzzles { is_below(start, next, puzzle.periods) })
    and every periods: List<Period> {
      if is_below(start, next, periods) and edition.holds(periods) { has_act(puzzles, periods) }
    }
}

spec fn is_below(start: [Period], next: Int, periods: [Period]) -> Bool {
  start.is_prefix_of(periods) and start.size < periods.size and periods[start.size] < next
}

proof fn sorting_makes_the_book(edition: Edition, found: [Puzzle], sorted: [Puzzle]) {
  require are_all_from(edition, [], found), is_permutation(sorted, found)
  require every at in 1..sorted.size {
    not comes_before(sorted[at].periods, sorted[at - 1].periods)
  }

  claim is_book(edition, sorted)
}
