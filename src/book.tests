import ./helpers { all_acts, plenty }
import ./plain

// A book as README.md words it, by the plain search.
fn plain_book(plates: Size, longest: Int) -> List<Puzzle> {
  var puzzles = List<Puzzle>()
  for periods in all_acts(plates, longest).sorted_by(periods => periods.sum()) {
    var product = 1
    for period in periods { product *= period }
    if periods.sum(period => product / period) > product { continue }

    is_endless = plain.can_last(periods, periods)
    hangs = every picked in 0..plates {
      other = List.filled_by(plates, plate => {
        periods[plate] + if plate != picked { 0 } else if is_endless { -1 } else { 1 }
      })

      plain.can_last(other, other) != is_endless
    }

    if hangs { puzzles.push(Puzzle { periods, is_doomed: not is_endless }) }
  }

  puzzles
}

test "small books agree with the plain search" {
  (plates, longest) = each((3, 3), (3, 20), (4, 4), (4, 7), (4, 12), (5, 8), (5, 9), (6, 7))
  expect make(Edition { plates, longest }, plenty) == plain_book(plates, longest)
}

test "books 3 to 6 have 2, 7, 29 and 137 puzzles" {
  (plates, length) = each((3, 2), (4, 7), (5, 29), (6, 137))
  expect make(Edition { plates, longest: 20 }, plenty)?.size == length
}

test "a lower longest period only leaves out the puzzles that pass it" {
  whole = make(Edition { plates: 5, longest: 20 }, plenty) else panic("there's plenty of memory")
  for longest in 5..20 {
    expect make(Edition { plates: 5, longest }, plenty)
      == whole.filter(puzzle => puzzle.periods[4] <= longest)
  }
}

test "any memory limit gives the whole book or none" {
  edition = Edition { plates: 5, longest: 11 }
  whole = make(edition, plenty)
  books = List.filled_by(100, step => make(edition, 100 * step))
  expect books.all(made => made is none or made == whole)
  expect books[15] is none and books[99] is not none
}
