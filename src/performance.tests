import ./helpers { performed }

test "a touch gives a plate its whole period again, and costs the others a beat" {
  performance = performed([2, 4, 5], [1, 0])
  expect [0, 1, 2].map(plate => performance.time_left(plate)) == [2, 3, 3]
}

test "a plate can be caught on the last beat of its period, and not after it" {
  expect not performed([3, 9], [1, 1, 0]).has_crashed()
  expect performed([3, 9], [1, 1, 1]).has_crashed()
  expect performed([3, 9], [1, 1, 1, 0]).touches == [1, 1, 1]
}

test "going back a beat undoes a crash" {
  expect performed([3, 9], [1, 1, 1]).after(2) == performed([3, 9], [1, 1])
}

test "a routine is found as soon as one lap of it has been played" {
  expect performed([2, 4, 4], [0, 1, 0]).closing_routine() is none
  expect performed([2, 4, 4], [0, 1, 0, 2]).closing_routine() == [0, 1, 0, 2]
  expect performed([3, 9], [0, 0, 0, 1]).closing_routine() == [0, 1]
}

// Any work that grows with the square of this many touches runs out of steps.
const long_show = 100_000

// The quick plates take turns. The slow one, which is last, is touched once or never.
test "a touch is quick however long the performance is" (quick_seed: u8, slow_touch: u16?) {
  quick = 1 + quick_seed % 4
  var touches: List<Plate> = List.filled_by(long_show, beat => beat % quick)
  if slow_touch is some(beat) { touches.insert(Int(beat) + quick, quick) }

  periods = List.filled(quick, Period(quick + 1)) + [2 * long_show]
  var performance = Performance { periods, touches }
  performance.touch(long_show % quick)
  expect not performance.has_crashed()
  expect (performance.closing_routine() is none) == (slow_touch is none)
}
