import ./helpers { performed }

test "a touch gives a plate its whole period again, and costs the others a beat" {
  performance = performed([2, 4, 5], [1, 0])
  expect [0, 1, 2].map(plate => performance.time_left(plate)) == [2, 3, 3]
}

test "a plate can be caught on the last beat of its period, and not after it" {
  expect not performed([3, 9], [1, 1, 0]).has_crashed()
  expect performed([3, 9], [1, 1, 1]).has_crashed()
  expect performed([3, 9], [1, 1, 1, 0]).touches == [1, 1, 1]
}

test "going back a beat undoes a crash" {
  expect performed([3, 9], [1, 1, 1]).after(2) == performed([3, 9], [1, 1])
}

test "a routine is found as soon as one lap of it has been played" {
  expect performed([2, 4, 4], [0, 1, 0]).closing_routine() is none
  expect performed([2, 4, 4], [0, 1, 0, 2]).closing_routine() == [0, 1, 0, 2]
  expect performed([3, 9], [0, 0, 0, 1]).closing_routine() == [0, 1]
}
