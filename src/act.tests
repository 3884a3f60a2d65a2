test "plates are named by letters" {
  expect [0, 1, 25, 26, 27, 701, 702].map(plate => plate_name(plate)).join(" ")
    == "A B Z AA AB ZZ AAA"
}

test "a routine has to touch each plate within its period" {
  expect is_endless([2, 4, 4], [0, 1, 0, 2])
  expect is_endless([1], [0])
  expect not is_endless([2, 3, 4], [0, 1, 0, 2])
}

test "the gap from the end of a routine to its start counts" {
  expect is_endless([4, 3], [1, 0, 0, 1, 0, 0])
  expect not is_endless([4, 3], [0, 1, 0, 1, 0, 0])
}

test "a plate that's never touched falls, however long its period is" {
  expect not is_endless([2, Int.max_value()], [0, 0])
  expect not is_endless([2], [])
}
