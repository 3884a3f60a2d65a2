// The plain exhaustive search that the solver is compared with. It's written from the spec, with no
// packing, no shortcuts and none of the program's code.

// Returns the time that each plate has left after a touch, or none if one falls.
fn after_touch(periods: [Int], times: [Int], touched: Int) -> List<Int>? {
  next = List.filled_by(times.size, i => if i == touched { periods[i] } else { times[i] - 1 })
  if next.has(0) { none } else { next }
}

// Lists every position that can be reached, and then strikes out those that lead nowhere.
pub fn can_last(periods: [Int], times: [Int]) -> Bool {
  var positions: List<List<Int>> = [copy times], numbers = Map.of_pairs([(copy times, 0)])
  var successors = List<List<Int>>()
  while successors.size < positions.size {
    var own = List<Int>()
    for touched in 0..periods.size {
      next = after_touch(periods, positions[successors.size], touched) else continue
      number = numbers.get_or_insert(next, positions.size)
      if number == positions.size { positions.push(next) }
      own.push(number)
    }

    successors.push(own)
  }

  var is_alive = List.filled(positions.size, true), has_changed = true
  while has_changed {
    has_changed = false
    for number, own in reverse successors {
      if is_alive[number] and not own.any(next => is_alive[next]) {
        is_alive[number] = false
        has_changed = true
      }
    }
  }

  is_alive[0]
}

// Whether the opening and three laps of the routine drop nothing, and each lap touches every plate.
pub fn survives(periods: [Int], times: [Int], opening: [Int], routine: [Int]) -> Bool {
  var position = copy times
  for touched in opening + routine + routine + routine {
    position = after_touch(periods, position, touched) else return false
  }

  Set.of(routine) == Set.of(List.filled_by(periods.size, plate => plate))
}

test "the plain search knows the textbook cases" {
  expect can_last([2, 4, 4], [2, 4, 4]) and can_last([3, 3, 3], [3, 3, 3])
  expect not can_last([2, 3, 12], [2, 3, 12]) and not can_last([3, 3], [1, 1])
}
