import ./helpers { fresh }

test "a state is found just if a bound on its shelf covers it" (seeds: List<(u8, u8, Bool)>) {
  packing = Layout.new(fresh([254, 255]))
  var dead = DeadEnds.new(), added = List<(u64, Bound)>()

  // None of the first 50 covers another, so they fill several blocks.
  for (low, high, is_second) in List.filled_by(50, i => (u8(5 * i), u8(250 - 5 * i), false))
      + seeds {
    (shelf, word) = (u64(1 + Int(is_second)), u64(low | 1) + 256 * u64(high | 1))
    if dead.find(packing, shelf, word) is some(bound) {
      expect added.has((shelf, bound)) and packing.covers(bound, word)
    } else {
      expect not added.any(
        ((its_shelf, bound)) => its_shelf == shelf and packing.covers(bound, word)
      )
      dead.add(packing, shelf, word)
      added.push((shelf, word))
    }
  }

  for (shelf, word) in added { expect dead.find(packing, shelf, word) is not none }
}

test "a bound takes the room of one that it covers" {
  packing = Layout.new(fresh([1000]))
  var dead = DeadEnds.new()
  for time_left in 1..=1000 { dead.add(packing, 1, u64(time_left)) }
  expect dead.blocks.size == 1
}

test "a block's link isn't taken for a bound" {
  packing = Layout.new(fresh([1000]))
  var dead = DeadEnds.new()
  dead.add(packing, 1, 5)
  expect dead.find(packing, 1, 6) is none
}
