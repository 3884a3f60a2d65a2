import ./helpers { timers_from }
import ./layout { Timer }

// Takes each plate as (period, time left).
fn moves_for(plates: [(Int, Int)]) -> Moves {
  packing = Layout.new(plates.map(((period, time_left)) => Timer { period, time_left }))
  Lookahead.new(packing).moves(packing.start)
}

test "with time to spare, any plate may be touched" {
  expect moves_for([(5, 5), (9, 9), (1000, 1000)]) == 0b111
}

test "a plate that's due has to be touched, and two can't both be" {
  expect moves_for([(5, 5), (9, 1)]) == 0b10
  expect moves_for([(5, 1), (9, 1)]) == 0
  expect moves_for([(9, 1), (9, 1)]) == 0
}

test "a plate's second touch is counted too" {
  expect moves_for([(2, 1), (8, 3), (9, 3)]) == 0
  expect moves_for([(2, 2), (8, 4), (9, 4), (10, 5)]) == 0b0111
}

test "it sees as far as the horizon" {
  expect moves_for([(1, 1), (99, horizon)]) == 0
  expect moves_for([(1, 1), (99, horizon + 1)]) == 0b01
}

test "a demand that's too large for a byte is still too large" {
  expect moves_for(List.filled(63, (1, 1))) == 0
}

test "no move that it allows drops a plate" (seeds: [(u8, u8); 5]) {
  packing = Layout.new(timers_from(seeds, 40))
  moves = Lookahead.new(packing).moves(packing.start)
  for group in 0..packing.groups.size {
    if (moves >> group) & 1 == 0 { continue }
    next = packing.after_touch(packing.start, group)
    expect packing.fields.all(field => 1 <= field.time_left(next) <= field.period)
  }
}
