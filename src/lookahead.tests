import ./helpers { timers_from }
import ./layout { Timer }

// Returns a bit for each group whose touch the outlook allows.
fn allowed_moves(packing: Layout) -> Int {
  due_within = Lookahead.new(packing).outlook(packing.start).due_within()
  var moves = 0
  for id, group in packing.groups {
    moves |= Int(group.most_urgent.time_left(packing.start) <= due_within) << id
  }

  moves
}

// Takes each plate as (period, time left).
fn moves_for(plates: [(Int, Int)]) -> Int {
  packing = Layout.new(plates.map(((period, time_left)) => Timer { period, time_left }))
  allowed_moves(packing)
}

test "with time to spare, any plate may be touched" {
  expect moves_for([(5, 5), (9, 9), (1000, 1000)]) == 0b111
}

test "a plate that's due has to be touched, and two can't both be" {
  expect moves_for([(5, 5), (9, 1)]) == 0b10
  expect moves_for([(5, 1), (9, 1)]) == 0
  expect moves_for([(9, 1), (9, 1)]) == 0
}

test "a plate's second touch is counted too" {
  expect moves_for([(2, 1), (8, 3), (9, 3)]) == 0
  expect moves_for([(2, 2), (8, 4), (9, 4), (10, 5)]) == 0b0111
}

test "it sees as far as the horizon" {
  expect moves_for([(1, 1), (99, horizon)]) == 0
  expect moves_for([(1, 1), (99, horizon + 1)]) == 0b01
}

test "a demand that's too large for a byte is still too large" {
  expect moves_for(List.filled(63, (1, 1))) == 0
}

test "no move that it allows drops a plate" (seeds: [(u8, u8); 5]) {
  packing = Layout.new(timers_from(seeds, 40))
  moves = allowed_moves(packing)
  for group in 0..packing.groups.size {
    if (moves >> group) & 1 == 0 { continue }
    next = packing.after_touch(packing.start, group)
    expect packing.fields.all(field => 1 <= field.time_left(next) <= field.period)
  }
}

test "a bound is as busy as its state, and no plate in it could have more time" (
  seeds: [(u8, u8); 5],
  beats: Beats,
) {
  packing = Layout.new(timers_from(seeds, each(8, 127)))
  bound = Lookahead.new(packing).as_busy(packing.start, beats)
  for field in packing.fields {
    needed = touches_due(field.period, field.time_left(packing.start), beats)
    time_left = field.time_left(bound)
    expect time_left <= field.period and touches_due(field.period, time_left, beats) == needed
    expect time_left == field.period or touches_due(field.period, time_left + 1, beats) < needed
  }
}

fn touches_due(period: Int, time_left: Int, beats: Int) -> Int {
  if time_left > beats { 0 } else { 1 + (beats - time_left) / period }
}
