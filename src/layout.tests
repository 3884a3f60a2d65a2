import ./helpers { fresh, timers_from }

fn Layout.unpack(self, state: State) -> List<Int> { @fields.map(field => field.time_left(state)) }

test "a touched plate goes to the back of its group" {
  layout = Layout.new(fresh([2, 5, 5, 5, 9]))
  expect layout.groups.map(group => group.size) == [1, 3, 1]
  expect layout.unpack(layout.after_touch(layout.start, 1)) == [1, 4, 4, 5, 8]
}

test "a state can use all 63 bits, and no more" {
  expect fits(fresh(List.filled(9, 127))) and not fits(fresh(List.filled(8, 128)))

  widest = Layout.new(fresh([Int.max_value()]))
  expect widest.unpack(widest.after_touch(widest.start, 0)) == [Int.max_value()]
}

test "17 groups fit in a word, and 18 don't" {
  expect Layout.new(fresh(List.filled_by(17, i => i + 1))).groups.size == 17
  expect not fits(fresh(List.filled_by(18, i => i + 1)))
}

test "a packed beat agrees with a beat on a list" (seeds: [(u8, u8); 9], choice: u8) {
  timers = timers_from(seeds, each(5, 20, 127)).filter(timer => timer.time_left > 1)
  if timers.is_empty() { return }

  layout = Layout.new(timers)
  expect layout.unpack(layout.start) == timers.map(timer => timer.time_left)

  touched = choice % layout.groups.size
  var expected = timers.map(timer => (timer.period, timer.time_left - 1))
  first = layout.groups[touched].first
  expected[first] = (timers[first].period, timers[first].period)
  expect layout.unpack(layout.after_touch(layout.start, touched))
    == expected.sorted().map(pair => pair.1)
}

test "words are compared field by field" (seeds: [(u8, u8); 9], a: u64, b: u64) {
  layout = Layout.new(
    each(timers_from(seeds, 127), fresh([1, 1, 5000, 1 << 40]), fresh([Int.max_value()]))
  )

  used = layout.fields.sum(field => Int(field.mask << field.shift))
  (x, y) = (a & u64(used), b & u64(used))
  least = layout.least(x, y)
  expect layout.unpack(least)
    == layout.fields.map(field => min(field.time_left(x), field.time_left(y)))
  expect layout.covers(x, least) and layout.covers(y, least)
  expect layout.covers(x, y) == (least == y)
}

test "a bound from before a touch covers just the states that lead to the one after it" (
  seeds: [(u8, u8); 4],
  others: [u8; 4],
  choice: u8,
) {
  timers = timers_from(seeds, 6)
  if timers.any(timer => timer.time_left == 1) { return }

  layout = Layout.new(timers)
  touched = choice % layout.groups.size
  reached = layout.after_touch(layout.start, touched)
  elsewhere = timers_from(List.filled_by(4, i => (seeds[i].0, others[i])), 6)
    .map(timer => Timer { ..timer, time_left: max(timer.time_left, 2) })
  other = layout.after_touch(Layout.new(elsewhere).start, touched)
  for next in [reached, other, layout.least(reached, other)] {
    expect layout.covers(layout.before_touch(layout.fresh, touched, next), layout.start)
      == layout.covers(next, reached)
  }
}
