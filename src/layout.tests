import ./helpers { fresh, timers_from }

fn Layout.unpack(self, state: State) -> List<Int> { @fields.map(field => field.time_left(state)) }

test "a touched plate goes to the back of its group" {
  layout = Layout.new(fresh([2, 5, 5, 5, 9]))
  expect layout.groups.map(group => group.size) == [1, 3, 1]
  expect layout.unpack(layout.after_touch(layout.start, 1)) == [1, 4, 4, 5, 8]
}

test "a state can use all 63 bits, and no more" {
  expect fits(fresh(List.filled(9, 127))) and not fits(fresh(List.filled(8, 128)))

  widest = Layout.new(fresh([Int.max_value()]))
  expect widest.unpack(widest.after_touch(widest.start, 0)) == [Int.max_value()]
}

test "17 groups fit in a word, and 18 don't" {
  expect Layout.new(fresh(List.filled_by(17, i => i + 1))).groups.size == 17
  expect not fits(fresh(List.filled_by(18, i => i + 1)))
}

test "a packed beat agrees with a beat on a list" (seeds: [(u8, u8); 9], choice: u8) {
  timers = timers_from(seeds, each(5, 20, 127)).filter(timer => timer.time_left > 1)
  if timers.is_empty() { return }

  layout = Layout.new(timers)
  expect layout.unpack(layout.start) == timers.map(timer => timer.time_left)

  touched = choice % layout.groups.size
  var expected = timers.map(timer => (timer.period, timer.time_left - 1))
  first = layout.groups[touched].first
  expected[first] = (timers[first].period, timers[first].period)
  expect layout.unpack(layout.after_touch(layout.start, touched))
    == expected.sorted().map(pair => pair.1)
}
