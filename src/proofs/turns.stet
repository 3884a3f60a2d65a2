// Equal plates stand in a queue, with the most urgent first, and take turns.
part of fate

// The plates are the same, and none has more time left than it does in the bound.
pub spec fn is_within(plates: [Spin], bound: [Spin]) -> Bool {
  plates.size == bound.size and every i in 0..plates.size {
    plates[i].period == bound[i].period and plates[i].time_left <= bound[i].time_left
  }
}

// The plate at `first` is touched, and goes to the back of the `size` plates in its queue.
pub spec fn after_turn(plates: [Spin], first: Int, size: Int) -> List<Spin> {
  opaque

  claim result.size == plates.size
  claim every i in 0..plates.size {
    result[i].period == plates[i].period
      and result[i].time_left == time_after_turn(plates, first, size, i)
  }

  range_list(0, plates.size).map(i => Spin {
    period: plate_at(plates, i).period,
    time_left: time_after_turn(plates, first, size, i),
  })
}

pub spec fn time_after_turn(plates: [Spin], first: Int, size: Int, i: Int) -> Int {
  if i == first + size - 1 { return plate_at(plates, i).period }
  plate_at(plates, if first <= i < first + size { i + 1 } else { i }).time_left - 1
}

pub spec fn plate_at(plates: [Spin], i: Int) -> Spin {
  if 0 <= i < plates.size { plates[i] } else { Spin { period: 1, time_left: 1 } }
}

// Each plate has the most time, within `bound`, that a turn brings to within `next`.
pub spec fn is_before_turn(
  plates: [Spin],
  bound: [Spin],
  next: [Spin],
  first: Int,
  size: Int,
) -> Bool {
  plates.size == bound.size
    and next.size == bound.size
    and first >= 0
    and every i in 0..plates.size {
      plates[i].period == bound[i].period
        and plates[i].time_left
          == if i == first {
            bound[i].time_left
          } else {
            min(
              bound[i].time_left,
              next[if first < i < first + size { i - 1 } else { i }].time_left + 1,
            )
          }
    }
}

// Every plate is up, and equal plates that are side by side have the more urgent one first.
pub spec fn is_position(plates: [Spin]) -> Bool {
  every i in 0..plates.size {
    1 <= plates[i].time_left <= plates[i].period
      and (i == 0
        or plates[i - 1].period != plates[i].period
        or plates[i - 1].time_left <= plates[i].time_left)
  }
}

// These plates have one period, which those on either side don't.
pub spec fn is_queue(plates: [Spin], first: Int, size: Int) -> Bool {
  0 <= first < first + size <= plates.size
    and (every i in first..first + size { plates[i].period == plates[first].period })
    and (first == 0 or plates[first - 1].period != plates[first].period)
    and (first + size == plates.size or plates[first + size].period != plates[first].period)
}

spec data Position { plates: List<Spin> }

// Every position within the bound is doomed.
pub spec fn is_dead(bound: [Spin]) -> Bool {
  opaque

  every position: Position {
    if is_position(position.plates) and is_within(position.plates, bound) {
      is_doomed(position.plates)
    }
  }
}

// Every position within the bound is doomed after this touch.
pub spec fn touch_fails(bound: [Spin], touched: Int) -> Bool {
  opaque

  every position: Position {
    if is_position(position.plates) and is_within(position.plates, bound) {
      is_doomed(after_touch(position.plates, touched))
    }
  }
}

pub proof fn less_time_is_doomed(easy: [Spin], hard: [Spin]) {
  require is_within(hard, easy), is_within_periods(hard), is_doomed(easy)
  claim is_doomed(hard)

  harder_is_doomed(easy, hard, range_list(0, hard.size))
}

pub proof fn overbooked_is_dead(bound: [Spin], beats: Int) {
  require beats >= 0, demand(bound, beats) > beats
  claim is_dead(bound)

  overbooked_is_doomed(bound, beats)
  prove every position: Position {
    if is_position(position.plates) and is_within(position.plates, bound) {
      is_doomed(position.plates)
    }
  } by {
    less_time_is_doomed(bound, position.plates)
  }
}

pub proof fn wasted_beat_fails(bound: [Spin], touched: Int, beats: Int) {
  require is_up(bound), 0 <= touched < bound.size, beats >= 1
  require demand(bound, beats) >= beats, touches_needed(bound[touched], beats) == 0
  claim touch_fails(bound, touched)

  wasted_beat_is_doomed(bound, touched, beats)
  prove every position: Position {
    if is_position(position.plates) and is_within(position.plates, bound) {
      is_doomed(after_touch(position.plates, touched))
    }
  } by {
    less_time_is_doomed(after_touch(bound, touched), after_touch(position.plates, touched))
  }
}

// Where the plate at each place came from, in a turn.
pub spec fn place_before_turn(first: Int, size: Int, i: Int) -> Int {
  if i == first + size - 1 { first } else if first <= i < first + size { i + 1 } else { i }
}

pub proof fn turn_keeps_position(plates: [Spin], first: Int, size: Int) {
  require is_position(plates), is_queue(plates, first, size), is_up(after_touch(plates, first))
  claim is_position(after_turn(plates, first, size))
}

proof fn turn_is_a_touch(plates: [Spin], first: Int, size: Int) {
  require is_within_periods(plates),
    is_queue(plates, first, size),
    is_doomed(after_turn(plates, first, size))
  claim is_doomed(after_touch(plates, first))

  places = range_list(0, plates.size).map(i => place_before_turn(first, size, i))
  harder_is_doomed(after_turn(plates, first, size), after_touch(plates, first), places)
}

// A dead bound after a turn makes that turn fail in the bound before it.
pub proof fn turn_fails(
  plates: [Spin],
  bound: [Spin],
  next: [Spin],
  narrower: [Spin],
  first: Int,
  size: Int,
) {
  require is_queue(plates, first, size),
    is_within(plates, bound),
    is_within(after_turn(plates, first, size), next)
  require is_dead(next), is_before_turn(narrower, bound, next, first, size)
  claim is_within(plates, narrower) and is_within(narrower, bound)
  claim touch_fails(narrower, first)

  turned = after_turn(plates, first, size)

  prove next[first + size - 1].time_left
    >= turned[first + size - 1].time_left
    == plates[first].period
  prove every position: Position {
    if is_position(position.plates) and is_within(position.plates, narrower) {
      is_doomed(after_touch(position.plates, first))
    }
  } by {
    own = position.plates
    if is_up(after_touch(own, first)) {
      turn_keeps_position(own, first, size)
      prove is_within(after_turn(own, first, size), next)
      turn_is_a_touch(own, first, size)
    }
  }
}

// It never helps to touch any but the most urgent of some equal plates.
pub proof fn equal_plate_fails(bound: [Spin], first: Int, size: Int, touched: Int) {
  require is_queue(bound, first, size), first <= touched < first + size, touch_fails(bound, first)
  claim touch_fails(bound, touched)

  places = range_list(0, bound.size)
    .map(i => if i == first { touched } else if i == touched { first } else { i })
  prove every position: Position {
    if is_position(position.plates) and is_within(position.plates, bound) {
      is_doomed(after_touch(position.plates, touched))
    }
  } by {
    own = position.plates
    harder_is_doomed(after_touch(own, first), after_touch(own, touched), places)
  }
}

pub proof fn every_touch_fails(bound: [Spin]) {
  require bound.size > 0, every touched in 0..bound.size { touch_fails(bound, touched) }
  claim is_dead(bound)

  prove every position: Position {
    if is_position(position.plates) and is_within(position.plates, bound) {
      is_doomed(position.plates)
    }
  } by {
    every_touch_is_doomed(position.plates)
  }
}
