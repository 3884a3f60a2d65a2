// Equal plates stand in a queue, with the most urgent first, and take turns.
part of fate

// The plates are the same, and none has more time left than it does in the bound.
pub spec fn is_within(plates: [Spin], bound: [Spin]) -> Bool {
  plates.size == bound.size and every i in 0..plates.size {
    plates[i].period == bound[i].period and plates[i].time_left <= bound[i].time_left
  }
}

// The plate at `first` is touched, and goes to the back of the `size` plates in its queue.
pub spec fn after_turn(plates: [Spin], first: Int, size: Int) -> List<Spin> {
  opaque

  claim result.size == plates.size
  claim every i in 0..plates.size {
    result[i].period == plates[i].period
      and result[i].time_left == time_after_turn(plates, first, size, i)
  }

  range_list(0, plates.size).map(i => Spin {
    period: plate_at(plates, i).period,
    time_left: time_after_turn(plates, first, size, i),
  })
}

pub spec fn time_after_turn(plates: [Spin], first: Int, size: Int, i: Int) -> Int {
  if i == first + size - 1 { return plate_at(plates, i).period }
  plate_at(plates, if first <= i < first + size { i + 1 } else { i }).time_left - 1
}

pub spec fn plate_at(plates: [Spin], i: Int) -> Spin {
  if 0 <= i < plates.size { plates[i] } else { Spin { period: 1, time_left: 1 } }
}

// Each plate has the most time, within `bound`, that a turn brings to within `next`.
pub spec fn is_before_turn(
  plates: [Spin],
  bound: [Spin],
  next: [Spin],
  first: Int,
  size: Int,
) -> Bool {
  plates.size == bound.size
    and next.size == bound.size
    and first >= 0
    and every i in 0..plates.size {
      plates[i].period == bound[i].period
        and plates[i].time_left
          == if i == first {
            bound[i].time_left
          } else {
            min(
              bound[i].time_left,
              next[if first < i < first + size { i - 1 } else { i }].time_left + 1,
            )
          }
    }
}
