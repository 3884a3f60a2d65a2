// Each state is added when it first comes up, and marked dead the next time.
fn check_against_a_map(states: [State]) {
  var seen = StateTable.new(), model = Map<State, Status>()
  for state in states {
    expect seen.status(state) == (model.get(state) else :unseen)
    if model.has(state) {
      seen.mark_dead(state)
      model[state] = :dead
    } else {
      if seen.is_full() { seen.grow() }
      seen.add(state)
      model[state] = :on_path
    }
  }

  expect seen.size == model.size
  for state, status in model { expect seen.status(state) == status }
}

test "it agrees with a Map" (seeds: List<u8>, is_high: Bool) {
  check_against_a_map(seeds.map(seed => if is_high {
    dead_mark - 1 - u64(seed)
  } else {
    u64(seed) + 1
  }))
}

test "states keep their marks as the table grows" {
  check_against_a_map(List.filled_by(5000, i => u64(i * i % 3001 + 1)))
}

test "a probe goes on from the last slot to the first" {
  slots = StateTable.new().slots
  colliding = List
    .filled_by(2000, i => u64(i + 1))
    .filter(state => home_slot(slots, state) == initial_slots - 1)
  check_against_a_map(colliding[..4] + colliding[2..5])
}
