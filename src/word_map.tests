// A key that's already there is removed or given a new value, by turns.
fn check_against_a_map(keys: [u64]) {
  var words = WordMap.new(), model = Map<u64, Size>()
  for position, key in keys {
    if model.has(key) and position % 2 == 0 {
      words.remove(key)
      _ = model.swap_remove(key)
    } else {
      promised = words.peak_bytes()
      words.put(key, position)
      model[key] = position
      expect words.slots.size * slot_bytes <= promised
    }
  }

  expect words.size == model.size
  for key in keys { expect words.get(key) == model.get(key) }
}

test "it agrees with a Map" (seeds: List<u8>, is_high: Bool) {
  check_against_a_map(seeds.map(seed => if is_high { ~u64(seed) } else { u64(seed) + 1 }))
}

test "keys keep their values as the table grows" {
  check_against_a_map(List.filled_by(5000, i => u64(i * i % 3001 + 1)))
}

test "a probe and a removal go on from the last slot to the first" {
  slots = WordMap.new().slots
  colliding =
    List.filled_by(2000, i => u64(i + 1)).filter(key => home_slot(slots, key) == initial_slots - 1)
  check_against_a_map(colliding[..4] + colliding[..each(1, 5)])
}
