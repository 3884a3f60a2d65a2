part of recency

spec fn digit(groups: u64, rank: Int) -> u64 {
  if 0 <= rank < max_plates { (groups >> (4 * rank)) & 15 } else { 0 }
}

spec fn rank_of(waits: [Int], plate: Int) -> Int {
  if plate < 0 or plate >= waits.size { return 0 }
  waits.count(wait => wait < waits[plate]) + waits[plate + 1..].count(wait => wait == waits[plate])
}

proof fn counts_are_apart(waits: [Int], low: Int, high: Int) {
  claim if low < high {
    waits.count(wait => wait < low) + waits.count(wait => wait == low)
      <= waits.count(wait => wait < high)
  }

  claim waits.count(wait => wait < low) + waits.count(wait => wait == low) <= waits.size
}

proof fn fewer_ties_later(waits: [Int], from: Int, plate: Int) {
  require 0 <= from <= plate < waits.size
  claim waits[plate + 1..].count(wait => wait == waits[plate])
    < waits[from..].count(wait => wait == waits[plate])
}

proof fn rank_is_in_range(waits: [Int], plate: Int) {
  require 0 <= plate < waits.size
  claim 0 <= rank_of(waits, plate) < waits.size
}

proof fn ranks_differ(waits: [Int], a: Int, b: Int) {
  require 0 <= a < b < waits.size
  claim rank_of(waits, a) != rank_of(waits, b)

  fewer_ties_later(waits, 0, a)
  fewer_ties_later(waits, a + 1, b)
  counts_are_apart(waits, waits[a], waits[b])
  counts_are_apart(waits, waits[b], waits[a])
}

// The first plates of `ids` groups have their digits, and those from `plate` on have none yet.
spec fn is_placed(groups: [Group], waits: [Int], digits: u64, ids: Int, plate: Int) -> Bool {
  ids <= groups.size
    and (every id in 0..ids {
      groups[id].first < plate and digit(digits, rank_of(waits, groups[id].first)) == id
    })
    and every later in plate..waits.size { digit(digits, rank_of(waits, later)) == 0 }
}

proof fn write_digit(digits: u64, value: u64, rank: Int, other: Int) {
  require 0 <= rank < max_plates, 0 <= other < max_plates, value <= 15, digit(digits, rank) == 0
  claim digit(digits | (value <<% (4 * rank)), other)
    == if other == rank { value } else { digit(digits, other) } by bits
}

proof fn place(groups: [Group], waits: [Int], digits: u64, id: Int, plate: Int) {
  require 0 <= id < groups.size, id <= groups[id].first <= plate < waits.size <= max_plates
  require is_placed(
    groups,
    waits,
    digits,
    if plate > groups[id].first { id + 1 } else { id },
    plate,
  )

  spec rank = rank_of(waits, plate)
  claim 0 <= rank < max_plates
    and is_placed(groups, waits, digits | (u64(id) <<% (4 * rank)), id + 1, plate + 1)

  rank_is_in_range(waits, plate)
  written = digits | (u64(id) <<% (4 * rank))
  prove every other in 0..waits.size {
    digit(written, rank_of(waits, other))
      == if other == plate { u64(id) } else { digit(digits, rank_of(waits, other)) }
  } by {
    if other != plate { ranks_differ(waits, min(other, plate), max(other, plate)) }
    write_digit(digits, u64(id), rank, rank_of(waits, other))
  }
}
