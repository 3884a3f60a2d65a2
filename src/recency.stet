// The order in which the plates were last touched. The search tries the longest wait first, and
// files what it learns under the latest few.
import ./layout { GroupId, Layout }

// An act that fits in a word and isn't overloaded has fewer plates than this.
pub const max_plates = 16

// A plate's place in the order. The one that was touched last has rank 0.
pub type Rank = Int where 0 <= it < max_plates

// Four bits for each rank hold the group of the plate that's there.
pub type Recency { groups: u64 }

// Of two plates that have waited equally long, the faster one counts as the longer wait.
pub fn Recency.new(packing: Layout) -> Recency {
  require packing.fields.size <= max_plates

  waits = packing.fields.map(field => field.period - field.time_left(packing.start))
  var groups: u64 = 0
  for id, group in packing.groups {
    for plate in group.first..group.first + group.size {
      rank = waits.count(wait => wait < waits[plate])
        + waits[plate + 1..].count(wait => wait == waits[plate])
      groups |= u64(id) << (4 * rank)
    }
  }

  Recency { groups }
}

pub inline fn Recency.group_at(self, rank: Rank) -> GroupId { Int((@groups >> (4 * rank)) & 15) }

pub inline fn Recency.after_touch(self, touched: Rank) -> Recency {
  later = below(touched)
  earlier = ~((later << 4) | 15)
  Recency { groups: (@groups & earlier) | ((@groups & later) << 4) | u64(@group_at(touched)) }
}

// A number other than 0 that tells apart the orders of the plates that were touched last.
pub inline fn Recency.latest(self, plates: Rank) -> u64 { (@groups & below(plates)) + 1 }

inline fn below(rank: Rank) -> u64 { (u64(1) << (4 * rank)) - 1 }
