// The states that a search has seen, at one word each. It's a hash table with open addressing, and
// a slot's top bit says whether the search has finished with that state.
import ./layout { State, state_bits }

const empty: u64 = 0
const dead_mark = u64(1) << state_bits
const initial_slots = 64
const slot_bytes = 8

pub type Status = unseen | on_path | dead

// The number of slots is a power of two, and some are always empty, so a probe ends.
pub type StateTable { slots: List<u64>, pub readonly size: Size = 0 } where slots.size > 0

pub fn StateTable.new() -> StateTable { StateTable { slots: List.filled(initial_slots, empty) } }

pub fn StateTable.bytes(self) -> Int { @slots.size * slot_bytes }

// Starts to fetch the state's slot, since a large table isn't in the cache.
pub inline fn StateTable.prefetch(self, state: State) { @slots.prefetch(home_slot(@slots, state)) }

pub inline fn StateTable.status(self, state: State) -> Status {
  stored = @slots[find_slot(@slots, state)]
  if stored == empty { :unseen } else if stored == state { :on_path } else { :dead }
}

pub inline fn StateTable.is_full(self) -> Bool { @size >= @slots.size / 4 * 3 }

// Adds an unseen state, as one that's on the path.
pub inline fn StateTable.add(edit self, state: State) {
  require empty < state < dead_mark, not @is_full()

  @slots[find_slot(@slots, state)] = state
  @size += 1
}

// The state has to have been added.
pub inline fn StateTable.mark_dead(edit self, state: State) {
  @slots[find_slot(@slots, state)] = state | dead_mark
}

// Doubles the table. Until it returns, the old slots and the new ones are both in memory.
pub fn StateTable.grow(edit self) {
  var larger = List.filled(2 * @slots.size, empty)
  for stored in @slots {
    if stored != empty { larger[find_slot(larger, stored & ~dead_mark)] = stored }
  }

  @slots = larger
}

// Returns the slot that holds the state, or else the empty one where it belongs.
inline fn find_slot(slots: [u64], state: State) -> Int {
  require slots.size > 0

  var slot = home_slot(slots, state)
  while slots[slot] != empty and (slots[slot] & ~dead_mark) != state {
    slot = (slot + 1) & (slots.size - 1)
  }

  slot
}

// Uses the hash's top bits, so that states keep their order when the table doubles, and `grow`
// writes the new one from start to end. States differ in very regular ways, so they're mixed twice.
inline fn home_slot(slots: [u64], state: State) -> Int {
  factor = u64(0x9e37_79b9_7f4a_7c15)
  mixed = state *% factor
  Int(((mixed ^ (mixed >> 32)) *% factor).mul_high(u64(slots.size)))
}
