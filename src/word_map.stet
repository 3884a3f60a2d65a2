// A hash table from words other than 0 to positions, with open addressing. Unlike a Map, it can say
// how much memory it's about to need.

const empty: u64 = 0
const initial_slots = 32
const slot_bytes = 16

type Slot { key: u64 = empty, value: Size = 0 }

// The number of slots is a power of two, and some are always empty, so a probe ends.
pub type WordMap { slots: List<Slot>, size: Size = 0 } where slots.size > 0

pub fn WordMap.new() -> WordMap { WordMap { slots: List.filled(initial_slots, Slot {}) } }

// The most that it takes while one more key is added. The smaller tables that it has outgrown are
// counted too, since the allocator may keep their memory.
pub inline fn WordMap.peak_bytes(self) -> Int {
  @slots.size * if @is_full() { 4 * slot_bytes } else { 2 * slot_bytes }
}

pub inline fn WordMap.get(self, key: u64) -> Size? {
  slot = @slots[find_slot(@slots, key)]
  if slot.key == empty { none } else { slot.value }
}

pub fn WordMap.put(edit self, key: u64, value: Size) {
  require key != empty

  if @is_full() { @grow() }
  at = find_slot(@slots, key)
  @size += Int(@slots[at].key == empty)
  @slots[at] = Slot { key, value }
}

pub fn WordMap.remove(edit self, key: u64) {
  var at = find_slot(@slots, key)
  if @slots[at].key == empty { return }

  @slots[at] = Slot {}
  @size -= 1

  // The gap would hide the keys that had probed past it, so they're placed again.
  loop {
    at = (at + 1) & (@slots.size - 1)
    moved = replace(edit @slots[at], Slot {})
    if moved.key == empty { return }
    @slots[find_slot(@slots, moved.key)] = moved
  }
}

inline fn WordMap.is_full(self) -> Bool { @size >= @slots.size / 2 }

fn WordMap.grow(edit self) {
  var larger = List.filled(2 * @slots.size, Slot {})
  for slot in @slots {
    if slot.key != empty { larger[find_slot(larger, slot.key)] = slot }
  }

  @slots = larger
}

// Returns the slot that holds the key, or else the empty one where it belongs.
inline fn find_slot(slots: [Slot], key: u64) -> Int {
  require slots.size > 0

  var at = home_slot(slots, key)
  while slots[at].key != key and slots[at].key != empty { at = (at + 1) & (slots.size - 1) }
  at
}

// Uses the hash's top bits, so that keys keep their order when the table doubles, and `grow` writes
// the new one from start to end. Keys differ in very regular ways, so they're mixed twice.
inline fn home_slot(slots: [Slot], key: u64) -> Int {
  factor = u64(0x9e37_79b9_7f4a_7c15)
  mixed = key *% factor
  Int(((mixed ^ (mixed >> 32)) *% factor).mul_high(u64(slots.size)))
}
