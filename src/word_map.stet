// A hash table from words other than 0 to positions, with open addressing. Unlike a Map, it can say
// how much memory it's about to need. Its slots are in a Pile, so a table that it outgrows leaves
// only pages that the rest of the search can reuse.
import ./pile { Pile }

const empty: u64 = 0
const initial_slots = 32
const slot_bytes = 16

type Slot { key: u64 = empty, value: Size = 0 }
type Slots = Pile<Slot, slot_bytes>

// The number of slots is a power of two, and some are always empty, so a probe ends.
pub type WordMap { slots: Slots, size: Size = 0 } where slots.size > 0

pub fn WordMap.new() -> WordMap { WordMap { slots: empty_slots(initial_slots) } }

fn empty_slots(count: Size) -> Slots {
  var slots = Slots()
  for at in 0..count { slots.put(at, Slot {}) }
  slots
}

// The most that it takes while one more key is added, which may move them all to twice the slots.
pub inline fn WordMap.peak_bytes(self) -> Int {
  @slots.peak_bytes() * if @is_full() { 3 } else { 1 }
}

pub inline fn WordMap.get(self, key: u64) -> Size? {
  slot = @slots.at(find_slot(@slots, key))
  if slot.key == empty { none } else { slot.value }
}

pub fn WordMap.put(edit self, key: u64, value: Size) {
  require key != empty

  if @is_full() { @grow() }
  at = find_slot(@slots, key)
  @size += Int(@slots.at(at).key == empty)
  @slots.at(at) = Slot { key, value }
}

pub fn WordMap.remove(edit self, key: u64) {
  var at = find_slot(@slots, key)
  if @slots.at(at).key == empty { return }

  @slots.at(at) = Slot {}
  @size -= 1

  // The gap would hide the keys that had probed past it, so they're placed again.
  loop {
    at = (at + 1) & (@slots.size - 1)
    moved = replace(edit @slots.at(at), Slot {})
    if moved.key == empty { return }
    @slots.at(find_slot(@slots, moved.key)) = moved
  }
}

inline fn WordMap.is_full(self) -> Bool { @size >= @slots.size / 2 }

fn WordMap.grow(edit self) {
  var larger = empty_slots(2 * @slots.size)
  for at in 0..@slots.size {
    slot = @slots.at(at)
    if slot.key != empty { larger.at(find_slot(larger, slot.key)) = slot }
  }

  @slots = larger
}

// Returns the slot that holds the key, or else the empty one where it belongs.
inline fn find_slot(slots: Slots, key: u64) -> Int {
  require slots.size > 0

  var at = home_slot(slots, key)
  while slots.at(at).key != key and slots.at(at).key != empty { at = (at + 1) & (slots.size - 1) }
  at
}

// Uses the hash's top bits, so that keys keep their order when the table doubles, and `grow` writes
// the new one from start to end. Keys differ in very regular ways, so they're mixed twice.
inline fn home_slot(slots: Slots, key: u64) -> Int {
  factor = u64(0x9e37_79b9_7f4a_7c15)
  mixed = key *% factor
  Int(((mixed ^ (mixed >> 32)) *% factor).mul_high(u64(slots.size)))
}
