// The bounds that a search has shown to be dead, at about a word each.
//
// Looking through all of them would be slow, so each is kept on one shelf, and only found there.
// Missing one costs time, and can't change a verdict.
import ./proofs/bit_field
import ./fate
import ./layout { Bound, Layout, State }
import ./pile { Pile }
import ./word_map { WordMap }

const block_words = 16
const block_bytes = 8 * block_words
const link = block_words - 1
const no_block = u64.max_value()

// A free place covers no state, and any bound covers it.
const free: Bound = 0

// Some of a shelf's bounds, and then at `link` the position of its next block, which is older.
type Block = [u64; block_words]

// Each shelf's number leads to its newest block.
pub type DeadEnds { shelves: WordMap, blocks: Pile<Block, block_bytes> }

pub spec fn DeadEnds.are_dead(self, packing: Layout) -> Bool {
  every at in 0..@blocks.size { is_dead_block(packing, @blocks.item(at)) }
}

spec fn is_dead_block(packing: Layout, block: Block) -> Bool {
  every k in 0..link { block[k] == free or fate.is_dead(packing.plates(block[k])) }
}

pub fn DeadEnds.new() -> DeadEnds {
  claim every packing: Layout { result.are_dead(packing) }

  DeadEnds { shelves: WordMap.new(), blocks: Pile.new() }
}

// The most that it takes while one more bound is added.
pub inline fn DeadEnds.peak_bytes(self) -> Int { @shelves.peak_bytes() + @blocks.peak_bytes() }

// Returns a bound from the shelf that covers the state.
pub inline fn DeadEnds.find(self, packing: Layout, shelf: u64, state: State) -> Bound? {
  claim if result is some(bound) { fate.is_within(packing.plates(state), packing.plates(bound)) }
  claim if result is some(bound) and @are_dead(packing) {
    bound == free or fate.is_dead(packing.plates(bound))
  }

  var at = u64(try @shelves.get(shelf))
  while at != no_block {
    block = @blocks.at(Int(at))
    covering = places_where(block, bound => packing.covers(bound, state))
    proof bit_field.highest_bit(covering)
    if covering != 0 {
      bound = block[covering.bit_width() - 1]
      return bound
    }

    at = block[link]
  }

  none
}

// Adds a bound, in place of all those on the shelf that it covers.
pub inline fn DeadEnds.add(edit self, packing: Layout, shelf: u64, bound: Bound) {
  proved require @are_dead(packing) and fate.is_dead(packing.plates(bound))
  claim @are_dead(packing)

  newest = @shelves.get(shelf).map(position => u64(position)) else no_block
  var at = newest, unplaced = bound
  while at != no_block {
    invariant @are_dead(packing) and (unplaced == bound or unplaced == free)

    spec (blocks, edited) = (@blocks, Int(at))
    edit block = @blocks.at(Int(at))
    prove edited < blocks.size and block == blocks.item(edited)
    covered = places_where(block, older => packing.covers(bound, older))
    at = block[link]
    if covered == 0 { continue }

    for k in 0..block_words {
      invariant is_dead_block(packing, block)

      block[k] = if packing.covers(bound, block[k]) { free } else { block[k] }
    }

    block[link] = at
    block[covered.trailing_zeros()] = replace(edit unplaced, free)
    prove every other in 0..blocks.size {
      other == edited or @blocks.item(other) == blocks.item(other)
    }
  }

  if unplaced != free { @start_block(shelf, bound, newest) }
}

fn DeadEnds.start_block(edit self, shelf: u64, bound: Bound, older: u64) {
  claim every packing: Layout {
    if (old self).are_dead(packing) and fate.is_dead(packing.plates(bound)) { @are_dead(packing) }
  }

  var block = [free; block_words]
  block[0] = bound
  block[link] = older
  @shelves.put(shelf, @blocks.size)
  @blocks.put(@blocks.size, block)
}

// Returns a bit for each of the block's bounds that passes the test.
inline fn places_where(block: Block, passes: fn(Bound) -> Bool) -> u32 {
  claim every k in 0..32 { has_bit32(result, k) == (k < link and passes(block[k])) }

  var places: u32 = 0
  for k in 0..block_words {
    invariant every i in 0..32 { has_bit32(places, i) == (i < k and passes(block[i])) }

    places |= if passes(block[k]) { u32(1) << k } else { 0 }
  }

  places & ~(u32(1) << link)
}
