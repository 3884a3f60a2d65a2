// Facts about one field of a word, which has `width` bits from `shift` up. They're all for proofs.

pub spec fn is_field(shift: Int, width: Int) -> Bool {
  shift >= 0 and width >= 1 and shift + width <= 63
}

pub spec fn ones(count: Int) -> u64 {
  if 0 <= count <= 63 { (u64(1) << count) - 1 } else { 0 }
}

pub spec fn field_of(word: u64, shift: Int, width: Int) -> u64 {
  claim result <= ones(width)

  if 0 <= shift <= 63 { (word >> shift) & ones(width) } else { 0 }
}

pub proof fn write_field(word: u64, value: u64, shift: Int, width: Int) {
  require is_field(shift, width), word <= ones(shift), value <= ones(width)
  claim (value <<% shift) == value << shift
  claim field_of(word | (value <<% shift), shift, width) == value
  claim (word | (value <<% shift)) <= ones(shift + width)

  prove (value <<% shift) == value << shift by bits
  prove (word | (value <<% shift)) >> shift == value by bits
  prove value & ones(width) == value by bits

  fits_below(word | (value <<% shift), shift, width)
}

proof fn fits_below(word: u64, shift: Int, width: Int) {
  require is_field(shift, width), word >> shift <= ones(width)
  claim word <= ones(shift + width) by bits
}

pub proof fn write_above(word: u64, value: u64, above: Int, shift: Int, width: Int) {
  require is_field(shift, width), shift + width <= above <= 63
  claim field_of(word | (value <<% above), shift, width) == field_of(word, shift, width)

  prove (value <<% above) & ones(shift + width) == 0 by bits

  field_of_low_bits(value <<% above, shift, width)
  bitwise(word, value <<% above, shift, width)
}

proof fn field_of_low_bits(word: u64, shift: Int, width: Int) {
  require is_field(shift, width)
  claim field_of(word, shift, width) == (word & ones(shift + width)) >> shift by bits
}

pub proof fn subtract_field(a: u64, b: u64, shift: Int, width: Int) {
  require is_field(shift, width), (a & ones(shift)) >= (b & ones(shift))
  require field_of(a, shift, width) >= field_of(b, shift, width)
  claim (a & ones(shift + width)) >= (b & ones(shift + width)) by bits
  claim field_of(a -% b, shift, width)
    == field_of(a, shift, width) -% field_of(b, shift, width) by bits
}

pub proof fn add_field(a: u64, b: u64, shift: Int, width: Int) {
  require is_field(shift, width), (a & ones(shift)) + (b & ones(shift)) <= ones(shift)
  require field_of(a, shift, width) + field_of(b, shift, width) <= ones(width)
  claim (a & ones(shift + width)) + (b & ones(shift + width)) <= ones(shift + width) by bits
  claim field_of(a +% b, shift, width)
    == field_of(a, shift, width) +% field_of(b, shift, width) by bits
}

pub proof fn no_borrow(a: u64, b: u64, top_bits: u64, shift: Int, width: Int) {
  require is_field(shift, width), field_of(top_bits, shift, width) == ones(width - 1) + 1
  require (((a -% b) ^ a ^ b) & (top_bits <<% 1)) == 0
  claim field_of(a, shift, width) >= field_of(b, shift, width)

  no_borrow_from(a, b, top_bits, shift + width)
  field_of_low_bits(a, shift, width)
}

proof fn no_borrow_from(a: u64, b: u64, top_bits: u64, end: Int) {
  require 1 <= end <= 63,
    (top_bits >> (end - 1)) & 1 == 1,
    (((a -% b) ^ a ^ b) & (top_bits <<% 1)) == 0
  claim (a & ones(end)) >= (b & ones(end)) by bits
}

pub proof fn bitwise(a: u64, b: u64, shift: Int, width: Int) {
  require is_field(shift, width)
  claim field_of(a & b, shift, width)
    == field_of(a, shift, width) & field_of(b, shift, width) by bits
  claim field_of(a | b, shift, width)
    == field_of(a, shift, width) | field_of(b, shift, width) by bits
  claim field_of(a ^ b, shift, width)
    == field_of(a, shift, width) ^ field_of(b, shift, width) by bits
  claim field_of(~a, shift, width) == ~field_of(a, shift, width) & ones(width) by bits
}

pub proof fn move_down(word: u64, shift: Int, width: Int) {
  require is_field(shift, width), is_field(shift + width, width)
  claim field_of(word >> width, shift, width) == field_of(word, shift + width, width) by bits
  claim field_of(word <<% width, shift + width, width) == field_of(word, shift, width) by bits
}

pub proof fn run_of_ones(from: Int, to: Int, shift: Int, width: Int) {
  require is_field(shift, width), 0 <= from <= to <= 63
  claim if from <= shift and shift + width <= to {
    field_of(ones(to) & ~ones(from), shift, width) == ones(width)
  } by bits

  claim if to <= shift or shift + width <= from {
    field_of(ones(to) & ~ones(from), shift, width) == 0
  } by bits
}

// The top `count` bits of a field.
pub spec fn top_run(width: Int, count: Int) -> u64 { ones(width) & ~ones(max(width - count, 0)) }

pub proof fn smear(word: u64, below_top: u64, step: Int, shift: Int, width: Int) {
  require is_field(shift, width),
    1 <= step <= 32,
    field_of(below_top, shift, width) == ones(width) >> step
  claim field_of(word | ((word >> step) & below_top), shift, width)
    == field_of(word, shift, width) | (field_of(word, shift, width) >> step)

  bitwise(word, (word >> step) & below_top, shift, width)
  bitwise(word >> step, below_top, shift, width)
}

pub proof fn run_doubles(width: Int, step: Int) {
  require 1 <= width <= 63, 1 <= step <= 32
  claim top_run(width, step) | (top_run(width, step) >> step) == top_run(width, 2 * step) by bits
}

// How `least` finds whether a field of a is at least that of b, with no borrow from the next field.
pub proof fn compare_by_top_bit(a: u64, b: u64, width: Int) {
  require 1 <= width <= 63, a <= ones(width), b <= ones(width)

  spec top = top_run(width, 1)
  spec rest = b & (~top & ones(width))
  claim top == ones(width - 1) + 1 by bits
  claim (a | top) >= rest by bits
  claim ((a & (~b & ones(width))) | ((~(a ^ b) & ones(width)) & ((a | top) -% rest))) & top
    == if a >= b { top } else { 0 } by bits
}

pub proof fn compare(a: u64, b: u64, top_bits: u64, difference: u64, shift: Int, width: Int) {
  require is_field(shift, width), field_of(top_bits, shift, width) == ones(width - 1) + 1

  spec high = field_of(a | top_bits, shift, width)
  spec low = field_of(b & ~top_bits, shift, width)
  claim high >= low
  claim if field_of(difference, shift, width) == high - low {
    field_of(((a & ~b) | (~(a ^ b) & difference)) & top_bits, shift, width)
      == if field_of(a, shift, width) >= field_of(b, shift, width) { top_run(width, 1) } else { 0 }
  }

  bitwise(a, top_bits, shift, width)
  bitwise(top_bits, b, shift, width)
  bitwise(b, ~top_bits, shift, width)
  bitwise(a, b, shift, width)
  bitwise(a, ~b, shift, width)
  bitwise(a ^ b, b, shift, width)
  bitwise(~(a ^ b), difference, shift, width)
  bitwise(a & ~b, ~(a ^ b) & difference, shift, width)
  bitwise((a & ~b) | (~(a ^ b) & difference), top_bits, shift, width)
  compare_by_top_bit(field_of(a, shift, width), field_of(b, shift, width), width)
}

pub proof fn extend_run(from: Int, shift: Int, width: Int) {
  require is_field(shift, width), 0 <= from <= shift
  claim ones(width) <<% shift == ones(shift + width) & ~ones(shift) by bits
  claim (ones(shift) & ~ones(from)) | (ones(shift + width) & ~ones(shift))
    == ones(shift + width) & ~ones(from) by bits
}

pub proof fn nothing_above(word: u64, end: Int, shift: Int, width: Int) {
  require is_field(shift, width), 0 <= end <= shift, word <= ones(end)
  claim field_of(word, shift, width) == 0 by bits
}

pub proof fn masked(word: u64, mask: u64, shift: Int, width: Int) {
  require is_field(shift, width), field_of(mask, shift, width) == ones(width)
  claim field_of(word & mask, shift, width) == field_of(word, shift, width)
}

// Takes the field from b if the mask covers it and from a if it doesn't, and adds extra's bits.
pub proof fn merge(a: u64, b: u64, mask: u64, extra: u64, shift: Int, width: Int) {
  require is_field(shift, width)

  spec merged = field_of((a & ~mask) | (b & mask) | extra, shift, width)
  spec added = field_of(extra, shift, width)
  claim if field_of(mask, shift, width) == 0 { merged == field_of(a, shift, width) | added } by bits
  claim if field_of(mask, shift, width) == ones(width) {
    merged == field_of(b, shift, width) | added
  } by bits

  claim if added == ones(width) { merged == ones(width) } by bits
}

pub proof fn top_moves_down(word: u64, from: Int, shift: Int, width: Int) {
  require is_field(shift, width), 0 <= from <= 63
  claim field_of((word & (ones(shift + width) & ~ones(from))) >> width, shift, width) == 0
}

pub proof fn highest_bit(bits: u32) {
  claim if bits != 0 {
    1 <= bits.bit_width() <= 32 and has_bit32(bits, bits.bit_width() - 1)
  } by bits
}

pub proof fn write_bit(bits: u32, at: Int, bit: Int) {
  require 0 <= at < 32, 0 <= bit <= 1
  claim every k in 0..32 {
    has_bit32(bits | (u32(bit) << at), k) == (has_bit32(bits, k) or (k == at and bit == 1))
  } by bits
}

pub proof fn lowest_bit(bits: u32) {
  claim if bits == 0 { not has_bit32(bits, 0) } by bits
  claim if bits != 0 {
    bits.trailing_zeros() < 32 and has_bit32(bits, bits.trailing_zeros())
  } by bits

  claim has_bit32(bits, 0) == (bits.trailing_zeros() == 0) by bits
}
