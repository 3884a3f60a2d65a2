// What a Layout's masks hold, and how whole-word arithmetic acts on each field.
part of layout

spec fn Field.width(self) -> Int { width_of(@period) }

// The number of bits that the first `count` fields take.
pub spec fn end_of(fields: [Field], count: Int) -> Int {
  if 1 <= count <= fields.size { fields[count - 1].shift + fields[count - 1].width() } else { 0 }
}

pub spec fn are_adjacent(fields: [Field]) -> Bool {
  every i in 0..fields.size { fields[i].shift == end_of(fields, i) }
}

spec fn have_masks(fields: [Field], one_beat: u64, top_bits: u64, below_top: [u64; 6]) -> Bool {
  every i in 0..fields.size {
    fields[i].value_in(one_beat) == 1
      and fields[i].value_in(top_bits) == ones(fields[i].width() - 1) + 1
      and every k in 0..6 {
        fields[i].value_in(below_top[k]) == fields[i].mask >> (1 << k)
      }
  }
}

// The group is a run of fields with one period, and its masks are theirs.
spec fn is_group_of(group: Group, fields: [Field]) -> Bool {
  end = group.first + group.size
  group.size >= 1
    and end <= fields.size
    and group.most_urgent == fields[group.first]
    and group.width == group.most_urgent.width()
    and (every i in group.first..end { fields[i].period == group.most_urgent.period })
    and (group.first == 0 or fields[group.first - 1].period != group.most_urgent.period)
    and group.bits == ones(end_of(fields, end)) & ~ones(group.most_urgent.shift)
    and group.refill == u64(group.most_urgent.period) <<% fields[end - 1].shift
}

// The number of plates in the first `count` groups.
pub spec fn plates_in(groups: [Group], count: Int) -> Int {
  if 1 <= count <= groups.size { groups[count - 1].first + groups[count - 1].size } else { 0 }
}

spec fn are_groups_of(groups: [Group], fields: [Field]) -> Bool {
  plates_in(groups, groups.size) == fields.size and every id in 0..groups.size {
    groups[id].first == plates_in(groups, id) and is_group_of(groups[id], fields)
  }
}

proof fn fields_rise(fields: [Field], low: Int, high: Int) {
  require are_adjacent(fields), 0 <= low <= high <= fields.size
  decreases high
  claim end_of(fields, low) <= end_of(fields, high)

  if low < high { fields_rise(fields, low, high - 1) }
}

// `longer` has the value in the new field, nothing above it, and the word's other fields.
pub spec fn is_appended(fields: [Field], field: Field, word: u64, value: u64, longer: u64) -> Bool {
  field.value_in(longer) == value
    and longer <= ones(field.shift + field.width())
    and every i in 0..fields.size { fields[i].value_in(longer) == fields[i].value_in(word) }
}

pub proof fn append_field(fields: [Field], field: Field, word: u64, value: u64) {
  require are_adjacent(fields), field.shift == end_of(fields, fields.size)
  require word <= ones(field.shift), value <= field.mask
  claim value << field.shift == value <<% field.shift
  claim is_appended(fields, field, word, value, word | (value <<% field.shift))

  bit_field.write_field(word, value, field.shift, field.width())
  prove every i in 0..fields.size {
    fields[i].value_in(word | (value <<% field.shift)) == fields[i].value_in(word)
  } by {
    bit_field.write_above(word, value, field.shift, fields[i].shift, fields[i].width())
  }
}

proof fn append_top_bit(fields: [Field], field: Field, word: u64) {
  require are_adjacent(fields),
    field.shift == end_of(fields, fields.size),
    word <= ones(field.shift)
  claim is_appended(
    fields,
    field,
    word,
    ones(field.width() - 1) + 1,
    word | (u64(1) << (field.shift + field.width() - 1)),
  )

  append_field(fields, field, word, ones(field.width() - 1) + 1)
}

// The field has joined the last group, or else started a new one.
spec fn is_grown(groups: [Group], grown: [Group], fields: [Field], field: Field) -> Bool {
  last = grown.last() else return false
  is_new = fields.size == 0 or fields[fields.size - 1].period != field.period
  (every id in 0..grown.size - 1 { id < groups.size and grown[id] == groups[id] })
    and last.refill == u64(field.period) <<% field.shift
    and if is_new {
      grown.size == groups.size + 1
        and last.most_urgent == field
        and last.first == fields.size
        and last.size == 1
        and last.width == field.width()
        and last.bits == field.mask <<% field.shift
    } else {
      groups.last() is some(was)
        and grown.size == groups.size
        and last.most_urgent == was.most_urgent
        and last.first == was.first
        and last.size == was.size + 1
        and last.width == was.width
        and last.bits == was.bits | (field.mask <<% field.shift)
    }
}

proof fn group_grows(groups: [Group], grown: [Group], fields: [Field], field: Field) {
  require are_adjacent(fields),
    are_groups_of(groups, fields),
    field.shift == end_of(fields, fields.size)
  require is_grown(groups, grown, fields, field)
  claim are_groups_of(grown, fields + [field])

  last = grown[grown.size - 1]
  if grown.size == groups.size {
    prove is_group_of(groups[groups.size - 1], fields)
    fields_rise(fields, last.first, fields.size)
  }

  bit_field.extend_run(last.most_urgent.shift, field.shift, field.width())
  prove is_group_of(last, fields + [field])
  prove every id in 0..grown.size - 1 { is_group_of(grown[id], fields + [field]) } by {
    prove is_group_of(groups[id], fields)
  }
}

proof fn subtract_fields(fields: [Field], a: u64, b: u64, count: Int) {
  require are_adjacent(fields), 0 <= count <= fields.size
  require every i in 0..fields.size { fields[i].value_in(a) >= fields[i].value_in(b) }
  decreases count
  claim (a & ones(end_of(fields, count))) >= (b & ones(end_of(fields, count)))
  claim every i in 0..count {
    fields[i].value_in(a -% b) == fields[i].value_in(a) - fields[i].value_in(b)
  }

  if count > 0 {
    subtract_fields(fields, a, b, count - 1)
    bit_field.subtract_field(a, b, fields[count - 1].shift, fields[count - 1].width())
  }
}

proof fn add_fields(fields: [Field], a: u64, b: u64, count: Int) {
  require are_adjacent(fields), 0 <= count <= fields.size
  require every i in 0..fields.size {
    fields[i].value_in(a) + fields[i].value_in(b) <= fields[i].mask
  }

  decreases count
  claim (a & ones(end_of(fields, count))) + (b & ones(end_of(fields, count)))
    <= ones(end_of(fields, count))
  claim every i in 0..count {
    fields[i].value_in(a +% b) == fields[i].value_in(a) + fields[i].value_in(b)
  }

  if count > 0 {
    add_fields(fields, a, b, count - 1)
    bit_field.add_field(a, b, fields[count - 1].shift, fields[count - 1].width())
  }
}

proof fn no_field_borrows(fields: [Field], a: u64, b: u64, top_bits: u64) {
  require every i in 0..fields.size {
    fields[i].value_in(top_bits) == ones(fields[i].width() - 1) + 1
  }

  require (((a -% b) ^ a ^ b) & (top_bits <<% 1)) == 0
  claim every i in 0..fields.size { fields[i].value_in(a) >= fields[i].value_in(b) } by {
    bit_field.no_borrow(a, b, top_bits, fields[i].shift, fields[i].width())
  }
}

proof fn group_masks(fields: [Field], group: Group, i: Int) {
  require are_adjacent(fields), is_group_of(group, fields), 0 <= i < fields.size

  spec end = group.first + group.size
  claim fields[i].value_in(group.bits) == if group.first <= i < end { fields[i].mask } else { 0 }
  claim fields[i].value_in(group.refill) == if i == end - 1 { fields[i].period } else { 0 }
  claim fields[i].value_in(group.most_urgent.mask <<% group.most_urgent.shift)
    == if i == group.first { fields[i].mask } else { 0 }

  fields_rise(fields, group.first, end)
  if i < group.first {
    fields_rise(fields, i + 1, group.first)
  } else {
    fields_rise(fields, group.first, i)
  }

  if i < end { fields_rise(fields, i + 1, end) } else { fields_rise(fields, end, i) }
  bit_field.run_of_ones(
    group.most_urgent.shift,
    end_of(fields, end),
    fields[i].shift,
    fields[i].width(),
  )
  only_field(fields, end - 1, u64(group.most_urgent.period), i)
  only_field(fields, group.first, group.most_urgent.mask, i)
}

// A word with just one field written.
proof fn only_field(fields: [Field], written: Int, value: u64, i: Int) {
  require are_adjacent(fields),
    0 <= written < fields.size,
    0 <= i < fields.size,
    value <= fields[written].mask
  claim fields[i].value_in(value <<% fields[written].shift) == if i == written { value } else { 0 }

  field = fields[written]
  bit_field.write_field(0, value, field.shift, field.width())
  if i < written {
    bit_field.write_above(0, value, field.shift, fields[i].shift, fields[i].width())
  } else if i > written {
    bit_field.nothing_above(
      value <<% field.shift,
      field.shift + field.width(),
      fields[i].shift,
      fields[i].width(),
    )
  }
}

spec fn is_moved_down(fields: [Field], group: Group, aged: u64, i: Int) -> Bool {
  end = group.first + group.size
  moved = (aged & ~group.bits) | (((aged & group.bits) >> group.width) & group.bits) | group.refill
  0 <= i < fields.size
    and end <= fields.size
    and fields[i].value_in(moved)
      == if i == end - 1 {
        u64(fields[i].period)
      } else {
        fields[if group.first <= i < end { i + 1 } else { i }].value_in(aged)
      }
}

proof fn move_group_down(fields: [Field], group: Group, aged: u64, i: Int) {
  require are_adjacent(fields), is_group_of(group, fields), 0 <= i < fields.size
  claim is_moved_down(fields, group, aged, i)

  end = group.first + group.size
  (shift, width) = (fields[i].shift, fields[i].width())
  shifted = (aged & group.bits) >> group.width
  group_masks(fields, group, i)
  bit_field.merge(aged, shifted, group.bits, group.refill, shift, width)
  if group.first <= i < end - 1 {
    group_masks(fields, group, i + 1)
    bit_field.move_down(aged & group.bits, shift, width)
    bit_field.masked(aged, group.bits, shift + width, width)
  } else if i == end - 1 {
    bit_field.top_moves_down(aged, group.most_urgent.shift, shift, width)
  }
}

spec fn is_moved_up(fields: [Field], group: Group, next: u64, i: Int) -> Bool {
  any_time = group.most_urgent.mask <<% group.most_urgent.shift
  moved = (next & ~group.bits) | (((next & group.bits) <<% group.width) & group.bits) | any_time
  0 <= i < fields.size
    and fields[i].value_in(moved)
      == if i == group.first {
        fields[i].mask
      } else {
        fields[if group.first < i < group.first + group.size { i - 1 } else { i }].value_in(next)
      }
}

proof fn move_group_up(fields: [Field], group: Group, next: u64, i: Int) {
  require are_adjacent(fields), is_group_of(group, fields), 0 <= i < fields.size
  claim is_moved_up(fields, group, next, i)

  (shift, width) = (fields[i].shift, fields[i].width())
  any_time = group.most_urgent.mask <<% group.most_urgent.shift
  group_masks(fields, group, i)
  bit_field.merge(next, (next & group.bits) <<% group.width, group.bits, any_time, shift, width)
  if group.first < i < group.first + group.size {
    group_masks(fields, group, i - 1)
    bit_field.move_down(next & group.bits, shift - width, width)
    bit_field.masked(next, group.bits, shift - width, width)
  }
}

// The top `count` bits of `marks` are set in each field where b's is the smaller, and no others
// are.
spec fn marks_smaller(fields: [Field], a: u64, b: u64, marks: u64, count: Int) -> Bool {
  every i in 0..fields.size {
    fields[i].value_in(marks)
      == if fields[i].value_in(a) >= fields[i].value_in(b) {
        top_run(fields[i].width(), count)
      } else {
        0
      }
  }
}

proof fn compare_fields(fields: [Field], a: u64, b: u64, top_bits: u64) {
  require are_adjacent(fields)
  require every i in 0..fields.size {
    fields[i].value_in(top_bits) == ones(fields[i].width() - 1) + 1
  }

  spec difference = (a | top_bits) -% (b & ~top_bits)
  claim marks_smaller(fields, a, b, ((a & ~b) | (~(a ^ b) & difference)) & top_bits, 1)

  prove every i in 0..fields.size {
    fields[i].value_in(a | top_bits) >= fields[i].value_in(b & ~top_bits)
  } by {
    bit_field.compare(a, b, top_bits, difference, fields[i].shift, fields[i].width())
  }

  subtract_fields(fields, a | top_bits, b & ~top_bits, fields.size)
  prove every i in 0..fields.size {
    fields[i].value_in(((a & ~b) | (~(a ^ b) & difference)) & top_bits)
      == if fields[i].value_in(a) >= fields[i].value_in(b) {
        top_run(fields[i].width(), 1)
      } else {
        0
      }
  } by {
    bit_field.compare(a, b, top_bits, difference, fields[i].shift, fields[i].width())
  }
}

proof fn spread_marks(fields: [Field], a: u64, b: u64, marks: u64, below_top: u64, step: Int) {
  require 1 <= step <= 32, marks_smaller(fields, a, b, marks, step)
  require every i in 0..fields.size { fields[i].value_in(below_top) == fields[i].mask >> step }
  claim marks_smaller(fields, a, b, marks | ((marks >> step) & below_top), 2 * step)

  prove every i in 0..fields.size {
    fields[i].value_in(marks | ((marks >> step) & below_top))
      == if fields[i].value_in(a) >= fields[i].value_in(b) {
        top_run(fields[i].width(), 2 * step)
      } else {
        0
      }
  } by {
    bit_field.smear(marks, below_top, step, fields[i].shift, fields[i].width())
    bit_field.run_doubles(fields[i].width(), step)
  }
}

proof fn select_fields(fields: [Field], a: u64, b: u64, marks: u64) {
  require marks_smaller(fields, a, b, marks, 64)
  claim every i in 0..fields.size {
    fields[i].value_in((a & ~marks) | (b & marks))
      == min(fields[i].value_in(a), fields[i].value_in(b))
  } by {
    prove top_run(fields[i].width(), 64) == ones(fields[i].width())
    bit_field.merge(a, b, marks, 0, fields[i].shift, fields[i].width())
  }
}

pub proof fn group_is_queue(packing: Layout, word: u64, id: Int) {
  require 0 <= id < packing.groups.size
  claim fate.is_queue(packing.plates(word), packing.groups[id].first, packing.groups[id].size)
  claim packing.groups[id].most_urgent == packing.fields[packing.groups[id].first]
}

pub proof fn plate_has_group(groups: [Group], count: Int, plate: Int) {
  require 0 <= count <= groups.size, 0 <= plate < plates_in(groups, count)
  require every id in 0..groups.size { groups[id].first == plates_in(groups, id) }
  decreases count
  claim any id in 0..count {
    groups[id].first <= plate < groups[id].first + groups[id].size
  }

  if plate < groups[count - 1].first { plate_has_group(groups, count - 1, plate) }
}

pub proof fn groups_rise(packing: Layout, low: Int, high: Int) {
  require 0 <= low <= high <= packing.groups.size
  decreases high
  claim plates_in(packing.groups, low) <= plates_in(packing.groups, high)

  if low < high { groups_rise(packing, low, high - 1) }
}
