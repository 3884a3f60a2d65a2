// Packs every plate's remaining time into one word.
//
// Each plate has a field that's just wide enough for its period. Plates with equal periods are
// interchangeable, so they form a group, whose fields are kept in order with the most urgent
// lowest. It never helps to touch any but the most urgent of a group, so a move only names a group.
part proofs/layout

import ./act { Period }
import ./proofs/bit_field { field_of, is_field, ones, top_run }
import ./fate { Spin }

// The top bit is left free, to show when the highest field borrows in a subtraction.
pub const state_bits = 63

// No field of a State is 0, since that plate would have fallen.
pub type State = u64

// A state that stands for all those that it covers, in which no plate has more time left. Less time
// never helps, so one dead Bound rules out all of them. A group's fields needn't be in order.
pub type Bound = u64

type Shift = Int where 0 <= it <= state_bits

// Even the smallest periods, 1, 2, 3 and so on, fill the word after 17 different ones.
pub type GroupId = Int where 0 <= it < 17

pub data Timer { period: Period, time_left: Period } where time_left <= period

pub spec fn spins(timers: [Timer]) -> List<Spin> {
  opaque

  claim result.size == timers.size
  claim every i in 0..timers.size {
    result[i].period == timers[i].period and result[i].time_left == timers[i].time_left
  }

  timers.map(timer => Spin { period: timer.period, time_left: timer.time_left })
}

pub type Field { pub readonly period: Period, pub readonly shift: Shift, pub readonly mask: u64 }
  claim is_field(@shift, width_of(@period)) and @mask == ones(width_of(@period))

pub inline fn Field.time_left(self, state: State) -> Int {
  claim result == @value_in(state)

  Int((state >> @shift) & @mask)
}

pub spec fn Field.value_in(self, word: u64) -> u64 { field_of(word, @shift, width_of(@period)) }

pub type Group {
  pub readonly most_urgent: Field,
  pub readonly first: Size,  // the position of its first timer
  pub readonly size: Size,
  width: Shift,
  bits: u64,
  refill: u64,  // a full period, in the group's top field
}

pub type Layout {
  pub readonly fields: List<Field> = [],
  pub readonly groups: List<Group> = [],
  pub readonly start: State = 0,
  pub readonly fresh: State = 0,  // every plate has its full period
  one_beat: u64 = 0,              // a 1 in every field
  top_bits: u64 = 0,              // of every field
  // Item i has the bits that are at least 2 ^ i below the top of their field.
  below_top: [u64; 6] = [0; 6],
}
  claim are_adjacent(@fields) and are_groups_of(@groups, @fields)
  claim have_masks(@fields, @one_beat, @top_bits, @below_top) and @top_bits <= ones(state_bits)
  claim every field in @fields { field.value_in(@fresh) == field.period }

// What a word says about each plate.
pub spec fn Layout.plates(self, word: u64) -> List<Spin> {
  opaque

  claim result.size == @fields.size
  claim every i in 0..@fields.size {
    result[i].period == @fields[i].period and result[i].time_left == @fields[i].value_in(word)
  }

  @fields.map(field => Spin { period: field.period, time_left: field.value_in(word) })
}

pub fn width_of(period: Period) -> Shift {
  claim result >= 1 and period <= ones(result)

  u64(period).bit_width()
}

pub fn fits(timers: [Timer]) -> Bool { timers.sum(timer => width_of(timer.period)) <= state_bits }

// The timers have to be sorted by period, and then by the time that's left.
pub fn Layout.new(timers: [Timer]) -> Layout {
  require fits(timers)
  claim result.plates(result.start) == spins(timers)

  var layout = Layout {}, shift = 0
  for position, timer in timers {
    invariant layout.fields.size == position and shift == end_of(layout.fields, position)
    invariant shift == timers[..position].sum(each => width_of(each.period))
    invariant have_masks(layout.fields, layout.one_beat, layout.top_bits, layout.below_top)
    invariant every i in 0..position {
      layout.fields[i].period == timers[i].period
        and layout.fields[i].value_in(layout.fresh) == timers[i].period
        and layout.fields[i].value_in(layout.start) == timers[i].time_left
    }

    invariant every word in [layout.start, layout.fresh, layout.one_beat, layout.top_bits] {
      word <= ones(shift)
    }

    spec (fields, below_top) = (layout.fields, layout.below_top)
    width = width_of(timer.period)
    field = Field { period: timer.period, shift, mask: (u64(1) << width) - 1 }
    add_to_groups(edit layout.groups, layout.fields, field)

    proof append_field(fields, field, layout.start, u64(timer.time_left))
    proof append_field(fields, field, layout.fresh, u64(timer.period))
    proof append_field(fields, field, layout.one_beat, 1)
    proof append_top_bit(fields, field, layout.top_bits)
    layout.fields.push(field)
    layout.start |= u64(timer.time_left) << shift
    layout.fresh |= u64(timer.period) << shift
    layout.one_beat |= u64(1) << shift
    layout.top_bits |= u64(1) << (shift + width - 1)
    for i in 0..6 {
      invariant every k in 0..i {
        is_appended(fields, field, below_top[k], field.mask >> (1 << k), layout.below_top[k])
      }

      proof append_field(fields, field, below_top[i], field.mask >> (1 << i))
      layout.below_top[i] |= (field.mask >> (1 << i)) << shift
    }

    shift += width
  }

  layout
}

// The field joins the last group if it has that group's period, and otherwise starts a new one.
fn add_to_groups(edit groups: List<Group>, fields: [Field], field: Field) {
  proved require are_adjacent(fields) and field.shift == end_of(fields, fields.size)
  proved require are_groups_of(groups, fields)
  claim are_groups_of(groups, fields + [field])

  if fields.is_empty() or fields[fields.size - 1].period != field.period {
    width = width_of(field.period)
    groups.push(Group {
      most_urgent: field,
      first: fields.size,
      size: 0,
      width,
      bits: 0,
      refill: 0,
    })
  }

  edit group = groups[groups.size - 1]
  group.size += 1
  group.bits |= field.mask << field.shift
  group.refill = u64(field.period) << field.shift
  proof group_grows(old groups, groups, fields, field)
}

// Returns the state a beat later. The group's most urgent plate leaves the bottom of the group, and
// comes back at the top with a full period. No other plate may be due.
pub inline fn Layout.after_touch(self, state: State, touched: GroupId) -> State {
  proved require fate.is_up(@plates(state))
  claim @plates(result)
    == fate.after_turn(@plates(state), @groups[touched].first, @groups[touched].size)

  group = @groups[touched]
  aged = state - @one_beat
  proof subtract_fields(@fields, state, @one_beat, @fields.size)
  prove every i in 0..@fields.size { is_moved_down(@fields, group, aged, i) } by {
    move_group_down(@fields, group, aged, i)
  }

  moved_down = ((aged & group.bits) >> group.width) & group.bits
  (aged & ~group.bits) | moved_down | group.refill
}

// Narrows the bound to the states from which this touch drops a plate, or leads to one that `next`
// covers. The touched plate has to have its full period in `next`, as it does after any such touch.
pub inline fn Layout.before_touch(self, bound: Bound, touched: GroupId, next: Bound) -> Bound {
  require (next & @groups[touched].refill) == @groups[touched].refill
  proved require fate.is_up(@plates(bound))
  claim fate.is_before_turn(
    @plates(result),
    @plates(bound),
    @plates(next),
    @groups[touched].first,
    @groups[touched].size,
  )

  group = @groups[touched]
  moved_up = ((next & group.bits) <<% group.width) & group.bits
  any_time = group.most_urgent.mask << group.most_urgent.shift
  proof subtract_fields(@fields, bound, @one_beat, @fields.size)
  prove every i in 0..@fields.size { is_moved_up(@fields, group, next, i) } by {
    move_group_up(@fields, group, next, i)
  }

  aged = @least(bound - @one_beat, (next & ~group.bits) | moved_up | any_time)
  prove every i in 0..@fields.size {
    @fields[i].value_in(aged) + 1 <= @fields[i].value_in(bound) <= @fields[i].mask
  }

  proof add_fields(@fields, aged, @one_beat, @fields.size)
  aged + @one_beat
}

// Subtracts whole words, and looks for a field that had to borrow from the one above it.
pub inline fn Layout.covers(self, bound: Bound, state: State) -> Bool {
  claim if result { fate.is_within(@plates(state), @plates(bound)) }

  prove if (((bound -% state) ^ bound ^ state) & (@top_bits <<% 1)) == 0 {
    every field in @fields { field.value_in(state) <= field.value_in(bound) }
  } by {
    no_field_borrows(@fields, bound, state, @top_bits)
  }

  (((bound -% state) ^ bound ^ state) & (@top_bits << 1)) == 0
}

// Takes the smaller of each pair of fields.
inline fn Layout.least(self, a: u64, b: u64) -> u64 {
  claim every i in 0..@fields.size {
    @fields[i].value_in(result) == min(@fields[i].value_in(a), @fields[i].value_in(b))
  }

  proof compare_fields(@fields, a, b, @top_bits)
  low_difference = (a | @top_bits) - (b & ~@top_bits)
  var from_b = ((a & ~b) | (~(a ^ b) & low_difference)) & @top_bits
  for i in 0..6 {
    proof spread_marks(@fields, a, b, from_b, @below_top[i], 1 << i)
    from_b |= (from_b >> (1 << i)) & @below_top[i]
  }

  proof select_fields(@fields, a, b, from_b)
  (a & ~from_b) | (b & from_b)
}
