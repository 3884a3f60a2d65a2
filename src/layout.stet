// Packs every plate's remaining time into one word.
//
// Each plate has a field that's just wide enough for its period. Plates with equal periods are
// interchangeable, so they form a group, whose fields are kept in order with the most urgent
// lowest. It never helps to touch any but the most urgent of a group, so a move only names a group.
import ./act { Period }
import ./fate { Spin }

// The top bit is left free, to show when the highest field borrows in a subtraction.
pub const state_bits = 63

// No field of a State is 0, since that plate would have fallen.
pub type State = u64

// A state that stands for all those that it covers, in which no plate has more time left. Less time
// never helps, so one dead Bound rules out all of them. A group's fields needn't be in order.
pub type Bound = u64

type Shift = Int where 0 <= it <= state_bits

// Even the smallest periods, 1, 2, 3 and so on, fill the word after 17 different ones.
pub type GroupId = Int where 0 <= it < 17

pub data Timer { period: Period, time_left: Period } where time_left <= period

pub spec fn spins(timers: [Timer]) -> List<Spin> {
  opaque

  claim result.size == timers.size
  claim every i in 0..timers.size {
    result[i].period == timers[i].period and result[i].time_left == timers[i].time_left
  }

  timers.map(timer => Spin { period: timer.period, time_left: timer.time_left })
}

pub data Field { period: Period, shift: Shift, mask: u64 }

pub inline fn Field.time_left(self, state: State) -> Int { Int((state >> @shift) & @mask) }

pub type Group {
  pub readonly most_urgent: Field,
  pub readonly first: Size,  // the position of its first timer
  pub readonly size: Size,
  width: Shift,
  bits: u64,
  refill: u64,  // a full period, in the group's top field
}

pub type Layout {
  pub readonly fields: List<Field> = [],
  pub readonly groups: List<Group> = [],
  pub readonly start: State = 0,
  pub readonly fresh: State = 0,  // every plate has its full period
  one_beat: u64 = 0,              // a 1 in every field
  top_bits: u64 = 0,              // of every field
  // Item i has the bits that are at least 2 ^ i below the top of their field.
  below_top: [u64; 6] = [0; 6],
}

pub fn width_of(period: Period) -> Shift { u64(period).bit_width() }

pub fn fits(timers: [Timer]) -> Bool { timers.sum(timer => width_of(timer.period)) <= state_bits }

// The timers have to be sorted by period, and then by the time that's left.
pub fn Layout.new(timers: [Timer]) -> Layout {
  require fits(timers)

  var layout = Layout {}, shift = 0
  for position, timer in timers {
    width = width_of(timer.period)
    field = Field { period: timer.period, shift, mask: (u64(1) << width) - 1 }
    if position == 0 or timers[position - 1].period != timer.period {
      layout.groups.push(Group {
        most_urgent: field,
        first: position,
        size: 0,
        width,
        bits: 0,
        refill: 0,
      })
    }

    edit group = layout.groups[layout.groups.size - 1]
    group.size += 1
    group.bits |= field.mask << shift
    group.refill = u64(timer.period) << shift

    layout.fields.push(field)
    layout.start |= u64(timer.time_left) << shift
    layout.fresh |= u64(timer.period) << shift
    layout.one_beat |= u64(1) << shift
    layout.top_bits |= u64(1) << (shift + width - 1)
    for i in 0..6 { layout.below_top[i] |= (field.mask >> (1 << i)) << shift }
    shift += width
  }

  layout
}

// Returns the state a beat later. The group's most urgent plate leaves the bottom of the group, and
// comes back at the top with a full period. No other plate may be due.
pub inline fn Layout.after_touch(self, state: State, touched: GroupId) -> State {
  group = @groups[touched]
  aged = state - @one_beat
  moved_down = ((aged & group.bits) >> group.width) & group.bits
  (aged & ~group.bits) | moved_down | group.refill
}

// Narrows the bound to the states from which this touch drops a plate, or leads to one that `next`
// covers. The touched plate has to have its full period in `next`, as it does after any such touch.
pub inline fn Layout.before_touch(self, bound: Bound, touched: GroupId, next: Bound) -> Bound {
  require (next & @groups[touched].refill) == @groups[touched].refill

  group = @groups[touched]
  moved_up = ((next & group.bits) <<% group.width) & group.bits
  any_time = group.most_urgent.mask << group.most_urgent.shift
  @least(bound - @one_beat, (next & ~group.bits) | moved_up | any_time) + @one_beat
}

// Subtracts whole words, and looks for a field that had to borrow from the one above it.
pub inline fn Layout.covers(self, bound: Bound, state: State) -> Bool {
  (((bound -% state) ^ bound ^ state) & (@top_bits << 1)) == 0
}

// Takes the smaller of each pair of fields.
inline fn Layout.least(self, a: u64, b: u64) -> u64 {
  low_difference = (a | @top_bits) - (b & ~@top_bits)
  var from_b = ((a & ~b) | (~(a ^ b) & low_difference)) & @top_bits
  for i in 0..6 { from_b |= (from_b >> (1 << i)) & @below_top[i] }
  (a & ~from_b) | (b & from_b)
}
