// Packs every plate's remaining time into one word.
//
// Each plate has a field that's just wide enough for its period. Plates with equal periods are
// interchangeable, so they form a group, whose fields are kept in order with the most urgent
// lowest. It never helps to touch any but the most urgent of a group, so a move only names a group.
import ./act { Period }

// The top bit is left for the table of states, which keeps a mark there.
pub const state_bits = 63

// No field of a State is 0, since that plate would have fallen.
pub type State = u64

type Shift = Int where 0 <= it <= state_bits

// Even the smallest periods, 1, 2, 3 and so on, fill the word after 17 different ones.
pub type GroupId = Int where 0 <= it < 17

pub data Timer { period: Period, time_left: Period } where time_left <= period

pub data Field { period: Period, shift: Shift, mask: u64 }

pub inline fn Field.time_left(self, state: State) -> Int { Int((state >> @shift) & @mask) }

pub type Group {
  pub readonly most_urgent: Field,
  pub readonly first: Size,  // the position of its first timer
  pub readonly size: Size,
  width: Shift,
  bits: u64,
  refill: u64,  // a full period, in the group's top field
}

pub type Layout {
  pub readonly fields: List<Field> = [],
  pub readonly groups: List<Group> = [],
  pub readonly start: State = 0,
  one_beat: u64 = 0,  // a 1 in every field
}

pub fn width_of(period: Period) -> Shift { u64(period).bit_width() }

pub fn fits(timers: [Timer]) -> Bool { timers.sum(timer => width_of(timer.period)) <= state_bits }

// The timers have to be sorted by period, and then by the time that's left.
pub fn Layout.new(timers: [Timer]) -> Layout {
  require fits(timers)

  var layout = Layout {}, shift = 0
  for position, timer in timers {
    width = width_of(timer.period)
    field = Field { period: timer.period, shift, mask: (u64(1) << width) - 1 }
    if position == 0 or timers[position - 1].period != timer.period {
      layout.groups.push(Group {
        most_urgent: field,
        first: position,
        size: 0,
        width,
        bits: 0,
        refill: 0,
      })
    }

    edit group = layout.groups[layout.groups.size - 1]
    group.size += 1
    group.bits |= field.mask << shift
    group.refill = u64(timer.period) << shift

    layout.fields.push(field)
    layout.start |= u64(timer.time_left) << shift
    layout.one_beat |= u64(1) << shift
    shift += width
  }

  layout
}

// Returns the state a beat later. The group's most urgent plate leaves the bottom of the group, and
// comes back at the top with a full period. No other plate may be due.
pub inline fn Layout.after_touch(self, state: State, touched: GroupId) -> State {
  group = @groups[touched]
  aged = state - @one_beat
  moved_down = ((aged & group.bits) >> group.width) & group.bits
  (aged & ~group.bits) | moved_down | group.refill
}
