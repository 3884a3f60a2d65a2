// What it means for an act to be doomed. This module is never compiled. It gives the words for the
// other modules' claims, and knows nothing of how the solver works.
part proofs/fate, proofs/demand, proofs/turns, proofs/fewer, proofs/plans

import ./act { Period, Plate }

// No list that a program can hold is longer. A proof's own lists can be, so some lemmas ask for
// this.
pub const max_list_size = 1 << 48

// Proofs join two of those, such as the touches so far and the rest of a win.
const max_joined_size = 2 * max_list_size

// A spinning plate. It needs its next touch within `time_left` beats, and has fallen at 0.
pub spec data Spin { period: Int, time_left: Int }

// Each plate has just been touched.
pub spec fn at_start(periods: [Period]) -> List<Spin> {
  periods.map(period => Spin { period, time_left: period })
}

pub spec fn after_touch(plates: [Spin], touched: Int) -> List<Spin> {
  opaque

  claim result.size == plates.size
  claim every i in 0..plates.size {
    result[i].period == plates[i].period
      and result[i].time_left
        == if i == touched { plates[i].period } else { plates[i].time_left - 1 }
  }

  aged = plates.map(plate => Spin { ..plate, time_left: plate.time_left - 1 })
  if touched < 0 or touched >= plates.size { return aged }
  aged.with_item_at(touched, Spin { ..plates[touched], time_left: plates[touched].period })
}

pub spec fn after_touches(plates: [Spin], touches: [Plate]) -> List<Spin> {
  claim result.size == plates.size
  claim every i in 0..plates.size { result[i].period == plates[i].period }

  last = touches.last() else return plates
  after_touch(after_touches(plates, touches[..touches.size - 1]), last)
}

pub spec fn is_up(plates: [Spin]) -> Bool {
  every i in 0..plates.size { plates[i].time_left >= 1 }
}

// Whether each touch is for one of the plates, and none of them is ever down.
pub spec fn stays_up(plates: [Spin], touches: [Plate]) -> Bool {
  claim if result { is_up(after_touches(plates, touches)) }

  last = touches.last() else return is_up(plates)
  last < plates.size
    and stays_up(plates, touches[..touches.size - 1])
    and is_up(after_touches(plates, touches))
}

pub spec fn keeps_all(plates: [Spin], routine: [Plate]) -> Bool {
  every i in 0..plates.size { act.never_drops(routine, i, plates[i].period) }
}

// Whether the opening, and then the routine forever, drop no plate. After its first lap, an endless
// routine no longer depends on what came before it.
pub spec fn is_plan(plates: [Spin], opening: [Plate], routine: [Plate]) -> Bool {
  stays_up(plates, opening + routine) and keeps_all(plates, routine)
}

// Whether these touches from the act's start drop no plate, and end with a lap of an endless
// routine.
pub spec fn is_winning_game(periods: [Period], touches: [Plate]) -> Bool {
  stays_up(at_start(periods), touches)
    and any start in 0..touches.size { act.lasts_forever(periods, touches[start..]) }
}

// Whether some choice of touches keeps every plate up for this many beats.
pub spec fn can_last(plates: [Spin], beats: Int) -> Bool {
  decreases beats

  if beats <= 0 { return is_up(plates) }
  is_up(plates)
    and any touched in 0..plates.size { can_last(after_touch(plates, touched), beats - 1) }
}

// A count with no limit.
spec data Beats { count: Int }

// Whether there's a number of beats that no choice of touches gets through.
pub spec fn is_doomed(plates: [Spin]) -> Bool {
  opaque

  plates.size > 0 and any beats: Beats { not can_last(plates, beats.count) }
}

pub spec fn is_doomed_act(periods: [Period]) -> Bool { is_doomed(at_start(periods)) }

// These are some of `count` plates, with none twice.
pub spec fn is_choice(chosen: [Plate], count: Int) -> Bool {
  every j in 0..chosen.size {
    chosen[j] < count and every i in 0..j { chosen[i] != chosen[j] }
  }
}

pub spec fn only(plates: [Spin], chosen: [Plate]) -> List<Spin> {
  opaque

  claim result.size == chosen.size
  claim every i in 0..chosen.size { result[i] == plate_at(plates, chosen[i]) }

  chosen.map(plate => plate_at(plates, plate))
}

// Whether these plates would crash even with no others.
pub spec fn are_doomed_alone(plates: [Spin], culprits: [Plate]) -> Bool {
  is_choice(culprits, plates.size) and is_doomed(only(plates, culprits))
}

// The fewest touches that keep the plate up for this many beats.
pub spec fn touches_needed(plate: Spin, beats: Int) -> Int {
  opaque

  claim result >= 0
  claim if plate.period >= 1 { (result == 0) == (plate.time_left > beats) }

  if plate.time_left > beats or plate.period < 1 { return 0 }
  1 + (beats - plate.time_left) / plate.period
}

pub spec fn demand(plates: [Spin], beats: Int) -> Int {
  plates.sum(plate => touches_needed(plate, beats))
}

// Whether more plates need a touch within this many beats than there are beats.
pub spec fn is_crowded(plates: [Spin], beats: Int) -> Bool {
  beats >= 0 and plates.count(plate => plate.time_left <= beats) > beats
}

// An act that's doomed from its start has no routine.
pub proof fn doomed_has_no_routine(periods: [Period], routine: [Plate]) {
  require routine.size <= max_list_size
  claim if is_doomed(at_start(periods)) { not act.lasts_forever(periods, routine) }

  if act.lasts_forever(periods, routine) {
    routine_is_not_doomed(periods, at_start(periods), routine)
  }
}
