// A beat has room for one touch, so plates that need more touches than there are beats are doomed.
part of fate

pub proof fn needs_its_share(plate: Spin, beats: Int) {
  require 1 <= plate.time_left <= plate.period, beats >= 0
  claim touches_needed(plate, beats) >= beats / plate.period
}

// A beat leaves a plate's need as it was, or lowers it by one at most if the plate is touched.
pub proof fn need_after_beat(plate: Spin, next: Spin, beats: Int) {
  require next.period == plate.period, plate.time_left >= 1
  claim if next.time_left == plate.time_left - 1 {
    touches_needed(next, beats - 1) == touches_needed(plate, beats)
  }

  claim if next.time_left == plate.period {
    touches_needed(next, beats - 1) >= touches_needed(plate, beats) - 1
  }
}

proof fn demand_after_touch(plates: [Spin], touched: Int, count: Int, beats: Int) {
  require is_up(plates), 0 <= count <= plates.size, 0 <= touched < plates.size
  decreases count
  claim demand(after_touch(plates, touched)[..count], beats - 1)
    >= demand(plates[..count], beats)
      - if touched < count and touches_needed(plates[touched], beats) > 0 { 1 } else { 0 }

  if count > 0 {
    next = after_touch(plates, touched)
    demand_after_touch(plates, touched, count - 1, beats)
    need_after_beat(plates[count - 1], next[count - 1], beats)
  }
}

proof fn lasting_limits_demand(plates: [Spin], beats: Int) {
  require beats >= 0, can_last(plates, beats)
  decreases beats
  claim demand(plates, beats) <= beats

  if beats == 0 {} else {
    prove every touched in 0..plates.size {
      if can_last(after_touch(plates, touched), beats - 1) { demand(plates, beats) <= beats }
    } by {
      lasting_limits_demand(after_touch(plates, touched), beats - 1)
      demand_after_touch(plates, touched, plates.size, beats)
    }
  }
}

pub proof fn overbooked_is_doomed(plates: [Spin], beats: Int) {
  require beats >= 0, demand(plates, beats) > beats
  claim is_doomed(plates)

  if can_last(plates, beats) { lasting_limits_demand(plates, beats) }
}

pub proof fn crowded_is_doomed(plates: [Spin], beats: Int) {
  require is_crowded(plates, beats), every i in 0..plates.size { plates[i].period >= 1 }
  claim is_doomed(plates)

  overbooked_is_doomed(plates, beats)
}

// If every beat is needed, none can go to a plate that could wait.
pub proof fn wasted_beat_is_doomed(plates: [Spin], touched: Int, beats: Int) {
  require is_up(plates), 0 <= touched < plates.size, beats >= 1
  require demand(plates, beats) >= beats, touches_needed(plates[touched], beats) == 0
  claim is_doomed(after_touch(plates, touched))

  overbooked_is_doomed(after_touch(plates, touched), beats - 1)
}
