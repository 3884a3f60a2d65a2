part of lookahead

spec fn touches_up_to(beat: Int, period: Int) -> Int {
  if beat < horizon or period < 1 { 0 } else { 1 + (beat - horizon) / period }
}

proof fn read_forecast(plate: Spin, beats: Int) {
  require plate.time_left >= 1, plate.period >= 1, 1 <= beats <= horizon
  claim touches_up_to(horizon - min(plate.time_left, horizon + 1) + beats, plate.period)
    == touches_needed(plate, beats)
}

spec fn most_time(plate: Spin, beats: Int) -> Int {
  plate.period - max(touches_needed(plate, beats) * plate.period - beats, 0)
}

spec fn has_most_time(plate: Spin, bound: Spin, beats: Int) -> Bool {
  bound.period == plate.period
    and plate.time_left <= bound.time_left
    and touches_needed(bound, beats) == touches_needed(plate, beats)
}

proof fn most_time_is_as_busy(plate: Spin, beats: Int) {
  require 1 <= plate.time_left <= plate.period, beats >= 1

  spec bound = Spin { ..plate, time_left: most_time(plate, beats) }
  claim has_most_time(plate, bound, beats)
}

pub proof fn same_demand(plates: [Spin], bound: [Spin], beats: Int) {
  require is_as_busy(plates, bound, beats)
  claim demand(bound, beats) == demand(plates, beats)
}

// A touch that the outlook allows lets no plate fall.
pub proof fn allowed_touch_is_safe(plates: [Spin], outlook: Outlook, touched: Int) {
  require fate.is_position(plates), is_outlook(plates, outlook), 0 <= touched < plates.size
  require plates[touched].time_left <= outlook.due_within()
  claim fate.is_up(fate.after_touch(plates, touched))
}
