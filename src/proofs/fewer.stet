// Two ways for a smaller act to doom a larger one: leaving plates out, and striking out the beats
// of the fastest.
part of fate

pub proof fn culprits_doom_all(plates: [Spin], culprits: [Plate]) {
  require are_doomed_alone(plates, culprits), is_within_periods(plates)
  claim is_doomed(plates)

  harder_is_doomed(only(plates, culprits), plates, culprits.map(plate => Int(plate)))
}

pub proof fn culprits_in_any_order(plates: [Spin], culprits: [Plate], reordered: [Plate]) {
  require are_doomed_alone(plates, culprits),
    is_within_periods(plates),
    is_permutation(reordered, culprits)
  claim are_doomed_alone(plates, reordered)

  places = culprits.map(plate => Int(reordered.find(plate) else 0))

  harder_is_doomed(only(plates, culprits), only(plates, reordered), places)
}

// A plate's period, counted in the beats that don't go to the fastest plate.
pub spec fn struck_period(period: Int, fastest: Int) -> Int {
  period - (period + 1) / max(fastest, 1)
}

// The same for the time that a plate has left.
spec fn struck_time(time_left: Int, fastest: Spin) -> Int {
  time_left - touches_needed(fastest, time_left)
}

// `others` has all of the plates but the first, with at least the time that striking it out leaves.
spec fn is_struck(others: [Spin], plates: [Spin]) -> Bool {
  others.size + 1 == plates.size and every i in 0..others.size {
    others[i].period == struck_period(plates[i + 1].period, plates[0].period)
      and others[i].time_left >= struck_time(plates[i + 1].time_left, plates[0])
  }
}

// Only one plate can have been touched on the last beat.
proof fn struck_time_is_within_period(plate: Spin, fastest: Spin) {
  require fastest.period >= 2,
    1 <= fastest.time_left <= fastest.period,
    1 <= plate.time_left <= plate.period
  require fastest.time_left < fastest.period or plate.time_left < plate.period
  claim struck_time(plate.time_left, fastest) <= struck_period(plate.period, fastest.period)
}

proof fn strike_a_beat(others: [Spin], plates: [Spin], touched: Int) {
  require is_struck(others, plates), plates[0].period >= 2, 0 <= touched < plates.size
  require is_up(plates), is_within_periods(plates), is_up(after_touch(plates, touched))
  claim is_up(others)
  claim is_struck(
    if touched == 0 { others } else { after_touch(others, touched - 1) },
    after_touch(plates, touched),
  )

  next = after_touch(plates, touched)
  rest = if touched == 0 { others } else { after_touch(others, touched - 1) }
  prove every i in 0..others.size {
    others[i].time_left >= 1 and rest[i].time_left >= struck_time(next[i + 1].time_left, next[0])
  } by {
    need_after_beat(plates[0], next[0], plates[i + 1].time_left)
    if i + 1 == touched { struck_time_is_within_period(next[i + 1], next[0]) }
  }
}

proof fn struck_crash_is_doom(others: [Spin], plates: [Spin], beats: Int) {
  require others.size > 0, is_struck(others, plates), plates[0].period >= 2
  require is_up(plates), is_within_periods(plates), not can_last(others, beats)
  decreases (max(beats, 0), plates[1].time_left)
  claim is_doomed(plates)

  prove every touched in 0..plates.size { is_doomed(after_touch(plates, touched)) } by {
    next = after_touch(plates, touched)
    if is_up(next) {
      strike_a_beat(others, plates, touched)
      if touched == 0 {
        struck_crash_is_doom(others, next, beats)
      } else {
        struck_crash_is_doom(after_touch(others, touched - 1), next, beats - 1)
      }
    }
  }

  every_touch_is_doomed(plates)
}

// The other plates, at the start of an act from which the first one's beats are struck out.
pub spec fn is_without_first(others: [Spin], plates: [Spin]) -> Bool {
  others.size + 1 == plates.size and every i in 0..others.size {
    others[i].period == struck_period(plates[i + 1].period, plates[0].period)
      and others[i].time_left == others[i].period
  }
}

pub proof fn struck_doom_is_doom(others: [Spin], plates: [Spin]) {
  require is_without_first(others, plates),
    plates[0].period >= 2,
    is_up(plates),
    is_within_periods(plates),
    is_doomed(others)
  claim is_doomed(plates)

  prove every touched in 0..plates.size { is_doomed(after_touch(plates, touched)) } by {
    next = after_touch(plates, touched)
    if is_up(next) {
      prove every i in 0..others.size {
        others[i].time_left >= struck_time(next[i + 1].time_left, next[0])
      } by {
        struck_time_is_within_period(next[i + 1], next[0])
      }

      prove every beats: Beats {
        if not can_last(others, beats.count) { is_doomed(next) }
      } by {
        struck_crash_is_doom(others, next, beats.count)
      }
    }
  }

  every_touch_is_doomed(plates)
}

// A plate of period 1 takes every beat.
pub proof fn no_beat_is_left(plates: [Spin]) {
  require plates.size >= 2, plates[0].period == 1, is_up(plates), is_within_periods(plates)
  claim is_doomed(plates)

  beats = plates[1].time_left
  overbooked_is_doomed(plates, beats)
}
