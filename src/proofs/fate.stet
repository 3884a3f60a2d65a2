part of fate

proof fn lasts_for_fewer(plates: [Spin], beats: Int, fewer: Int) {
  require can_last(plates, beats), fewer <= beats
  decreases beats
  claim can_last(plates, fewer)

  if fewer > 0 {
    prove every touched in 0..plates.size {
      if can_last(after_touch(plates, touched), beats - 1) {
        can_last(after_touch(plates, touched), fewer - 1)
      }
    } by {
      lasts_for_fewer(after_touch(plates, touched), beats - 1, fewer - 1)
    }
  }
}

pub proof fn fallen_is_doomed(plates: [Spin]) {
  require not is_up(plates)
  claim is_doomed(plates)
}

// None of the first `count` touches leads to a position that lasts this long.
spec fn all_crash(plates: [Spin], count: Int, beats: Int) -> Bool {
  every touched in 0..count { not can_last(after_touch(plates, touched), beats) }
}

proof fn latest_crash(plates: [Spin], count: Int) {
  require count >= 0, every touched in 0..count { is_doomed(after_touch(plates, touched)) }
  decreases count
  claim any beats: Beats { all_crash(plates, count, beats.count) }

  if count == 0 {} else {
    latest_crash(plates, count - 1)
    last = after_touch(plates, count - 1)
    prove every a: Beats {
      every b: Beats {
        if all_crash(plates, count - 1, a.count) and not can_last(last, b.count) {
          any beats: Beats { all_crash(plates, count, beats.count) }
        }
      }
    } by {
      later_crash(plates, count, a.count, b.count)
    }
  }
}

proof fn later_crash(plates: [Spin], count: Int, a: Int, b: Int) {
  require all_crash(plates, count - 1, a), not can_last(after_touch(plates, count - 1), b)
  claim any beats: Beats { all_crash(plates, count, beats.count) }

  later = Beats { count: max(a, b) }
  prove every touched in 0..count { not can_last(after_touch(plates, touched), later.count) } by {
    next = after_touch(plates, touched)
    if can_last(next, later.count) { lasts_for_fewer(next, later.count, b) }
  }
}

pub proof fn every_touch_is_doomed(plates: [Spin]) {
  require plates.size > 0,
    every touched in 0..plates.size { is_doomed(after_touch(plates, touched)) }
  claim is_doomed(plates)

  latest_crash(plates, plates.size)
  prove every beats: Beats {
    if all_crash(plates, plates.size, beats.count) { is_doomed(plates) }
  } by {
    prove not can_last(plates, max(beats.count, 0) + 1)
  }
}

// No plate has more time left than its period.
pub spec fn is_within_periods(plates: [Spin]) -> Bool {
  every i in 0..plates.size { plates[i].time_left <= plates[i].period }
}

// Each plate of `easy` stands for a different one of `hard`, and is no more demanding.
pub spec fn is_easier(easy: [Spin], hard: [Spin], places: [Int]) -> Bool {
  places.size == easy.size
    and (every i in 0..easy.size {
      0 <= places[i] < hard.size
        and easy[i].period >= hard[places[i]].period
        and easy[i].time_left >= hard[places[i]].time_left
    })
    and every j in 0..easy.size {
      every i in 0..j { places[i] != places[j] }
    }
}

proof fn easier_lasts(easy: [Spin], hard: [Spin], places: [Int], beats: Int) {
  require easy.size > 0,
    is_easier(easy, hard, places),
    is_within_periods(hard),
    can_last(hard, beats)
  decreases beats
  claim can_last(easy, beats)

  if beats > 0 {
    prove every touched in 0..hard.size {
      if can_last(after_touch(hard, touched), beats - 1) { can_last(easy, beats) }
    } by {
      own = places.find(touched) else 0
      easier_lasts(after_touch(easy, own), after_touch(hard, touched), places, beats - 1)
    }
  }
}

// Removing plates, reordering them or giving them more time never dooms an act.
pub proof fn harder_is_doomed(easy: [Spin], hard: [Spin], places: [Int]) {
  require is_easier(easy, hard, places), is_within_periods(hard), is_doomed(easy)
  claim is_doomed(hard)

  prove every beats: Beats {
    if not can_last(easy, beats.count) { is_doomed(hard) }
  } by {
    if can_last(hard, beats.count) { easier_lasts(easy, hard, places, beats.count) }
  }
}

// Played from `start`, the routine gets to each plate in the time that it has left.
pub spec fn is_in_time(plates: [Spin], routine: [Plate], start: Int) -> Bool {
  every i in 0..plates.size { act.is_touched(routine, i, start, plates[i].time_left) }
}

pub spec fn has_periods(plates: [Spin], periods: [Period]) -> Bool {
  plates.size == periods.size and every i in 0..plates.size { plates[i].period == periods[i] }
}

proof fn routine_lasts(
  periods: [Period],
  plates: [Spin],
  routine: [Plate],
  start: Int,
  beats: Int,
) {
  require has_periods(plates, periods), act.lasts_forever(periods, routine), plates.size > 0
  require 0 <= start < routine.size <= max_joined_size,
    is_in_time(plates, routine, start),
    is_within_periods(plates)
  decreases beats
  claim can_last(plates, beats)

  if beats > 0 {
    planned = routine[start % routine.size]
    touched = if planned < plates.size { planned } else { 0 }
    next = after_touch(plates, touched)
    following = (start + 1) % routine.size
    prove every i in 0..plates.size {
      act.is_touched(routine, i, following, next[i].time_left)
    } by {
      if i == touched {} else { act.laps_are_alike(routine, i, start + 1, next[i].time_left) }
    }

    routine_lasts(periods, next, routine, following, beats - 1)
  }
}

pub proof fn routine_is_not_doomed(periods: [Period], plates: [Spin], routine: [Plate]) {
  require has_periods(plates, periods), act.lasts_forever(periods, routine)
  require is_in_time(plates, routine, 0), is_within_periods(plates), routine.size <= max_joined_size
  claim not is_doomed(plates)

  if plates.size > 0 {
    prove every beats: Beats { can_last(plates, beats.count) } by {
      routine_lasts(periods, plates, routine, 0, beats.count)
    }
  }
}

// `last` is the beat of the plate's last touch, or -1 if it has had none.
pub proof fn time_since_touch(plates: [Spin], touches: [Plate], plate: Int, last: Int) {
  require 0 <= plate < plates.size, -1 <= last < touches.size, last == -1 or touches[last] == plate
  require every beat in last + 1..touches.size { touches[beat] != plate }
  decreases touches.size
  claim after_touches(plates, touches)[plate].time_left + (touches.size - 1 - last)
    == if last == -1 { plates[plate].time_left } else { plates[plate].period }

  if last < touches.size - 1 {
    time_since_touch(plates, touches[..touches.size - 1], plate, last)
  }
}
