// Fits a routine into whole bars, by carrying on from its own start.
part proofs/bars

import ./act { Period, Plate, lasts_forever, never_drops }
import ./fate
import ./shortening

pub const min_bar = 2
pub const max_bar = 16

// How many beats a bar has.
pub type Bar = Int where min_bar <= it <= max_bar

// The first `beats` beats of the routine, as it's played over and over.
spec fn carried_on(routine: [Plate], beats: Int) -> List<Plate> {
  opaque

  claim if routine.size > 0 and beats >= 0 {
    result.size == beats and fate.is_replay(result, routine, 0)
  }

  if routine.size == 0 or beats <= 0 { return [] }
  carried_on(routine, beats - 1) + [routine[(beats - 1) % routine.size]]
}

// Whether that many beats are whole bars, hold the whole routine, and can be repeated forever.
spec fn will_do(periods: [Period], routine: [Plate], bar: Bar, beats: Int) -> Bool {
  beats % bar == 0 and beats >= routine.size and lasts_forever(periods, carried_on(routine, beats))
}

// Returns how many beats are in the fewest bars that hold this endless routine and are endless too.
// Bars that end partway through a lap jump back to its start, and a plate whose turn is skipped may
// fall. So it can take more than filling the last bar, and at worst it takes `bar` whole laps.
pub fn beats_needed(periods: [Period], routine: [Plate], bar: Bar) -> Size {
  require routine.size > 0
  proved require lasts_forever(periods, routine)
  claim will_do(periods, routine, bar, result)
  claim every fewer in 0..result { not will_do(periods, routine, bar, fewer) }

  first_touch = first_touches(routine, periods.size)

  // An endless routine touches every plate.
  prove every i in 0..periods.size { first_touch[i] < routine.size }

  var last_touch = List.filled(periods.size, -1)
  var end: Size = routine.size.round_up(bar), beat = 0

  // The lap after the end gets to each plate, and asks whether it would survive the jump. If not,
  // it wouldn't survive a later one either, until it has had this touch.
  while beat < end + routine.size {
    invariant end % bar == 0 and end >= routine.size and last_touch.size == periods.size
    invariant every i in 0..periods.size { is_last_touch(routine, i, beat, last_touch[i]) }
    invariant every i in 0..periods.size {
      if last_touch[i] >= end { never_drops(carried_on(routine, end), i, periods[i]) }
    }

    invariant every fewer in 0..end { not will_do(periods, routine, bar, fewer) }

    plate = routine[beat % routine.size]
    (first, last) = (first_touch[plate], last_touch[plate])
    prove every cut in max(end, last + 1)..beat + 1 {
      never_drops(carried_on(routine, cut), plate, periods[plate])
        == (cut - last + first <= periods[plate])
    } by {
      only_the_jump_matters(routine, plate, periods[plate], first, last, cut)
    }

    if beat >= end and end - last + first > periods[plate] { end = (beat + 1).round_up(bar) }

    last_touch[plate] = beat
    beat += 1
  }

  prove every i in 0..periods.size { last_touch[i] >= end } by {
    every_lap_has_touch(routine, i, first_touch[i], end)
  }

  end
}

// Returns the beat of each plate's first touch, or the routine's length if it has none.
fn first_touches(routine: [Plate], plates: Size) -> List<Int> {
  claim result.size == plates
  claim every plate in 0..plates { is_first_touch(routine, plate, result[plate]) }

  var beats: List<Int> = List.filled(plates, routine.size)
  for beat, plate in reverse routine { beats[plate] = beat }
  beats
}
