// One attempt at an act: the touches so far, and what they mean for each plate.
part proofs/performance

import ./act { Period, Plate }
import ./fate { Spin }

pub type Performance { pub readonly periods: List<Period>, pub readonly touches: List<Plate> = [] }
  // Only the last touch can have dropped a plate.
  claim if @touches.last() is some(last) {
    last < @periods.size and fate.stays_up(fate.at_start(@periods), @touches[..@touches.size - 1])
  }

pub fn Performance.new(take periods: List<Period>) -> Performance { Performance { periods } }

// Where the touches have left each plate.
pub spec fn Performance.plates(self) -> List<Spin> {
  fate.after_touches(fate.at_start(@periods), @touches)
}

// These further touches drop no plate, and end with a lap of an endless routine.
pub spec fn Performance.is_won_by(self, touches: [Plate]) -> Bool {
  all = @touches + touches
  fate.stays_up(@plates(), touches)
    and any start in 0..all.size { act.lasts_forever(@periods, all[start..]) }
}

// Returns within how many beats the plate needs its next touch. At 1 it needs the very next one.
pub fn Performance.time_left(self, plate: Plate) -> Int {
  require plate < @periods.size
  claim result <= @periods[plate] and result == @plates()[plate].time_left
  claim (result <= 0) == is_neglected(@touches, plate, @periods[plate])
  claim is_untouched(@touches, plate, @touches.size - (@periods[plate] - result), @touches.size)

  last_touch = @touches.find_last_where(touched => touched == plate) else -1
  proof fate.time_since_touch(fate.at_start(@periods), @touches, plate, last_touch)
  @periods[plate] - (@touches.size - 1 - last_touch)
}

// Whether a whole period has just gone by with no touch for the plate.
spec fn is_neglected(touches: [Plate], plate: Int, period: Int) -> Bool {
  period <= touches.size
    and every beat in touches.size - period..touches.size { touches[beat] != plate }
}

pub fn Performance.has_crashed(self) -> Bool {
  claim result == not fate.is_up(@plates())
  claim result == any plate, period in @periods { is_neglected(@touches, plate, period) }

  for plate in 0..@periods.size {
    if @time_left(plate) <= 0 { return true }
  }

  false
}

// Whether more than k plates have at most k beats left, for some k. It needs no search, so it works
// on an act of any width.
pub fn Performance.is_crowded(self) -> Bool {
  claim if result { fate.is_doomed(@plates()) }
  claim every beats: Int {
    if fate.is_crowded(@plates(), beats) { result }
  }

  var deadlines = List.filled_by(@periods.size, plate => @time_left(plate))
  spec times = deadlines
  deadlines.sort()
  for beat, time_left in deadlines {
    if time_left <= beat {
      proof late_deadline_is_crowded(@plates(), times, deadlines, beat)
      proof fate.crowded_is_doomed(@plates(), beat)
      return true
    }
  }

  prove every beats: Int { not fate.is_crowded(@plates(), beats) } by {
    late_deadline_is_crowded(@plates(), times, deadlines, beats)
  }

  false
}

// Spends a beat on the plate. After a crash it does nothing, so a fallen plate stays down.
pub fn Performance.touch(edit self, plate: Plate) {
  require plate < @periods.size
  claim @periods == old @periods
  claim @touches == if (old self).has_crashed() { old @touches } else { old @touches + [plate] }

  if not @has_crashed() { @touches.push(plate) }
}

// Returns the performance as it was after this many beats.
pub fn Performance.after(self, beats: Size) -> Performance {
  require beats <= @touches.size
  claim result.periods == @periods and result.touches == @touches[..beats]

  Performance { periods: copy @periods, touches: @touches[..beats] }
}

// If the latest touches could be repeated forever, returns the fewest that could.
pub fn Performance.closing_routine(self) -> List<Plate>? {
  claim if result is some(routine) {
    act.lasts_forever(@periods, routine)
      and fate.are_in_range(routine, @periods.size)
      and @is_won_by([])
  }

  claim (result is none)
    == every start in 0..@touches.size { not act.lasts_forever(@periods, @touches[start..]) }

  // Checking every start in full would make each touch slower than the last. A routine has to come
  // back to each plate before it falls, which is quick to tell and rules out all that would fail.
  times = List.filled_by(@periods.size, plate => @time_left(plate))
  var next_touches = List.filled(@periods.size, @touches.size)
  for start in reverse 0..@touches.size {
    // From `start` on, a plate has no touch before its entry, which is the end if it has none.
    invariant every plate, next in next_touches { is_untouched(@touches, plate, start, next) }

    next_touches[@touches[start]] = start
    is_in_time = every plate, next in next_touches {
      next < @touches.size and next - start < times[plate]
    }

    prove every plate, next in next_touches {
      if act.never_drops(@touches[start..], plate, @periods[plate]) {
        next < @touches.size and next - start < times[plate]
      }
    } by {
      waited = @periods[plate] - times[plate]
      comes_too_late(@touches, plate, @periods[plate], start, next, waited)
    }

    if is_in_time and act.is_endless(@periods, @touches[start..]) { return copy @touches[start..] }
  }

  none
}

// Returns the routine that these further touches would win with, which may be before their end.
pub fn Performance.winning_routine(self, touches: [Plate]) -> List<Plate> {
  proved require @is_won_by(touches)
  claim fate.is_plan(fate.at_start(@periods), [], result)

  var ahead = copy self, played = 0
  loop {
    invariant 0 <= played <= touches.size and ahead.periods == @periods

    // The touches that are left still win, so they can't run out first.
    invariant ahead.is_won_by(touches[played..])

    if ahead.closing_routine() is some(routine) {
      proof fate.routine_is_plan(@periods, routine)
      return routine
    }

    spec before = ahead
    proof fate.split_touches(before.plates(), touches[played..], 0)
    ahead.touch(touches[played])
    proof first_touch_is_taken(before, touches[played..], ahead)
    played += 1
  }
}
