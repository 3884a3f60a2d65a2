import ./act { Period, all_plates }
import ./helpers { all_acts, fresh }

fn routine_for(timers: [Timer]) -> List<Plate>? {
  plates = all_plates(timers.size).sorted_by(plate => timers[plate].period)
  routine(timers, plates, try lap_length(timers, plates))
}

// Gives each plate of a sorted act its earliest free beat, and one in every rounded period after
// that. A beat that no plate takes is none. Returns none if some plate finds no free beat.
fn plain_schedule(periods: [Period], beats: Size) -> List<Plate?>? {
  var schedule = List<Plate?>.filled(beats, none)
  for plate, period in periods {
    var rounded = 1
    while 2 * rounded <= period { rounded *= 2 }

    var beat = try schedule.find_where(taken => taken is none)
    while beat < beats {
      schedule[beat] = plate
      beat += rounded
    }
  }

  schedule
}

test "plates take the earliest free beat, in every small act that has room" {
  for periods in all_acts(each(1..=5), 17) {
    lap = routine_for(fresh(periods))
    schedule = plain_schedule(periods, 16)
    expect (lap is none) == (schedule is none)
    (some(touches), some(owners)) = (lap, schedule) else continue
    for beat, plate in touches { expect plate == (owners[beat] else periods.size - 1) }
  }
}

test "the lap is no longer than it takes to give every plate a beat" {
  expect routine_for(fresh([1 << 40, 3, Int.max_value(), 1000])) == [1, 3, 1, 0, 1, 2, 1, 2]
}

test "in the middle of an act, the lap has to reach each plate in time" {
  var timers = fresh([2, 4, 4])
  timers[1] = Timer { period: 4, time_left: 2 }
  expect routine_for(timers) == [0, 1, 0, 2]

  timers[1] = Timer { period: 4, time_left: 1 }
  expect routine_for(timers) is none
}
