// Why measuring the jump from the last bar back to the first is enough.
part of bars

// `first` is the routine's length if it never touches the plate.
spec fn is_first_touch(routine: [Plate], plate: Int, first: Int) -> Bool {
  0 <= first <= routine.size
    and (first == routine.size or routine[first] == plate)
    and every beat in 0..first { routine[beat] != plate }
}

// `last` is the plate's last touch before `end` as the routine repeats, or -1 if it has had none.
spec fn is_last_touch(routine: [Plate], plate: Int, end: Int, last: Int) -> Bool {
  routine.size > 0
    and -1 <= last < end
    and (last == -1 or routine[last % routine.size] == plate)
    and every beat in last + 1..end { routine[beat % routine.size] != plate }
}

proof fn only_the_jump_matters(
  routine: [Plate],
  plate: Int,
  period: Int,
  first: Int,
  last: Int,
  end: Int,
) {
  require never_drops(routine, plate, period), first < routine.size <= end <= 1 << 59
  require is_first_touch(routine, plate, first), is_last_touch(routine, plate, end, last)

  spec played = carried_on(routine, end)
  claim never_drops(played, plate, period) == (end - last + first <= period)

  prove routine[first % routine.size] == plate
  if end - last + first <= period {
    prove every from: Int {
      if from >= 0 { act.is_touched(played, plate, from, period) }
    } by {
      shortening.stretch_has_touch(routine, played, 0, plate, period, first, last, from % end)
      act.laps_are_alike(played, plate, from, period)
    }
  } else {
    prove not act.is_touched(played, plate, last + 1, period)
  }
}

proof fn every_lap_has_touch(routine: [Plate], plate: Int, first: Int, start: Int) {
  require 0 <= first < routine.size, routine[first] == plate, start >= 0
  claim act.is_touched(routine, plate, start, routine.size)

  prove routine[first % routine.size] == routine[(first + routine.size) % routine.size] == plate

  act.laps_are_alike(routine, plate, start, routine.size)
}
