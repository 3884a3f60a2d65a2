// Why measuring the gap around a stretch's end is enough.
part of shortening

spec fn is_behind(replay: [Plate], plate: Int, beat: Int, distance: Int) -> Bool {
  distance == 255
    or (distance >= 1 and 0 <= beat - distance < replay.size and replay[beat - distance] == plate)
}

spec fn is_ahead(replay: [Plate], plate: Int, beat: Int, distance: Int) -> Bool {
  distance == 255 or (0 <= beat + distance < replay.size and replay[beat + distance] == plate)
}

spec fn Gaps.are_true_of(self, replay: [Plate], plate: Int) -> Bool {
  every at in 0..@behind.size {
    is_behind(replay, plate, at, @behind[at]) and is_ahead(replay, plate, at, @ahead[at])
  }
}

// The stretch has a touch for the plate, and the gap from its end around to its start is short
// enough.
spec fn Gaps.is_closed(self, start: Int, length: Int) -> Bool {
  0 <= start <= start + length < @behind.size
    and Int(@behind[start + length]) + @ahead[start] <= min(@period, length)
}

// `first` and `last` are beats of the stretch that touch the plate.
pub proof fn stretch_has_touch(
  routine: [Plate],
  stretch: [Plate],
  start: Int,
  plate: Int,
  period: Int,
  first: Int,
  last: Int,
  from: Int,
) {
  require act.never_drops(routine, plate, period),
    fate.is_replay(stretch, routine, start),
    start + from <= 1 << 60
  require 0 <= first <= last < stretch.size, stretch[first] == plate, stretch[last] == plate
  require stretch.size - last + first <= period, 0 <= from < stretch.size
  claim act.is_touched(stretch, plate, from, period)

  if from > last {
    prove stretch[(stretch.size + first) % stretch.size] == plate
  } else if last < from + period {} else {
    prove act.is_touched(routine, plate, start + from, period)
    prove every beat in start + from..start + from + period {
      if routine[beat % routine.size] == plate { act.is_touched(stretch, plate, from, period) }
    } by {
      prove stretch[(beat - start) % stretch.size] == stretch[beat - start] == plate
    }
  }
}

proof fn stretch_is_endless(
  periods: [Period],
  routine: [Plate],
  replay: [Plate],
  plates: [Gaps],
  start: Int,
  length: Int,
) {
  require fate.is_replay(replay, routine, 0),
    0 <= start < max_reach,
    0 <= length < max_reach,
    start + length <= replay.size
  require plates.size == periods.size
  require every i in 0..plates.size {
    plates[i].period == periods[i]
      and plates[i].are_true_of(replay, i)
      and plates[i].is_closed(start, length)
  }

  spec stretch = replay[start..start + length]
  claim fate.is_replay(stretch, routine, start)
  claim if act.lasts_forever(periods, routine) { act.lasts_forever(periods, stretch) }

  prove fate.is_replay(stretch, routine, start)
  if act.lasts_forever(periods, routine) {
    prove every i in 0..periods.size {
      every from: Int {
        if from >= 0 { act.is_touched(stretch, i, from, periods[i]) }
      }
    } by {
      (ahead, behind) = (Int(plates[i].ahead[start]), Int(plates[i].behind[start + length]))
      stretch_has_touch(
        routine,
        stretch,
        start,
        i,
        periods[i],
        ahead,
        length - behind,
        from % length,
      )
      act.laps_are_alike(stretch, i, from, periods[i])
    }
  }
}
