// A plate that has taken its beat stays up, whatever the slower plates do to the lap.
part of doubling

pub spec fn is_fastest_first(timers: [Timer], plates: [Plate]) -> Bool {
  fate.is_whole_row(plates, timers.size) and every j in 0..plates.size {
    every i in 0..j { timers[plates[i]].period <= timers[plates[j]].period }
  }
}

// The lap gets to the plate in time, and never drops it after that.
spec fn serves(lap: [Plate], timers: [Timer], plate: Plate) -> Bool {
  opaque

  plate < timers.size
    and act.is_touched(lap, plate, 0, timers[plate].time_left)
    and act.never_drops(lap, plate, timers[plate].period)
}

proof fn one_beat_serves(lap: [Plate], timers: [Timer], beat: Int) {
  require 0 <= beat < lap.size, lap[beat] < timers.size
  require lap.size <= timers[lap[beat]].period, beat < timers[lap[beat]].time_left
  claim serves(lap, timers, lap[beat])

  period = timers[lap[beat]].period
  prove every start: Int {
    if start >= 0 { act.is_touched(lap, lap[beat], start, period) }
  } by {
    fate.lap_has_touch(lap, beat, start % lap.size, period)
    act.laps_are_alike(lap, lap[beat], start, period)
  }
}

proof fn beat_of_two_laps(beat: Int, size: Int) {
  require beat >= 0, size > 0
  claim beat % (2 * size) == beat % size or beat % (2 * size) == beat % size + size
}

proof fn two_laps_serve(lap: [Plate], doubled: [Plate], timers: [Timer], plate: Plate) {
  require serves(lap, timers, plate), doubled == lap + lap
  claim serves(doubled, timers, plate)

  prove every beat: Int {
    if beat >= 0 { doubled[beat % doubled.size] == lap[beat % lap.size] }
  } by {
    beat_of_two_laps(beat, lap.size)
  }
}

proof fn served_is_plan(lap: [Plate], timers: [Timer], plates: [Plate]) {
  require 0 < lap.size <= fate.max_list_size, fate.are_in_range(lap, timers.size)
  require fate.is_whole_row(plates, timers.size)
  require every i in 0..plates.size { serves(lap, timers, plates[i]) }
  claim fate.is_plan(spins(timers), [], lap)

  fate.replay_stays_up(spins(timers), lap, lap)
}
