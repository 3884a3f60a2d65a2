// Builds a routine with no search, for an act whose periods, rounded down to powers of two, have a
// load of at most 1. Each plate in turn takes the earliest free beat of the lap. Before it does,
// the lap is doubled as often as its period allows, which doubles the free beats too.
part proofs/doubling

import ./act { Plate }
import ./fate
import ./layout { Timer, spins }

// Returns how many beats the lap needs, or none if the rounded load is above 1. The lap stops
// growing once every plate has room, so n plates need at most 2 ^ (n - 1), however slow they are.
pub fn lap_length(timers: [Timer], fastest_first: [Plate]) -> Int? {
  var beats = 1, free = 1
  for placed, plate in fastest_first {
    while free < timers.size - placed and beats <= timers[plate].period / 2 {
      beats *= 2
      free *= 2
    }

    if free == 0 { return none }
    free -= 1
  }

  beats
}

// `beats` comes from `lap_length`. Returns none if a plate can't wait for its first beat, which
// never happens at the start of an act.
pub fn routine(timers: [Timer], fastest_first: [Plate], beats: Size) -> List<Plate>? {
  proved require timers.size > 0 and is_fastest_first(timers, fastest_first)
  claim if result is some(lap) { fate.is_plan(spins(timers), [], lap) }

  // The slowest plate holds the free beats, and keeps all that the others leave.
  slowest = fastest_first[timers.size - 1]
  var lap: List<Plate> = [slowest], beat = 0
  lap.reserve(beats - 1)
  for placed, plate in fastest_first {
    // Each plate that has taken its beat is kept up by the lap so far.
    invariant every i in 0..placed { serves(lap, timers, fastest_first[i]) }

    while 2 * lap.size <= min(timers[plate].period, beats) {
      invariant 0 < lap.size <= timers[plate].period and fate.are_in_range(lap, timers.size)
      invariant every i in 0..placed { serves(lap, timers, fastest_first[i]) }

      spec single = lap
      double(edit lap)
      prove every i in 0..placed { serves(lap, timers, fastest_first[i]) } by {
        two_laps_serve(single, lap, timers, fastest_first[i])
      }
    }

    while lap[beat] != slowest { beat += 1 }
    if beat >= timers[plate].time_left { return none }

    lap[beat] = plate
    proof one_beat_serves(lap, timers, beat)
  }

  proof served_is_plan(lap, timers, fastest_first)
  lap
}

// It grows in place, since the allocator would keep each lap that was outgrown.
fn double(edit lap: List<Plate>) {
  claim lap == old lap + old lap

  for beat in 0..lap.size { lap.push(lap[beat]) }
}
