// Fits a routine into whole bars, by carrying on from its own start.
import ./act { Period, Plate }

// How many beats a bar has.
pub type Bar = Int where 2 <= it <= 16, "has to be from 2 to 16"

// Returns how many beats are in the fewest bars that hold this endless routine and are endless too.
// Bars that end partway through a lap jump back to its start, and a plate whose turn is skipped may
// fall. So it can take more than filling the last bar, and at worst it takes `bar` whole laps.
pub fn beats_needed(periods: [Period], routine: [Plate], bar: Bar) -> Size {
  first_touch = first_touches(routine, periods.size)
  var last_touch = List.filled(periods.size, -1)
  var end: Size = routine.size.round_up(bar), beat = 0

  // The lap after the end gets to each plate, and asks whether it would survive the jump. If not,
  // it wouldn't survive a later one either, until it has had this touch.
  while beat < end + routine.size {
    plate = routine[beat % routine.size]
    if beat >= end and end - last_touch[plate] + first_touch[plate] > periods[plate] {
      end = (beat + 1).round_up(bar)
    }

    last_touch[plate] = beat
    beat += 1
  }

  end
}

// Returns the beat of each plate's first touch, or the routine's length if it has none.
fn first_touches(routine: [Plate], plates: Size) -> List<Int> {
  var beats: List<Int> = List.filled(plates, routine.size)
  for beat, plate in reverse routine { beats[plate] = beat }
  beats
}
