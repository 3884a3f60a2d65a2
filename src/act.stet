// An act is a row of plates, each with a period. This module says what it means for a routine to
// keep an act going forever.

// A plate needs a touch in every `Period` beats in a row.
pub type Period = Int where it >= 1

// A plate's position in the row.
pub type Plate = Size

// The plates of a row of this size, in order.
pub fn all_plates(count: Size) -> List<Plate> {
  claim result.size == count and every i in 0..result.size { result[i] == i }

  List.filled_by(count, plate => plate)
}

// Plates are named as a spreadsheet's columns are: A to Z, and then AA.
pub fn plate_name(plate: Plate) -> Text {
  letter = "{Char(u8(plate % 26) + 'A')}"
  if plate < 26 { letter } else { plate_name(plate / 26 - 1) + letter }
}

// Whether the routine, repeated forever, touches the plate in the `beats` beats from `start`.
pub spec fn is_touched(routine: [Plate], plate: Int, start: Int, beats: Int) -> Bool {
  routine.size > 0 and any beat in start..start + beats { routine[beat % routine.size] == plate }
}

// Whether the routine, repeated forever, never leaves the plate for a whole period.
pub spec fn never_drops(routine: [Plate], plate: Int, period: Int) -> Bool {
  every start: Int {
    if start >= 0 { is_touched(routine, plate, start, period) }
  }
}

pub spec fn lasts_forever(periods: [Period], routine: [Plate]) -> Bool {
  every plate, period in periods { never_drops(routine, plate, period) }
}

pub fn is_endless(periods: [Period], routine: [Plate]) -> Bool {
  claim result == lasts_forever(periods, routine)

  for plate, period in periods {
    if not keeps_up(routine, plate, period) { return false }
  }

  true
}

// Plays the routine twice, which shows every gap between touches that it will ever have.
fn keeps_up(routine: [Plate], plate: Plate, period: Period) -> Bool {
  claim result == never_drops(routine, plate, period)

  if not routine.has(plate) { return false }

  var last_touch = -1
  for beat in 0..2 * routine.size {
    invariant -1 <= last_touch < beat and beat - last_touch <= period
    invariant every later in last_touch + 1..beat { routine[later % routine.size] != plate }
    invariant every start in 0..last_touch + 1 { is_touched(routine, plate, start, period) }

    if routine[beat % routine.size] == plate {
      last_touch = beat
    } else if beat - last_touch >= period {
      prove not is_touched(routine, plate, last_touch + 1, period)
      return false
    }
  }

  spec touch = routine.find(plate) else 0
  prove routine[(touch + routine.size) % routine.size] == plate

  // The second lap has a touch too, so every period that starts in the first lap is covered.
  prove last_touch >= routine.size
  prove every start: Int {
    if start >= 0 { is_touched(routine, plate, start, period) }
  } by {
    laps_are_alike(routine, plate, start, period)
  }

  true
}

pub proof fn laps_are_alike(routine: [Plate], plate: Int, start: Int, beats: Int) {
  claim if routine.size > 0 and start >= 0 {
    is_touched(routine, plate, start % routine.size, beats)
      == is_touched(routine, plate, start, beats)
  }

  if routine.size > 0 and start >= routine.size {
    laps_are_alike(routine, plate, start - routine.size, beats)
    prove every beat in start - routine.size..start - routine.size + beats {
      routine[(beat + routine.size) % routine.size] == routine[beat % routine.size]
    }
  }
}
