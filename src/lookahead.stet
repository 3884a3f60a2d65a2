// Rules out moves by counting. If the plates need more than n touches in the next n beats, a crash
// is certain. If they need exactly n, no beat can be spared for a plate that could wait longer.
import ./layout { Field, Layout, State }

// On random acts of eight plates, 32 beats leaves an eighth of the states that 2 does, and 64
// leaves no fewer.
const horizon = 32

// Item i is the least number of touches that are needed in the next i + 1 beats.
type Demand = [u8; horizon]

// A set of groups, with a bit for each.
pub type Moves = u32

// A plate's demand for each remaining time. The last is for any time that's past the horizon.
type Forecast { field: Field, demands: [Demand; horizon + 2] }

pub type Lookahead { forecasts: List<Forecast>, most_urgent: List<Field> }

pub fn Lookahead.new(packing: Layout) -> Lookahead {
  Lookahead {
    forecasts: packing.fields.map(field => forecast_for(field)),
    most_urgent: packing.groups.map(group => group.most_urgent),
  }
}

fn forecast_for(field: Field) -> Forecast {
  var demands = [[u8(0); horizon]; horizon + 2]
  for time_left in 1..=horizon {
    for beats in time_left..=horizon {
      demands[time_left][beats - 1] = u8(1 + (beats - time_left) / field.period)
    }
  }

  Forecast { field, demands }
}

// Returns the moves that counting doesn't rule out. None of them lets a plate fall on this beat.
pub simd fn Lookahead.moves(self, state: State) -> Moves {
  var needed = [u8(0); horizon]
  for forecast in @forecasts {
    demand = forecast.demands[min(forecast.field.time_left(state), horizon + 1)]

    // Any total above the horizon is too many, so it doesn't matter where the sum stops.
    for i in 0..horizon { needed[i] = needed[i].saturating_add(demand[i]) }
  }

  var overbooked: u32 = 0, full: u32 = 0
  for i in 0..horizon {
    overbooked |= if needed[i] > u8(i + 1) { u32(1) << i } else { 0 }
  }

  if overbooked != 0 { return 0 }

  for i in 0..horizon {
    full |= if needed[i] == u8(i + 1) { u32(1) << i } else { 0 }
  }

  due_within = if full == 0 { Int.max_value() } else { full.trailing_zeros() + 1 }

  var moves: Moves = 0
  for group, field in @most_urgent {
    moves |= u32(Int(field.time_left(state) <= due_within)) << group
  }

  moves
}
