// Rules out moves by counting. If the plates need more than n touches in the next n beats, a crash
// is certain. If they need exactly n, no beat can be spared for a plate that could wait longer.
import ./layout { Bound, Field, Layout, State }

// On random acts of eight plates, 32 beats leaves about half of the states that 2 does, and 64
// leaves no fewer.
const horizon = 32

type Beats = Int where 1 <= it <= horizon

// The least number of touches that a plate needs up to each beat, if it's due at item `horizon`.
// Any other deadline is the same row, read from another place.
type Forecast { field: Field, touches: [u8; 2 * horizon] }

pub type Lookahead { forecasts: List<Forecast> }

// Each number is the fewest beats that are that busy.
pub type Outlook = overbooked(Beats) | full(Beats) | spare

// It's only safe to touch a plate that has at most this much time left.
pub inline fn Outlook.due_within(self) -> Int {
  match self {
    :overbooked(_) => 0
    :full(beats) => beats
    :spare => Int.max_value()
  }
}

pub fn Lookahead.new(packing: Layout) -> Lookahead {
  Lookahead { forecasts: packing.fields.map(field => forecast_for(field)) }
}

fn forecast_for(field: Field) -> Forecast {
  var touches = [u8(0); 2 * horizon]
  for beat in horizon..2 * horizon {
    touches[beat] = 1 + touches[beat - min(field.period, horizon)]
  }

  Forecast { field, touches }
}

// Returns the place in `touches` of the next beat.
inline fn Forecast.next_beat(self, state: State) -> Int {
  horizon + 1 - min(@field.time_left(state), horizon + 1)
}

pub inline fn Lookahead.outlook(self, state: State) -> Outlook {
  var needed = [u8(0); horizon]
  for forecast in @forecasts {
    next = forecast.next_beat(state)
    touches = forecast.touches[next..next + horizon]

    // Any total above the horizon is too many, so it doesn't matter where the sum stops.
    for i in 0..horizon { needed[i] = needed[i].saturating_add(touches[i]) }
  }

  var overbooked: u32 = 0, full: u32 = 0
  for i in 0..horizon {
    overbooked |= if needed[i] > u8(i + 1) { u32(1) << i } else { 0 }
  }

  if overbooked != 0 { return :overbooked(overbooked.trailing_zeros() + 1) }

  for i in 0..horizon {
    full |= if needed[i] == u8(i + 1) { u32(1) << i } else { 0 }
  }

  if full == 0 { :spare } else { :full(full.trailing_zeros() + 1) }
}

// Gives each plate the most time with which it needs as many touches in these beats as it does now.
pub inline fn Lookahead.as_busy(self, state: State, beats: Beats) -> Bound {
  var bound: Bound = 0
  for forecast in @forecasts {
    period = forecast.field.period
    touches = forecast.touches[forecast.next_beat(state) + beats - 1]
    bound |= u64(period - max(touches * period - beats, 0)) << forecast.field.shift
  }

  bound
}
