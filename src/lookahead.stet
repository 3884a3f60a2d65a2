// Rules out moves by counting. If the plates need more than n touches in the next n beats, a crash
// is certain. If they need exactly n, no beat can be spared for a plate that could wait longer.
part proofs/lookahead

import ./proofs/bit_field
import ./fate { Spin, demand, touches_needed }
import ./layout { Bound, Field, Layout, State }

// On random acts of eight plates, 32 beats leaves about half of the states that 2 does, and 64
// leaves no fewer.
const horizon = 32

type Beats = Int where 1 <= it <= horizon

// The least number of touches that a plate needs up to each beat, if it's due at item `horizon`.
// Any other deadline is the same row, read from another place.
type Forecast { field: Field, touches: [u8; 2 * horizon] }
  claim every beat in 0..2 * horizon { @touches[beat] == touches_up_to(beat, @field.period) }

pub type Lookahead { forecasts: List<Forecast>, pub readonly packing: ProofOnly<Layout> }
  claim @forecasts.size == @packing.fields.size
  claim every i in 0..@forecasts.size { @forecasts[i].field == @packing.fields[i] }

// Each number is the fewest beats that are that busy.
pub type Outlook = overbooked(Beats) | full(Beats) | spare

// The outlook is true of the plates, and the very next beat is never missed.
pub spec fn is_outlook(plates: [Spin], outlook: Outlook) -> Bool {
  match outlook {
    :overbooked(beats) => demand(plates, beats) > beats
    :full(beats) => demand(plates, beats) == beats
      and demand(plates, 1) == if beats == 1 { 1 } else { 0 }
    :spare => demand(plates, 1) == 0
  }
}

// It's only safe to touch a plate that has at most this much time left.
pub inline fn Outlook.due_within(self) -> Int {
  match self {
    :overbooked(_) => 0
    :full(beats) => beats
    :spare => Int.max_value()
  }
}

pub fn Lookahead.new(packing: Layout) -> Lookahead {
  claim result.packing == packing

  Lookahead {
    forecasts: packing.fields.map(field => forecast_for(field)),
    packing: proof_only(packing),
  }
}

fn forecast_for(field: Field) -> Forecast {
  claim result.field == field

  var touches = [u8(0); 2 * horizon]
  for beat in horizon..2 * horizon {
    touches[beat] = 1 + touches[beat - min(field.period, horizon)]
  }

  Forecast { field, touches }
}

// Returns the place in `touches` of the next beat.
inline fn Forecast.next_beat(self, state: State) -> Int {
  horizon + 1 - min(@field.time_left(state), horizon + 1)
}

pub inline fn Lookahead.outlook(self, state: State) -> Outlook {
  spec plates = @packing.plates(state)
  proved require fate.is_up(plates)
  claim is_outlook(plates, result)

  var needed = [u8(0); horizon]
  for plate, forecast in @forecasts {
    next = forecast.next_beat(state)
    touches = forecast.touches[next..next + horizon]

    // Any total above the horizon is too many, so it doesn't matter where the sum stops.
    for i in 0..horizon {
      invariant every k in i..horizon { needed[k] == min(demand(plates[..plate], k + 1), 255) }

      proof read_forecast(plates[plate], i + 1)
      needed[i] = needed[i].saturating_add(touches[i])
    }
  }

  var overbooked: u32 = 0, full: u32 = 0
  for i in 0..horizon {
    invariant every k in 0..32 { has_bit32(overbooked, k) == (k < i and needed[k] > k + 1) }

    overbooked |= if needed[i] > u8(i + 1) { u32(1) << i } else { 0 }
  }

  proof bit_field.lowest_bit(overbooked)
  if overbooked != 0 { return :overbooked(overbooked.trailing_zeros() + 1) }

  for i in 0..horizon {
    invariant every k in 0..32 { has_bit32(full, k) == (k < i and needed[k] == k + 1) }

    full |= if needed[i] == u8(i + 1) { u32(1) << i } else { 0 }
  }

  if full == 0 { :spare } else { :full(full.trailing_zeros() + 1) }
}

// Gives each plate the most time with which it needs as many touches in these beats as it does now.
pub inline fn Lookahead.as_busy(self, state: State, beats: Beats) -> Bound {
  spec plates = @packing.plates(state)
  proved require fate.is_up(plates) and fate.is_within_periods(plates)
  claim is_as_busy(plates, @packing.plates(result), beats)

  var bound: Bound = 0
  for plate, forecast in @forecasts {
    invariant bound <= bit_field.ones(layout.end_of(@packing.fields, plate))
    invariant every i in 0..plate {
      @packing.fields[i].value_in(bound) == most_time(plates[i], beats)
    }

    period = forecast.field.period
    touches = forecast.touches[forecast.next_beat(state) + beats - 1]
    proof read_forecast(plates[plate], beats)
    proof layout.append_field(
      @packing.fields[..plate],
      forecast.field,
      bound,
      u64(most_time(plates[plate], beats)),
    )
    bound |= u64(period - max(touches * period - beats, 0)) << forecast.field.shift
  }

  prove every i in 0..plates.size {
    has_most_time(plates[i], @packing.plates(bound)[i], beats)
  } by {
    most_time_is_as_busy(plates[i], beats)
  }

  bound
}

pub spec fn is_as_busy(plates: [Spin], bound: [Spin], beats: Int) -> Bool {
  fate.is_within(plates, bound) and every i in 0..plates.size {
    touches_needed(bound[i], beats) == touches_needed(plates[i], beats)
  }
}
