// Finds a stretch of an endless routine that's a routine by itself. The gaps inside a stretch are
// already short enough, so only the one from its end back around to its start has to be measured.
part proofs/shortening

import ./act { Period, Plate }
import ./fate

// Only starts and lengths below this are tried.
const max_reach = 200

// How many starts are tried at once.
const lanes = 32

// A count for each beat. It stops at 255, which is longer than any stretch.
type Distances = [u8; 2 * max_reach + lanes]

// How far each beat is from a plate's last touch before it, and from its first at or after it.
type Gaps { period: Period, behind: Distances, ahead: Distances }

// Returns a shorter routine that's part of this endless one, and where it starts.
pub simd fn shortest_stretch(periods: [Period], routine: [Plate]) -> (Size, List<Plate>)? {
  claim if result is some((start, stretch)) {
    start < routine.size
      and stretch.size < max_reach
      and fate.is_replay(stretch, routine, start)
      and (not act.lasts_forever(periods, routine) or act.lasts_forever(periods, stretch))
  }

  reach = min(routine.size, max_reach)
  if periods.size >= reach { return none }

  replay = List.filled_by(2 * reach, beat => routine[beat % routine.size])
  plates = List.filled_by(periods.size, plate => gaps_in(replay, plate, periods[plate]))
  for length in periods.size..reach {
    for first in 0..reach by lanes {
      var starts = u32.max_value()
      for plate, gaps in plates {
        invariant every k in 0..lanes {
          if has_bit32(starts, k) {
            every i in 0..plate { plates[i].is_closed(first + k, length) }
          }
        }

        good = gaps.good_starts(first, length)
        starts &= good
      }

      start = first + starts.trailing_zeros()
      if starts != 0 and start < reach {
        proof stretch_is_endless(periods, routine, replay, plates, start, length)
        return (start, copy replay[start..start + length])
      }
    }
  }

  none
}

fn gaps_in(replay: [Plate], plate: Plate, period: Period) -> Gaps {
  claim result.period == period and result.are_true_of(replay, plate)

  unknown: Distances = [255; 2 * max_reach + lanes]
  var gaps = Gaps { period, behind: unknown, ahead: unknown }, behind: u8 = 255, ahead: u8 = 255
  for beat, touched in replay {
    // Unless it's 255, `behind` leads back to a touch of the plate.
    invariant gaps.period == period
      and gaps.ahead == unknown
      and is_behind(replay, plate, beat, behind)

    gaps.behind[beat] = behind
    behind = if touched == plate { 1 } else { behind.saturating_add(1) }
  }

  for beat, touched in reverse replay {
    // Unless it's 255, `ahead` leads on to a touch of the plate.
    invariant gaps.period == period
      and gaps.are_true_of(replay, plate)
      and is_ahead(replay, plate, beat, ahead)

    ahead = if touched == plate { 0 } else { ahead.saturating_add(1) }
    gaps.ahead[beat] = ahead
  }

  gaps
}

// Returns a bit for each start from `first` on, which is set if that stretch keeps the plate up. If
// a stretch has no touch for the plate, the two distances add up to more than its length.
inline fn Gaps.good_starts(self, first: Size, length: Size) -> u32 {
  require first < max_reach, length < max_reach
  claim every k in 0..lanes { has_bit32(result, k) == @is_closed(first + k, length) }

  longest = u8(min(@period, length))
  var starts: u32 = 0
  for k in 0..lanes {
    around = @behind[first + length + k].saturating_add(@ahead[first + k])
    starts |= if around <= longest { u32(1) << k } else { 0 }
  }

  starts
}
