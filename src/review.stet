// Answers the question after a performance: could it have lasted forever, and where did it go wrong?
import ./act { Plate }
import ./performance { Performance }
import ./solver { Verdict }

// The touch after which a crash was certain, and one that would have kept the act alive.
pub data Slip { beat: Int, touched: Plate, better: Plate }

// What became of the player's own attempt at an act that has a routine.
pub type Attempt = still_alive | slipped(Slip) | unknown

// The verdict is on the act from its start. There's only an attempt if that's `endless`.
pub data Review { verdict: Verdict, attempt: Attempt? }

pub fn of(performance: Performance, max_bytes: Size) -> Review {
  verdict = solver.solve(performance.after(0), max_bytes).verdict
  :endless(plan) = verdict else return Review { verdict, attempt: none }
  attempt = find_slip(performance, plan.first_touch(), max_bytes)
  Review { verdict, attempt }
}

// Once a crash is certain it stays so, which lets a binary search find the beat.
fn find_slip(performance: Performance, first_touch: Plate, max_bytes: Size) -> Attempt {
  var alive_after = 0, doomed_after = performance.touches.size + 1, better = first_touch
  while doomed_after - alive_after > 1 {
    middle = (alive_after + doomed_after) / 2
    earlier = performance.after(middle)
    if earlier.has_crashed() {
      doomed_after = middle
      continue
    }

    match solver.solve(earlier, max_bytes).verdict {
      :endless(plan) => (alive_after, better) = (middle, plan.first_touch())
      :doomed(_) => doomed_after = middle
      :undecided(_) => return :unknown
    }
  }

  touched = performance.touches.get(alive_after) else return :still_alive
  :slipped(Slip { beat: alive_after + 1, touched, better })
}
