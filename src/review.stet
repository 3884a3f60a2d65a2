// Answers the question after a performance: could it have lasted forever, and where did it go wrong?
import ./act { Plate }
import ./fate { Spin, is_doomed }
import ./performance { Performance }
import ./search { Plan }
import ./solver { Verdict }

// The touch after which a crash was certain, and one that would have kept the act alive.
pub data Slip { beat: Int, touched: Plate, better: Plate }

// What became of the player's own attempt at an act that has a routine.
pub type Attempt = still_alive | slipped(Slip) | unknown

// The verdict is on the act from its start. There's only an attempt if that's `endless`.
pub data Review { verdict: Verdict, attempt: Attempt? }

pub spec fn Review.is_right(self, performance: Performance) -> Bool {
  solver.is_right(@verdict, fate.at_start(performance.periods))
    and (@attempt is not none) == (@verdict is :endless(_))
    and (@attempt is none or (@attempt is some(attempt) and attempt.is_right(performance)))
}

spec fn Attempt.is_right(self, performance: Performance) -> Bool {
  match self {
    :still_alive => not is_doomed(performance.plates())
    :slipped(slip) => 1 <= slip.beat <= performance.touches.size
      and slip.touched == performance.touches[slip.beat - 1]
      and is_doomed(plates_after(performance, slip.beat))
      and saves(slip.better, plates_after(performance, slip.beat - 1))
    :unknown => true
  }
}

spec fn plates_after(performance: Performance, beats: Int) -> List<Spin> {
  fate.after_touches(
    fate.at_start(performance.periods),
    performance.touches[..beats.clamp(0, performance.touches.size)],
  )
}

// The plates aren't doomed, and still aren't after this touch.
spec fn saves(touch: Plate, plates: [Spin]) -> Bool {
  touch < plates.size and not is_doomed(plates) and not is_doomed(fate.after_touch(plates, touch))
}

fn saving_touch(performance: Performance, plan: Plan) -> Plate {
  proved require plan.suits(performance.plates())
  claim saves(result, performance.plates())

  touch = plan.first_touch()
  proof {
    plates = performance.plates()
    fate.stays_within_periods(fate.at_start(performance.periods), performance.touches)
    fate.plan_is_not_doomed(performance.periods, plates, plan.opening, plan.routine, 0)
    fate.next_touch(plates, plan.opening + plan.routine, 0)
  }

  touch
}

pub fn of(performance: Performance, max_bytes: Size) -> Review {
  claim result.is_right(performance)

  verdict = solver.solve(performance.after(0), max_bytes).verdict
  :endless(plan) = verdict else return Review { verdict, attempt: none }
  attempt = find_slip(performance, saving_touch(performance.after(0), plan), max_bytes)
  Review { verdict, attempt }
}

// Once a crash is certain it stays so, which lets a binary search find the beat.
fn find_slip(performance: Performance, first_touch: Plate, max_bytes: Size) -> Attempt {
  proved require saves(first_touch, plates_after(performance, 0))
  claim result.is_right(performance)

  var alive_after = 0, doomed_after = performance.touches.size + 1, better = first_touch
  while doomed_after - alive_after > 1 {
    // The slip is between these two beats.
    invariant 0 <= alive_after < doomed_after <= performance.touches.size + 1
    invariant saves(better, plates_after(performance, alive_after))
    invariant doomed_after > performance.touches.size
      or is_doomed(plates_after(performance, doomed_after))

    middle = (alive_after + doomed_after) / 2
    earlier = performance.after(middle)
    if earlier.has_crashed() {
      proof fate.fallen_is_doomed(earlier.plates())
      doomed_after = middle
      continue
    }

    match solver.solve(earlier, max_bytes).verdict {
      :endless(plan) => (alive_after, better) = (middle, saving_touch(earlier, plan))
      :doomed(_) => doomed_after = middle
      :undecided(_) => return :unknown
    }
  }

  touched = performance.touches.get(alive_after) else return :still_alive
  :slipped(Slip { beat: alive_after + 1, touched, better })
}
