// Answers the question after a performance: could it have lasted forever, and where did it go wrong?
import ./act { Plate }
import ./fate { Spin, is_doomed }
import ./performance { Performance }
import ./search { Plan }
import ./solver { Verdict }

// The touch after which a crash was certain, and one that would have kept the act alive.
pub data Slip { beat: Int, touched: Plate, better: Plate }

// What became of the player's own attempt at an act.
pub type Attempt =
  | still_alive
  | slipped(Slip)
  // A crash was certain after this beat, and may have been before it.
  | lost_by(Int)
  | unknown

// The verdict is on the act from its start. There's an attempt if that's `endless`, or if it's
// undecided and the attempt is known to be lost.
pub data Review { verdict: Verdict, attempt: Attempt? }

pub fn Review.knows_of_a_crash(self) -> Bool {
  @verdict is :doomed(_) or @attempt is some(:slipped(_) | :lost_by(_))
}

pub spec fn Review.is_right(self, performance: Performance) -> Bool {
  solver.is_right(@verdict, fate.at_start(performance.periods))
    and match @verdict {
      :endless(_) => @attempt is not none
      :doomed(_) => @attempt is none
      :undecided(_) => @attempt is none | some(:lost_by(_))
    }
    and (@attempt is none or (@attempt is some(attempt) and attempt.is_right(performance)))
}

spec fn Attempt.is_right(self, performance: Performance) -> Bool {
  match self {
    :still_alive => not is_doomed(performance.plates())
    :slipped(slip) => 1 <= slip.beat <= performance.touches.size
      and slip.touched == performance.touches[slip.beat - 1]
      and is_doomed(plates_after(performance, slip.beat))
      and saves(slip.better, plates_after(performance, slip.beat - 1))
    :lost_by(beat) =>
      1 <= beat <= performance.touches.size and is_doomed(plates_after(performance, beat))
    :unknown => true
  }
}

spec fn plates_after(performance: Performance, beats: Int) -> List<Spin> {
  fate.after_touches(
    fate.at_start(performance.periods),
    performance.touches[..beats.clamp(0, performance.touches.size)],
  )
}

// The plates aren't doomed, and still aren't after this touch.
spec fn saves(touch: Plate, plates: [Spin]) -> Bool {
  touch < plates.size and not is_doomed(plates) and not is_doomed(fate.after_touch(plates, touch))
}

fn saving_touch(performance: Performance, plan: Plan) -> Plate {
  proved require plan.suits(performance.plates())
  claim saves(result, performance.plates())

  touch = plan.first_touch()
  proof {
    plates = performance.plates()
    fate.stays_within_periods(fate.at_start(performance.periods), performance.touches)
    fate.plan_is_not_doomed(performance.periods, plates, plan.opening, plan.routine, 0)
    fate.next_touch(plates, plan.opening + plan.routine, 0)
  }

  touch
}

pub fn of(performance: Performance, max_bytes: Size) -> Review {
  claim result.is_right(performance)
  claim every beats: Int {
    if fate.is_crowded(performance.plates(), beats) {
      result.verdict is :doomed(_) or result.attempt is some(:slipped(_) | :lost_by(_))
    }
  }

  verdict = solver.solve(performance.after(0), max_bytes).verdict
  attempt: Attempt? = match verdict {
    :endless(plan) => {
      found = find_slip(performance, saving_touch(performance.after(0), plan), max_bytes)
      if found is :unknown { find_crowding_slip(performance, max_bytes) } else { found }
    }
    :doomed(_) => none
    :undecided(_) => first_crowded_beat(performance).map(beat => Attempt.lost_by(beat))
  }

  Review { verdict, attempt }
}

// Once a crash is certain it stays so, which lets a binary search find the beat.
fn find_slip(performance: Performance, first_touch: Plate, max_bytes: Size) -> Attempt {
  proved require saves(first_touch, plates_after(performance, 0))
  claim result.is_right(performance)

  var alive_after = 0, doomed_after = performance.touches.size + 1, better = first_touch
  while doomed_after - alive_after > 1 {
    // The slip is between these two beats.
    invariant 0 <= alive_after < doomed_after <= performance.touches.size + 1
    invariant saves(better, plates_after(performance, alive_after))
    invariant doomed_after > performance.touches.size
      or is_doomed(plates_after(performance, doomed_after))

    middle = (alive_after + doomed_after) / 2
    earlier = performance.after(middle)
    if earlier.has_crashed() {
      proof fate.fallen_is_doomed(earlier.plates())
      doomed_after = middle
      continue
    }

    match solver.solve(earlier, max_bytes).verdict {
      :endless(plan) => (alive_after, better) = (middle, saving_touch(earlier, plan))
      :doomed(_) => doomed_after = middle
      :undecided(_) => return :unknown
    }
  }

  touched = performance.touches.get(alive_after) else return :still_alive
  :slipped(Slip { beat: alive_after + 1, touched, better })
}

// Where the solver can't decide every position, the touch that crowded the plates is still to blame
// if the act could be saved just before it.
fn find_crowding_slip(performance: Performance, max_bytes: Size) -> Attempt {
  claim result.is_right(performance)
  claim every beats: Int {
    if fate.is_crowded(performance.plates(), beats) and performance.touches.size > 0 {
      result is :slipped(_) | :lost_by(_)
    }
  }

  beat = first_crowded_beat(performance) else return :unknown
  earlier = performance.after(beat - 1)
  :endless(plan) = solver.solve(earlier, max_bytes).verdict else return :lost_by(beat)
  :slipped(Slip {
    beat,
    touched: performance.touches[beat - 1],
    better: saving_touch(earlier, plan),
  })
}

// No touch gets the plates out of a crowded position, so this is a binary search too.
fn first_crowded_beat(performance: Performance) -> Int? {
  claim if result is some(beat) {
    1 <= beat <= performance.touches.size and is_doomed(plates_after(performance, beat))
  }

  claim every beats: Int {
    if fate.is_crowded(performance.plates(), beats) and performance.touches.size > 0 {
      result is not none
    }
  }

  if performance.touches.is_empty() or not performance.is_crowded() { return none }

  var roomy_after = 0, crowded_after = performance.touches.size
  while crowded_after - roomy_after > 1 {
    invariant 0 <= roomy_after < crowded_after <= performance.touches.size

    middle = (roomy_after + crowded_after) / 2
    if performance.after(middle).is_crowded() {
      crowded_after = middle
    } else {
      roomy_after = middle
    }
  }

  crowded_after
}
