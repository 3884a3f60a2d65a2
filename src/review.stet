// Answers the question after a performance: could it have lasted forever, and where did it go wrong?
part proofs/review

import ./act { Plate }
import ./fate { Spin, is_doomed }
import ./performance { Performance, plan_leads_to_a_win, win_is_not_doomed }
import ./search { Plan }
import ./solver { Verdict }
import ./undecided { Limit }

// The touch after which a crash was certain, and one that would have kept the act alive.
pub data Slip { beat: Int, touched: Plate, better: Plate }

// What became of the player's own attempt at an act.
pub type Attempt =
  | still_alive
  | slipped(Slip)
  // A crash was certain after this beat, and may have been before it.
  | lost_by(Int)
  | unknown

// The verdict is on the act from its start. There's an attempt if that's `endless`, or if it's
// undecided and the attempt is known to be lost.
pub data Review {
  verdict: Verdict,
  attempt: Attempt?,
  is_from_play: Bool = false,  // The solver found no routine from the start, but this game has one.
}

pub fn Review.knows_of_a_crash(self) -> Bool {
  @verdict is :doomed(_) or @attempt is some(:slipped(_) | :lost_by(_))
}

pub fn Review.knows_a_way_on(self) -> Bool {
  @verdict is :endless(_) and @attempt is some(:still_alive)
}

pub spec fn Review.is_right(self, performance: Performance) -> Bool {
  solver.is_right(@verdict, fate.at_start(performance.periods))
    and match @verdict {
      :endless(_) => @attempt is not none
      :doomed(_) => @attempt is none
      :undecided(_) => @attempt is none | some(:lost_by(_))
    }
    and (@attempt is none or (@attempt is some(attempt) and attempt.is_right(performance)))
}

spec fn Attempt.is_right(self, performance: Performance) -> Bool {
  match self {
    :still_alive => not is_doomed(performance.plates())
    :slipped(slip) => 1 <= slip.beat <= performance.touches.size
      and slip.touched == performance.touches[slip.beat - 1]
      and is_doomed(plates_after(performance, slip.beat))
      and saves(slip.better, plates_after(performance, slip.beat - 1))
    :lost_by(beat) =>
      1 <= beat <= performance.touches.size and is_doomed(plates_after(performance, beat))
    :unknown => true
  }
}

spec fn plates_after(performance: Performance, beats: Int) -> List<Spin> {
  fate.after_touches(
    fate.at_start(performance.periods),
    performance.touches[..beats.clamp(0, performance.touches.size)],
  )
}

// The plates aren't doomed, and still aren't after this touch.
spec fn saves(touch: Plate, plates: [Spin]) -> Bool {
  touch < plates.size and not is_doomed(plates) and not is_doomed(fate.after_touch(plates, touch))
}

fn saving_touch(performance: Performance, plan: Plan) -> Plate {
  proved require plan.suits(performance.plates())
  claim saves(result, performance.plates())

  touch = plan.first_touch()
  proof {
    plates = performance.plates()
    fate.stays_within_periods(fate.at_start(performance.periods), performance.touches)
    fate.plan_is_not_doomed(performance.periods, plates, plan.opening, plan.routine, 0)
    fate.next_touch(plates, plan.opening + plan.routine, 0)
  }

  touch
}

// Counting shows that a crash is certain, or else the solver does.
spec fn is_plainly_lost(performance: Performance, max_bytes: Size) -> Bool {
  solver.sees_doom(performance, max_bytes)
    or any beats: Int { fate.is_crowded(performance.plates(), beats) }
}

// `way_on` is any further touches that are known to win, which the solver might not find again.
pub fn of(performance: Performance, max_bytes: Size, way_on: List<Plate>? = none) -> Review {
  proved require if way_on is some(touches) { performance.is_won_by(touches) }
  claim if way_on is not none { result.knows_a_way_on() }
  claim result.is_right(performance)
  claim if is_plainly_lost(performance, max_bytes) { result.knows_of_a_crash() }

  verdict = solver.solve(performance.after(0), max_bytes).verdict
  if way_on is some(touches) {
    proof win_is_not_doomed(performance, touches)
    if verdict is :undecided(_) { return from_play(performance, touches) }
    return Review { verdict, attempt: :still_alive }
  }

  attempt: Attempt? = match verdict {
    :endless(plan) => find_slip(performance, saving_touch(performance.after(0), plan), max_bytes)
    :doomed(_) => none
    :undecided(limit) => return of_undecided_act(performance, limit, max_bytes)
  }

  Review { verdict, attempt }
}

// The touches may have led to a position that's easier to decide than the act's start.
fn of_undecided_act(performance: Performance, limit: Limit, max_bytes: Size) -> Review {
  claim result.is_right(performance)
  claim if performance.touches.size > 0 and is_plainly_lost(performance, max_bytes) {
    result.knows_of_a_crash()
  }

  verdict = Verdict.undecided(limit)
  if performance.touches.is_empty() { return Review { verdict, attempt: none } }
  if first_crowded_beat(performance) is some(beat) {
    return Review { verdict, attempt: :lost_by(beat) }
  }

  match solver.solve(performance, max_bytes).verdict {
    :doomed(_) => Review { verdict, attempt: :lost_by(performance.touches.size) }
    :endless(plan) => {
      proof plan_leads_to_a_win(performance, plan.opening, plan.routine)
      from_play(performance, plan.opening + plan.routine)
    }
    :undecided(own) => Review { verdict: :undecided(undecided.reason([limit, own])), attempt: none }
  }
}

// Any routine that wins would have done from the start, too.
fn from_play(performance: Performance, way_on: [Plate]) -> Review {
  proved require performance.is_won_by(way_on)
  claim result.is_right(performance) and result.knows_a_way_on()

  proof win_is_not_doomed(performance, way_on)
  plan = Plan { opening: [], routine: performance.winning_routine(way_on) }
  Review { verdict: :endless(plan), attempt: :still_alive, is_from_play: true }
}

// Once a crash is certain it stays so, which lets a binary search find the beat.
fn find_slip(performance: Performance, first_touch: Plate, max_bytes: Size) -> Attempt {
  proved require saves(first_touch, plates_after(performance, 0))
  claim result.is_right(performance)
  claim if is_plainly_lost(performance, max_bytes) { result is :slipped(_) | :lost_by(_) }

  var alive_after = 0, doomed_after = performance.touches.size + 1, better = first_touch
  while doomed_after - alive_after > 1 {
    // The slip is between these two beats.
    invariant 0 <= alive_after < doomed_after <= performance.touches.size + 1
    invariant saves(better, plates_after(performance, alive_after))
    invariant doomed_after > performance.touches.size
      or is_doomed(plates_after(performance, doomed_after))

    middle = (alive_after + doomed_after) / 2
    earlier = performance.after(middle)
    if earlier.has_crashed() {
      proof fate.fallen_is_doomed(earlier.plates())
      doomed_after = middle
      continue
    }

    match solver.solve(earlier, max_bytes).verdict {
      :endless(plan) => (alive_after, better) = (middle, saving_touch(earlier, plan))
      :doomed(_) => doomed_after = middle
      :undecided(_) => {
        if middle == performance.touches.size { return :unknown }
        return find_late_slip(performance, doomed_after, max_bytes)
      }
    }
  }

  touched = performance.touches.get(alive_after) else return :still_alive
  :slipped(Slip { beat: alive_after + 1, touched, better })
}

// Where the solver can't decide every position, a touch after which a crash is certain is still to
// blame if the act could be saved just before it. `doomed_after` is past the end if none is known.
fn find_late_slip(performance: Performance, doomed_after: Int, max_bytes: Size) -> Attempt {
  proved require performance.touches.size > 0 and doomed_after > 0
  proved require doomed_after > performance.touches.size
    or is_doomed(plates_after(performance, doomed_after))
  claim result.is_right(performance)
  claim if is_plainly_lost(performance, max_bytes) { result is :slipped(_) | :lost_by(_) }

  var beat = first_crowded_beat(performance) else doomed_after
  if beat > performance.touches.size {
    match solver.solve(performance, max_bytes).verdict {
      :endless(plan) => {
        proof plan_saves(performance, plan)
        return :still_alive
      }
      :doomed(_) => beat = performance.touches.size
      :undecided(_) => return :unknown
    }
  }

  earlier = performance.after(beat - 1)
  :endless(plan) = solver.solve(earlier, max_bytes).verdict else return :lost_by(beat)
  :slipped(Slip {
    beat,
    touched: performance.touches[beat - 1],
    better: saving_touch(earlier, plan),
  })
}

// No touch gets the plates out of a crowded position, so this is a binary search too.
fn first_crowded_beat(performance: Performance) -> Int? {
  claim if result is some(beat) {
    1 <= beat <= performance.touches.size and is_doomed(plates_after(performance, beat))
  }

  claim every beats: Int {
    if fate.is_crowded(performance.plates(), beats) and performance.touches.size > 0 {
      result is not none
    }
  }

  if performance.touches.is_empty() or not performance.is_crowded() { return none }

  var roomy_after = 0, crowded_after = performance.touches.size
  while crowded_after - roomy_after > 1 {
    invariant 0 <= roomy_after < crowded_after <= performance.touches.size

    middle = (roomy_after + crowded_after) / 2
    if performance.after(middle).is_crowded() {
      crowded_after = middle
    } else {
      roomy_after = middle
    }
  }

  crowded_after
}
