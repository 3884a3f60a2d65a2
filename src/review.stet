// Answers the question after a performance: could it have lasted forever, and where did it go wrong?
part proofs/review

import ./act { Plate }
import ./fate { Spin, is_doomed }
import ./performance { Performance, plan_leads_to_a_win, win_is_not_doomed }
import ./search { Plan }
import ./solver { Cause }
import ./undecided { Limit }

// The touch after which a crash was certain, and one that would have kept the act alive.
pub data Slip { beat: Int, touched: Plate, better: Plate }

// What became of the player's own attempt at an act that's endless.
pub type Attempt =
  | still_alive
  | slipped(Slip)
  // A crash was certain after this beat, and may have been before it.
  | lost_by(Int)
  // The solver couldn't decide the latest position.
  | unknown

// A routine only comes from this game's play if the solver finds none from the start.
pub type Source = solver | play

// Each case is about the act from its start, and holds all that's known of the player's touches.
pub type Review =
  | endless(Plan, Source, Attempt)
  // No touch is to blame.
  | doomed(Cause)
  // The act is undecided, but a crash was certain after this beat.
  | undecided_but_lost(Limit, beat: Int)
  // Nothing is known of the act or of the touches.
  | undecided(Limit)

pub fn Review.knows_of_a_crash(self) -> Bool {
  self is :doomed(_) | :endless(_, _, :slipped(_) | :lost_by(_)) | :undecided_but_lost(_, _)
}

pub fn Review.knows_a_way_on(self) -> Bool { self is :endless(_, _, :still_alive) }

pub spec fn Review.is_right(self, performance: Performance) -> Bool {
  start = fate.at_start(performance.periods)
  match self {
    :endless(plan, _, attempt) => plan.suits(start) and attempt.is_right(performance)
    :doomed(cause) => solver.is_right(:doomed(cause), start)
    :undecided_but_lost(_, beat) => is_lost_by(performance, beat)
    :undecided(_) => true
  }
}

spec fn Attempt.is_right(self, performance: Performance) -> Bool {
  match self {
    :still_alive => not is_doomed(performance.plates())
    :slipped(slip) => is_lost_by(performance, slip.beat)
      and slip.touched == performance.touches[slip.beat - 1]
      and saves(slip.better, plates_after(performance, slip.beat - 1))
    :lost_by(beat) => is_lost_by(performance, beat)
    :unknown => true
  }
}

spec fn is_lost_by(performance: Performance, beat: Int) -> Bool {
  1 <= beat <= performance.touches.size and is_doomed(plates_after(performance, beat))
}

spec fn plates_after(performance: Performance, beats: Int) -> List<Spin> {
  fate.after_touches(
    fate.at_start(performance.periods),
    performance.touches[..beats.clamp(0, performance.touches.size)],
  )
}

// The plates aren't doomed, and still aren't after this touch.
spec fn saves(touch: Plate, plates: [Spin]) -> Bool {
  touch < plates.size and not is_doomed(plates) and not is_doomed(fate.after_touch(plates, touch))
}

// Counting shows that a crash is certain, or else the solver does.
spec fn is_plainly_lost(performance: Performance, max_bytes: Size) -> Bool {
  solver.sees_doom(performance, max_bytes)
    or any beats: Int { fate.is_crowded(performance.plates(), beats) }
}

// A review solves the act from its start, and then takes the first row below that applies. `way_on`
// is any further touches that are known to win, which the solver might not find again.
pub fn of(performance: Performance, max_bytes: Size, way_on: List<Plate>? = none) -> Review {
  proved require if way_on is some(touches) { performance.is_won_by(touches) }
  claim if way_on is not none { result.knows_a_way_on() }
  claim result.is_right(performance)
  claim if is_plainly_lost(performance, max_bytes) { result.knows_of_a_crash() }

  proof if way_on is some(touches) { win_is_not_doomed(performance, touches) }
  start = performance.after(0)
  match solver.solve(start, max_bytes).verdict {
    :doomed(cause) => :doomed(cause)
    :endless(plan) if way_on is not none => :endless(plan, :solver, :still_alive)
    :endless(plan) => {
      attempt = find_slip(performance, saving_touch(start, plan), max_bytes)
      :endless(plan, :solver, attempt)
    }
    :undecided(_) if way_on is some(touches) => from_play(performance, touches)
    :undecided(limit) if performance.touches.is_empty() => :undecided(limit)

    // The touches may have led to a position that's easier to decide than the act's start.
    :undecided(limit) => match standing(performance, none, max_bytes) {
      :alive(plan) => {
        proof plan_leads_to_a_win(performance, plan.opening, plan.routine)
        from_play(performance, plan.opening + plan.routine)
      }
      :lost_by(beat) => :undecided_but_lost(limit, beat)
      :undecided(later_limit) => :undecided(undecided.reason([limit, later_limit]))
    }
  }
}

// Any routine that wins would have done from the start, too.
fn from_play(performance: Performance, way_on: [Plate]) -> Review {
  proved require performance.is_won_by(way_on)
  claim result.is_right(performance) and result.knows_a_way_on()

  proof win_is_not_doomed(performance, way_on)
  plan = Plan { opening: [], routine: performance.winning_routine(way_on) }
  :endless(plan, :play, :still_alive)
}

// Once a crash is certain it stays so, which lets a binary search find the beat. A position that
// the solver can't decide ends that search.
fn find_slip(performance: Performance, first_touch: Plate, max_bytes: Size) -> Attempt {
  proved require saves(first_touch, plates_after(performance, 0))
  claim result.is_right(performance)
  claim if is_plainly_lost(performance, max_bytes) { result is :slipped(_) | :lost_by(_) }

  beats = performance.touches.size
  var alive_after = 0, better = first_touch
  var lost_by: Int? = none
  loop {
    invariant 0 <= alive_after <= beats and saves(better, plates_after(performance, alive_after))
    invariant if lost_by is some(beat) { alive_after < beat and is_lost_by(performance, beat) }

    last_in_doubt = if lost_by is some(beat) { beat - 1 } else { beats }
    if alive_after == last_in_doubt { break }

    middle = (alive_after + 1 + last_in_doubt) / 2
    earlier = performance.after(middle)
    if earlier.has_crashed() {
      proof fate.fallen_is_doomed(earlier.plates())
      lost_by = middle
      continue
    }

    match solver.solve(earlier, max_bytes).verdict {
      :endless(plan) => (alive_after, better) = (middle, saving_touch(earlier, plan))
      :doomed(_) => lost_by = middle
      :undecided(_) if middle == beats => return :unknown  // `standing` would only solve it again.
      :undecided(_) => return find_late_slip(performance, lost_by, max_bytes)
    }
  }

  beat = lost_by else return :still_alive
  :slipped(Slip { beat, touched: performance.touches[beat - 1], better })
}

// Where the solver can't decide every position, a touch after which a crash is certain is still to
// blame if the act could be saved just before it.
fn find_late_slip(performance: Performance, lost_by: Int?, max_bytes: Size) -> Attempt {
  proved require performance.touches.size > 0
  proved require if lost_by is some(beat) { is_lost_by(performance, beat) }
  claim result.is_right(performance)
  claim if is_plainly_lost(performance, max_bytes) { result is :slipped(_) | :lost_by(_) }

  match standing(performance, lost_by, max_bytes) {
    :alive(plan) => {
      proof plan_saves(performance, plan)
      :still_alive
    }
    :lost_by(beat) => {
      earlier = performance.after(beat - 1)
      :endless(plan) = solver.solve(earlier, max_bytes).verdict else return :lost_by(beat)
      touched = performance.touches[beat - 1]
      :slipped(Slip { beat, touched, better: saving_touch(earlier, plan) })
    }
    :undecided(_) => :unknown
  }
}

fn saving_touch(performance: Performance, plan: Plan) -> Plate {
  proved require plan.suits(performance.plates())
  claim saves(result, performance.plates())

  touch = plan.first_touch()
  proof {
    plates = performance.plates()
    fate.stays_within_periods(fate.at_start(performance.periods), performance.touches)
    fate.plan_is_not_doomed(performance.periods, plates, plan.opening, plan.routine, 0)
    fate.next_touch(plates, plan.opening + plan.routine, 0)
  }

  touch
}

// Where the touches have left the player.
type Standing = alive(Plan) | lost_by(Int) | undecided(Limit)

// Tries the first crowded beat, then any beat by which the act is already known to be lost, and
// only then solves the latest position.
fn standing(performance: Performance, lost_by: Int?, max_bytes: Size) -> Standing {
  proved require performance.touches.size > 0
  proved require if lost_by is some(beat) { is_lost_by(performance, beat) }
  claim if result is :alive(plan) {
    plan.suits(performance.plates()) and act.lasts_forever(performance.periods, plan.routine)
  }

  claim if result is :lost_by(beat) { is_lost_by(performance, beat) }
  claim if is_plainly_lost(performance, max_bytes) { result is :lost_by(_) }

  if (first_crowded_beat(performance) else lost_by) is some(beat) { return :lost_by(beat) }

  match solver.solve(performance, max_bytes).verdict {
    :endless(plan) => :alive(plan)
    :doomed(_) => :lost_by(performance.touches.size)
    :undecided(limit) => :undecided(limit)
  }
}

// No touch gets the plates out of a crowded position, so this is a binary search too.
fn first_crowded_beat(performance: Performance) -> Int? {
  claim if result is some(beat) { is_lost_by(performance, beat) }
  claim every beats: Int {
    if fate.is_crowded(performance.plates(), beats) and performance.touches.size > 0 {
      result is not none
    }
  }

  if performance.touches.is_empty() or not performance.is_crowded() { return none }

  var roomy_after = 0, crowded_after = performance.touches.size
  while crowded_after - roomy_after > 1 {
    invariant 0 <= roomy_after < crowded_after <= performance.touches.size

    middle = (roomy_after + crowded_after) / 2
    if performance.after(middle).is_crowded() {
      crowded_after = middle
    } else {
      roomy_after = middle
    }
  }

  crowded_after
}
