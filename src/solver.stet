// Decides whether a performance can go on forever, by shortcuts or else by the search.
import ./act { Period, Plate, all_plates }
import ./doubling
import ./fate { Spin, are_doomed_alone, is_doomed }
import ./layout { Timer, spins }
import ./performance { Performance }
import ./search { Finding, Plan }
import ./shortening
import ./undecided { Limit }

// Long periods are first tried at 8 bits, or at as many as fit. Few acts need a plate to wait
// longer.
const capped_width = 8

// Loads are added up in fixed point, where this is one touch a beat.
const full_load = 1 << 61

pub type Verdict = endless(Plan) | doomed(Cause) | undecided(Limit)

pub type Cause =
  // The plates need more than one touch a beat, in the long run or in the next few beats.
  | overloaded
  // These plates would crash even with no others.
  | exhausted(List<Plate>)

// `states` is how many the searches entered, in all.
pub data Answer { verdict: Verdict, states: Int }

// A plan drops no plate, and doom is true of the act and of any plates that it blames.
pub spec fn is_right(verdict: Verdict, plates: [Spin]) -> Bool {
  match verdict {
    :endless(plan) => plan.suits(plates)
    :doomed(:overloaded) => is_doomed(plates)
    :doomed(:exhausted(culprits)) => is_doomed(plates) and are_doomed_alone(plates, culprits)
    :undecided(_) => true
  }
}

// Whether no plate has fallen yet, and `solve` says that one must.
pub spec fn sees_doom(performance: Performance, max_bytes: Size) -> Bool {
  fate.is_up(performance.plates())
    and solve(performance, max_bytes) returns _
    and solve(performance, max_bytes).verdict is :doomed(_)
}

pub fn solve(performance: Performance, max_bytes: Size) -> Answer {
  require not performance.has_crashed()
  claim if result.verdict is :endless(plan) { act.lasts_forever(performance.periods, plan.routine) }
  claim is_right(result.verdict, performance.plates())
  claim every beats: Int {
    if fate.is_crowded(performance.plates(), beats) { result.verdict is :doomed(_) }
  }

  if performance.is_crowded() { return Answer { verdict: :doomed(:overloaded), states: 0 } }

  timers = List.filled_by(performance.periods.size, plate => {
    Timer { period: performance.periods[plate], time_left: performance.time_left(plate) }
  })

  prove spins(timers) == performance.plates()
  var solver = Solver { max_bytes }
  var verdict = solver.decide(timers)
  if edit verdict is :endless(plan) { shorten(performance.periods, timers, edit plan) }

  Answer { verdict, states: solver.states }
}

// The search's first cycle often wanders, and some stretch of it is a routine by itself.
fn shorten(periods: [Period], timers: [Timer], edit plan: Plan) {
  proved require plan.suits(spins(timers)) and fate.has_periods(spins(timers), periods)
  claim plan.suits(spins(timers))

  if shortening.shortest_stretch(periods, plan.routine) is some((start, stretch)) {
    proof fate.stretch_is_plan(spins(timers), plan.opening, plan.routine, start, stretch)
    plan = Plan { opening: plan.opening + plan.routine[..start], routine: stretch }
  }

  if plan.opening.is_empty() { return }

  direct = Plan { opening: [], routine: plan.routine }
  if reaches_routine(timers, direct) { plan = direct }
}

// Whether the plan's opening and the first lap of its routine drop no plate. That's all that needs
// checking, since an endless routine's later laps don't depend on what came before the first.
fn reaches_routine(timers: [Timer], plan: Plan) -> Bool {
  claim if result { fate.stays_up(spins(timers), plan.opening + plan.routine) }

  touches = plan.opening + plan.routine
  var times = timers.map(timer => Int(timer.time_left))
  for beat, touched in touches {
    invariant fate.stays_up(spins(timers), touches[..beat]) and times.size == timers.size
    invariant every i in 0..times.size {
      times[i] == fate.after_touches(spins(timers), touches[..beat])[i].time_left
    }

    for edit time in times { time -= 1 }
    times[touched] = timers[touched].period
    if times.has(0) { return false }
  }

  true
}

// Keeps count of the states that one answer's searches enter, and of the limits that they reach.
type Solver { max_bytes: Size, states: Int = 0, reached: List<Limit> = [] }

fn Solver.count_search(edit self, states: Size, is_out_of_memory: Bool) {
  @states += states
  if is_out_of_memory { @reached.push(:memory) }
}

fn Solver.decide(edit self, timers: [Timer]) -> Verdict {
  claim is_right(result, spins(timers))

  if is_overloaded(timers) { return :doomed(:overloaded) }
  if along_the_row(timers) is some(plan) { return :endless(plan) }
  if @search_fewer_plates(timers) is some(culprits) { return :doomed(:exhausted(culprits)) }

  if @search_shorter_periods(timers) is some(plan) { return :endless(plan) }

  searched: Verdict = if layout.fits(timers) {
    @search(timers)
  } else {
    :undecided(undecided.reason(@reached + [:word_size]))
  }

  // Rounding comes last, so that an act that the search decides keeps the search's routine.
  if searched is :undecided(_) and by_rounding(timers, @max_bytes) is some(verdict) {
    return verdict
  }

  searched
}

// An act of any width has a routine if its periods leave room when they're rounded down to powers
// of two.
fn by_rounding(timers: [Timer], max_bytes: Size) -> Verdict? {
  proved require timers.size > 0
  claim if result is some(verdict) { is_right(verdict, spins(timers)) }

  plates = by_period(timers)
  beats = try doubling.lap_length(timers, plates)
  if beats > max_bytes / search.plate_bytes { return :undecided(:memory) }

  :endless(Plan { opening: [], routine: try doubling.routine(timers, plates, beats) })
}

// An easy act only needs each plate to be touched in turn, however many there are.
fn along_the_row(timers: [Timer]) -> Plan? {
  claim if result is some(plan) { plan.suits(spins(timers)) } else { timers.size > 0 }

  routine = all_plates(timers.size).sorted_by(plate => timers[plate].time_left)
  for beat, plate in routine {
    if timers[plate].period < timers.size or timers[plate].time_left <= beat { return none }
  }

  proof fate.row_is_plan(spins(timers), routine)
  Plan { opening: [], routine }
}

// Removing plates never makes an act harder. So if the fastest few are doomed, the act is too, and
// the slow ones' times needn't multiply the states. Returns those few, which are all of the plates
// if `prospect` dooms the whole act.
fn Solver.search_fewer_plates(edit self, timers: [Timer]) -> List<Plate>? {
  claim if result is some(culprits) { are_doomed_alone(spins(timers), culprits) }

  plates = by_period(timers)
  sorted = plates.map(plate => timers[plate])
  is_at_start = timers.all(timer => timer.time_left == timer.period)
  for count in 2..=plates.size {
    if not layout.fits(sorted[..count]) { break }
    prove spins(sorted[..count]) == fate.only(spins(timers), plates[..count])
    match @prospect(sorted[..count]) {
      :doomed => return blame(timers, plates[..count])
      :endless => if is_at_start { continue }
      :needs_search => {}
    }

    if count == plates.size { break }
    match @search_for_doom(sorted[..count]) {
      :doomed => return blame(timers, plates[..count])
      :out_of_memory => break
      :endless => {}
    }
  }

  none
}

type Prospect = endless | doomed | needs_search

// What's known of an act from its start, without searching the act itself. The timers have to be in
// `by_period`'s order, and to fit in a word.
fn Solver.prospect(edit self, timers: [Timer]) -> Prospect {
  claim if result is :doomed { is_doomed(spins(timers)) }
  claim if result is :needs_search { timers.size > 0 }

  if is_light(timers) { return :endless }
  if timers[0].period == 1 {
    proof if timers.size > 1 { fate.no_beat_is_left(spins(timers)) }
    return if timers.size == 1 { :endless } else { :doomed }
  }

  others = without_fastest(timers)
  proof if is_doomed(spins(others)) { fate.struck_doom_is_doom(spins(others), spins(timers)) }
  if is_overloaded(others) { return :doomed }

  var theirs = @prospect(others)
  if theirs is :needs_search {
    theirs = match @search_for_doom(others) {
      :endless => :endless
      :doomed => :doomed
      :out_of_memory => return :needs_search
    }
  }

  // A plate of period 2 fits between the touches of any routine for the others. A slower one may
  // not.
  if theirs is :doomed or timers[0].period == 2 { theirs } else { :needs_search }
}

// Strike the first plate's touches out of a routine, and what's left is a routine for this smaller
// act. The p + 1 beats from one touch of another plate to its next, both included, have at least
// (p + 1) / fastest touches to strike out.
fn without_fastest(timers: [Timer]) -> List<Timer> {
  claim fate.is_without_first(spins(result), spins(timers))

  fastest = timers[0].period
  timers[1..].map(timer => {
    period = timer.period - Int((u64(timer.period) + 1) / u64(fastest))
    Timer { period, time_left: period }
  })
}

// Shortening a period never makes an act easier. So a plan for the act with its periods capped
// suits the real one, and its states are fewer and narrower. Finding none here shows nothing.
fn Solver.search_shorter_periods(edit self, timers: [Timer]) -> Plan? {
  proved require timers.size > 0
  claim if result is some(plan) { plan.suits(spins(timers)) }

  for width in reverse 1..=capped_width {
    cap = (1 << width) - 1
    capped = timers.map(timer => Timer {
      period: min(timer.period, cap),
      time_left: min(timer.time_left, cap),
    })

    if not layout.fits(capped) { continue }
    if capped == timers or is_overloaded(capped) { return none }
    :endless(plan) = @search(capped) else return none
    proof fate.more_time_keeps_plan(
      spins(capped),
      spins(timers),
      all_plates(timers.size),
      plan.opening,
      plan.routine,
    )
    return plan
  }

  none
}

// Whether the sum of 1 / period is above 1. Each share is rounded down, so true is always right,
// and an act that's only just overloaded is left to the search.
fn is_overloaded(timers: [Timer]) -> Bool {
  claim if result { is_doomed(spins(timers)) }

  spec plates = spins(timers)
  var spare = full_load
  for i, timer in timers {
    invariant spare + fate.demand(plates[..i], full_load) >= full_load

    proof fate.needs_its_share(plates[i], full_load)
    spare -= full_load / timer.period
    if spare < 0 {
      proof fate.overbooked_is_doomed(plates, full_load)
      return true
    }
  }

  false
}

// Every act with a load of at most 5/6 has a routine (Kawamura, "Proof of the Density Threshold
// Conjecture for Pinwheel Scheduling", 2024). Each share is rounded up.
fn is_light(timers: [Timer]) -> Bool {
  timers.sum(timer => full_load / timer.period + 1) <= full_load / 6 * 5
}

// Returns the plates in the order that the search needs.
fn by_period(timers: [Timer]) -> List<Plate> {
  claim doubling.is_fastest_first(timers, result) and is_searchable(timers, result)

  plates =
    all_plates(timers.size).sorted_by(plate => (timers[plate].period, timers[plate].time_left))
  plates
}

// No plate comes twice, and equal ones that are side by side have the more urgent first.
spec fn is_searchable(timers: [Timer], plates: [Plate]) -> Bool {
  fate.is_choice(plates, timers.size) and fate.is_position(fate.only(spins(timers), plates))
}

// Puts the plates of a doomed act back in the order of the row.
fn blame(timers: [Timer], plates: [Plate]) -> List<Plate> {
  proved require are_doomed_alone(spins(timers), plates)
  claim are_doomed_alone(spins(timers), result) and is_doomed(spins(timers))

  culprits = plates.sorted()
  proof fate.culprits_in_any_order(spins(timers), plates, culprits)
  proof fate.culprits_doom_all(spins(timers), culprits)
  culprits
}

// The timers have to be in `by_period`'s order.
fn Solver.search_for_doom(edit self, timers: [Timer]) -> Finding {
  proved require timers.size > 0 and fate.is_position(spins(timers))
  claim if result is :doomed { is_doomed(spins(timers)) }

  (found, states) = search.probe(timers, @max_bytes)
  @count_search(states, found is :out_of_memory)
  found
}

fn Solver.search(edit self, timers: [Timer]) -> Verdict {
  proved require timers.size > 0
  claim is_right(result, spins(timers))

  plates = by_period(timers)
  chosen = plates.map(plate => timers[plate])
  searched = search.run(chosen, @max_bytes)
  @count_search(searched.states, searched.outcome is :out_of_memory)
  match searched.outcome {
    :found(plan) => {
      opening = plan.opening.map(position => plates[position])
      routine = plan.routine.map(position => plates[position])
      proof fate.plan_carries_over(
        spins(chosen),
        spins(timers),
        plates,
        plan.opening,
        plan.routine,
        opening,
        routine,
      )
      :endless(Plan { opening, routine })
    }
    :exhausted => :doomed(:exhausted(blame(timers, plates)))
    :out_of_memory => :undecided(:memory)
  }
}
