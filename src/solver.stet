// Decides whether a performance can go on forever. Shortcuts and the search propose a plan, and
// it's checked against the rules before anyone sees it.
import ./act { Plate }
import ./layout { Timer }
import ./performance { Performance }
import ./search { Plan }

pub type Verdict = endless(Plan) | doomed(Cause) | undecided(Limit)

pub type Cause =
  // The plates need more than one touch a beat, on average.
  | overloaded
  // These plates would crash even with no others.
  | exhausted(List<Plate>)

pub type Limit = memory | word_size

// `states` is how many the searches stored, in all.
pub data Answer { verdict: Verdict, states: Int }

pub fn solve(performance: Performance, max_bytes: Size) -> Answer {
  require not performance.has_crashed()
  claim if result.verdict is :endless(plan) { act.lasts_forever(performance.periods, plan.routine) }

  timers = List.filled_by(performance.periods.size, plate => {
    Timer { period: performance.periods[plate], time_left: performance.time_left(plate) }
  })

  var solver = Solver { max_bytes }
  verdict = solver.decide(timers)
  if verdict is :endless(plan) {
    if not act.is_endless(performance.periods, plan.routine) { panic("a routine drops a plate") }
    if not reaches_routine(timers, plan) { panic("an opening drops a plate") }
  }

  Answer { verdict, states: solver.states }
}

// After its first lap, an endless routine no longer depends on what came before it.
fn reaches_routine(timers: [Timer], plan: Plan) -> Bool {
  var times = timers.map(timer => Int(timer.time_left))
  for touched in plan.opening + plan.routine {
    for edit time in times { time -= 1 }
    times[touched] = timers[touched].period
    if times.has(0) { return false }
  }

  true
}

type Solver { max_bytes: Size, states: Int = 0 }

fn Solver.decide(edit self, timers: [Timer]) -> Verdict {
  if is_overloaded(timers) { return :doomed(:overloaded) }
  if not layout.fits(timers) { return :undecided(:word_size) }

  @search(timers, by_period(timers))
}

// Whether the sum of 1 / period is above 1. Each share is rounded down, so true is always right,
// and an act that's only just overloaded is left to the search.
fn is_overloaded(timers: [Timer]) -> Bool {
  whole = 1 << 61
  var spare = whole
  for timer in timers {
    spare -= whole / timer.period
    if spare < 0 { return true }
  }

  false
}

// Returns the plates in the order that the search needs.
fn by_period(timers: [Timer]) -> List<Plate> {
  plates: List<Plate> = List.filled_by(timers.size, plate => plate)
  plates.sorted_by(plate => (timers[plate].period, timers[plate].time_left))
}

// Searches as if these were the only plates. They have to be in `by_period`'s order.
fn Solver.search(edit self, timers: [Timer], plates: [Plate]) -> Verdict {
  searched = search.run(plates.map(plate => timers[plate]), @max_bytes)
  @states += searched.states
  match searched.outcome {
    :found(plan) => :endless(Plan {
      opening: plan.opening.map(position => plates[position]),
      routine: plan.routine.map(position => plates[position]),
    })
    :exhausted => :doomed(:exhausted(plates.sorted()))
    :out_of_memory => :undecided(:memory)
  }
}
