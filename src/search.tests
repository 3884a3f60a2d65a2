import ./act { Period }
import ./every_state
import ./helpers { all_acts, fresh, timers_from }
import ./plain

const plenty = 1 << 28

fn check_against_plain_search(timers: [Timer]) {
  periods: List<Int> = timers.map(timer => Int(timer.period))
  times: List<Int> = timers.map(timer => Int(timer.time_left))
  match run(timers, plenty).outcome {
    :found(plan) => expect plain.survives(
      periods,
      times,
      plan.opening.map(plate => Int(plate)),
      plan.routine.map(plate => Int(plate)),
    )
    :exhausted => expect not plain.can_last(periods, times)
    :out_of_memory => panic("a small act needs little memory")
  }
}

test "it agrees with the plain search on every small act" {
  (plates, longest) = each((1, 40), (2, 40), (3, 40), (4, 14), (5, 10), (6, 8))
  for periods in all_acts(plates, longest) { check_against_plain_search(fresh(periods)) }
}

test "it agrees with the plain search in the middle of an act" (seeds: [(u8, u8); 5]) {
  check_against_plain_search(timers_from(seeds, 12))
  check_against_plain_search(
    timers_from(seeds[..2], 4) + timers_from(seeds[2..4], 50).filter(timer => timer.period > 4)
  )
}

test "equal plates take turns until they're back where they began" {
  :found(plan) = run(fresh([2, 6, 6, 6]), plenty).outcome else panic("it has a routine")
  expect plan.routine.size == 6
}

test "with too little memory it gives up, and doesn't guess" {
  timers = fresh([2, 3, 500])
  expect run(timers, plenty).outcome is :exhausted
  expect run(timers, 4096).outcome is :out_of_memory
}

test "forgetting its bounds to make room doesn't change the plan" {
  timers = fresh([4, 9, 10, 11, 12, 12, 14, 30, 33, 47, 51, 52, 59])
  (cramped, roomy) = (run(timers, 1 << 20), run(timers, plenty))
  expect cramped.outcome is :found(_) and cramped.outcome == roomy.outcome
  expect cramped.states != roomy.states
}

test "a routine that wouldn't fit in memory isn't written out" {
  packing = Layout.new(fresh([3, 3, 3]))
  var path = Pile<Step>()
  for depth in 0..2 {
    path.put(depth, Step { state: 1, order: Recency.new(packing), untried: 0, bound: 1 })
  }

  expect unroll(packing, path, 0, 1, 72) == :found(Plan { opening: [], routine: [0, 1, 2] })
  expect unroll(packing, path, 0, 1, 71) is :out_of_memory
}

// The plan has to make the same touches as the first cycle of a search that learns no bounds.
fn check_against_every_state(timers: [Timer]) {
  outcome = run(timers, plenty).outcome
  (opening, cycle) = every_state.first_cycle(timers) else {
    expect outcome is :exhausted
    return
  }

  :found(plan) = outcome else panic("a cycle was missed")
  expect plan.opening.map(plate => timers[plate].period) == opening
  expect plan.routine.size % cycle.size == 0
  for beat, plate in plan.routine { expect timers[plate].period == cycle[beat % cycle.size] }
}

test "bounds don't change the answer for tight acts" {
  periods: List<Period> = each(
    [4, 6, 7, 9, 12, 14, 16, 18],
    [4, 5, 10, 10, 12, 14, 15, 20],
    [3, 5, 8, 12, 16, 20, 35, 40],
    [2, 6, 7, 29, 38, 40, 50, 52, 52],
    [5, 6, 6, 9, 10, 13, 25, 34, 42, 58],
    [4, 6, 6, 7, 10, 14, 15],
    [2, 5, 7, 300],
  )

  check_against_every_state(fresh(periods))
}

test "bounds don't change the answer for generated tight acts" (seeds: [(u8, u8); 16]) {
  var timers = List<Timer>(), load = 0.0
  for (a, b) in seeds {
    period = 2 + Int(a % 20)
    if timers.size == 7 or load + 1.0 / F64(period) > 1.0 { continue }
    load += 1.0 / F64(period)
    timers.push(Timer { period, time_left: period - b % period / 2 })
  }

  check_against_every_state(timers.sorted_by(timer => (timer.period, timer.time_left)))
}
