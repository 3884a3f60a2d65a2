import ./act { Period }
import ./every_state
import ./helpers { all_acts, can_last, fresh, plenty, survives, timers_from }
import ./plain

fn check_against_plain_search(timers: [Timer]) {
  match run(timers, plenty).outcome {
    :found(plan) => expect survives(timers, plan)
    :exhausted => expect not can_last(timers)
    :out_of_memory => panic("a small act needs little memory")
  }
}

test "it agrees with the plain search on every small act" {
  (plates, longest) = each((1, 40), (2, 40), (3, 40), (4, 14), (5, 10), (6, 8))
  for periods in all_acts(plates, longest) { check_against_plain_search(fresh(periods)) }
}

test "it agrees with the plain search in the middle of an act" (seeds: [(u8, u8); 5]) {
  check_against_plain_search(timers_from(seeds, 12))
  check_against_plain_search(
    timers_from(seeds[..2], 4) + timers_from(seeds[2..4], 50).filter(timer => timer.period > 4)
  )
}

test "equal plates take turns until they're back where they began" {
  :found(plan) = run(fresh([2, 6, 6, 6]), plenty).outcome else panic("it has a routine")
  expect plan.routine.size == 6
}

test "with too little memory it gives up, and doesn't guess" {
  timers = fresh([2, 3, 500])
  expect run(timers, plenty).outcome is :exhausted
  expect run(timers, 4096).outcome is :out_of_memory
  expect probe(timers, 4096).0 is :out_of_memory
}

test "a search for no plan ends as one for a plan does" (seeds: [(u8, u8); 5]) {
  timers = timers_from(seeds, 12)
  searched = run(timers, plenty)
  expected: Finding = if searched.outcome is :found(_) { :endless } else { :doomed }
  expect probe(timers, plenty) == (expected, searched.states)
}

test "forgetting its bounds to make room doesn't change the plan" {
  timers = fresh([4, 9, 10, 11, 12, 12, 14, 30, 33, 47, 51, 52, 59])
  (cramped, roomy) = (run(timers, 1 << 20), run(timers, plenty))
  expect cramped.outcome is :found(_) and cramped.outcome == roomy.outcome
  expect cramped.states != roomy.states
}

test "a routine that wouldn't fit in memory isn't written out" {
  packing = Layout.new(fresh([3, 3, 3]))
  var path = Steps()
  for depth in 0..2 {
    path.put(depth, Step { state: 1, order: Recency.new(packing), untried: 0, bound: 1 })
  }

  expect unroll(packing, path, 0, 1, 72) == :found(Plan { opening: [], routine: [0, 1, 2] })
  expect unroll(packing, path, 0, 1, 71) is :out_of_memory
}

// The least limit at which this is true, if it's true at every larger one.
fn fewest_bytes(is_enough: fn(Size) -> Bool) -> Size {
  var too_few = 0, enough = plenty
  while enough - too_few > 1 {
    middle = (too_few + enough) / 2
    if is_enough(middle) { enough = middle } else { too_few = middle }
  }

  enough
}

test "a plan needs room beside the path that it's written out from" {
  timers = fresh([3, 3, 3])
  for_cycle = fewest_bytes(limit => probe(timers, limit).0 is :endless)
  expect run(timers, for_cycle).outcome is :out_of_memory
  expect fewest_bytes(limit => run(timers, limit).outcome is :found(_)) >= for_cycle + 3 * 24
}

// The plan has to make the same touches as the first cycle of a search that learns no bounds.
fn check_against_every_state(timers: [Timer]) {
  outcome = run(timers, plenty).outcome
  (opening, cycle) = every_state.first_cycle(timers) else {
    expect outcome is :exhausted
    return
  }

  :found(plan) = outcome else panic("a cycle was missed")
  expect plan.opening.map(plate => timers[plate].period) == opening
  expect plan.routine.size % cycle.size == 0
  for beat, plate in plan.routine { expect timers[plate].period == cycle[beat % cycle.size] }
}

test "bounds don't change the answer for tight acts" {
  periods: List<Period> = each(
    [4, 6, 7, 9, 12, 14, 16, 18],
    [4, 5, 10, 10, 12, 14, 15, 20],
    [3, 5, 8, 12, 16, 20, 35, 40],
    [2, 6, 7, 29, 38, 40, 50, 52, 52],
    [5, 6, 6, 9, 10, 13, 25, 34, 42, 58],
    [4, 6, 6, 7, 10, 14, 15],
    [2, 5, 7, 300],
  )

  check_against_every_state(fresh(periods))
}

test "bounds don't change the answer for generated tight acts" (seeds: [(u8, u8); 16]) {
  var timers = List<Timer>(), load = 0.0
  for (a, b) in seeds {
    period = 2 + Int(a % 20)
    if timers.size == 7 or load + 1.0 / F64(period) > 1.0 { continue }
    load += 1.0 / F64(period)
    timers.push(Timer { period, time_left: period - b % period / 2 })
  }

  check_against_every_state(timers.sorted_by(timer => (timer.period, timer.time_left)))
}

// The periods and the times left of 11 to 15 plates, in 50 to 63 bits. Counting doesn't show that
// they're doomed, and they have few enough positions for the plain search to list.
const wide_positions: List<(List<Int>, List<Int>)> = [
  ([4, 7, 8, 10, 12, 15, 19, 19, 36, 38, 48], [1, 3, 4, 8, 7, 11, 2, 6, 22, 32, 14]),
  ([4, 4, 7, 12, 32, 34, 35, 38, 39, 52, 58], [2, 3, 1, 4, 12, 5, 9, 20, 17, 24, 25]),
  ([4, 6, 11, 13, 13, 15, 20, 23, 27, 33, 50, 60], [1, 2, 3, 6, 7, 10, 4, 15, 12, 16, 27, 28]),
  ([4, 4, 11, 13, 14, 33, 33, 34, 37, 40, 59, 61], [2, 3, 4, 5, 1, 9, 16, 20, 9, 21, 24, 32]),
  (
    [7, 7, 9, 12, 13, 14, 15, 19, 19, 20, 22, 23, 30],
    [1, 2, 4, 4, 6, 11, 7, 13, 18, 5, 17, 10, 26],
  ),
  (
    [5, 9, 10, 11, 13, 18, 20, 21, 21, 22, 22, 22, 26],
    [2, 6, 4, 4, 5, 1, 11, 8, 9, 10, 16, 20, 21],
  ),
  (
    [7, 10, 12, 13, 15, 15, 16, 16, 17, 18, 20, 20, 21, 28],
    [1, 2, 7, 5, 6, 9, 10, 11, 3, 16, 13, 14, 4, 23],
  ),
  (
    [11, 12, 12, 13, 13, 14, 14, 14, 14, 14, 15, 15, 26, 27],
    [2, 8, 9, 3, 5, 1, 4, 6, 11, 12, 7, 10, 14, 27],
  ),
  (
    [13, 13, 13, 13, 14, 14, 14, 14, 15, 15, 15, 15, 23, 25, 28],
    [1, 3, 6, 9, 5, 7, 10, 11, 2, 4, 8, 12, 13, 20, 28],
  ),
  (
    [13, 13, 13, 14, 14, 14, 14, 15, 15, 15, 15, 15, 15, 31, 31],
    [2, 7, 9, 3, 4, 10, 12, 1, 5, 6, 8, 11, 13, 14, 29],
  ),
]

fn wide_timers(periods: [Int], times: [Int]) -> List<Timer> {
  List.filled_by(periods.size, i => Timer { period: periods[i], time_left: times[i] })
}

test "it agrees with the plain search on wide positions that are doomed" {
  (periods, times) = wide_positions[each(0..wide_positions.size)]
  searched = run(wide_timers(periods, times), plenty)
  expect searched.outcome is :exhausted and searched.states > 1
  expect not plain.can_last(periods, times)
}

test "bounds don't change the answer when one plate of a wide position gets another beat" {
  (periods, times) = wide_positions[each(0..wide_positions.size)]
  for plate in 0..periods.size {
    var longer = copy times
    longer[plate] = min(times[plate] + 1, periods[plate])
    check_against_every_state(
      wide_timers(periods, longer).sorted_by(timer => (timer.period, timer.time_left))
    )
  }
}

// Each of these gets another routine if a comparison with a bound ignores the top of the word.
test "bounds don't change the answer for acts that nearly fill the word" {
  periods: List<Period> = each(
    [3, 4, 13, 15, 15, 52, 68, 68, 72, 74, 77],
    [4, 9, 10, 10, 11, 14, 17, 24, 49, 98, 102, 112],
    [9, 10, 11, 11, 11, 13, 13, 19, 19, 24, 27, 27, 28],
    [9, 12, 13, 13, 14, 15, 15, 16, 17, 20, 27, 28, 28, 30],
    [12, 13, 13, 13, 14, 15, 15, 16, 16, 18, 21, 22, 26, 26],
  )

  check_against_every_state(fresh(periods))
}

// Gives each plate the shortest period and the least time with which the routine keeps it up.
fn tightest_timers(routine: [Int], plates: Size) -> List<Timer> {
  laps = routine + routine
  timers = List.filled_by(plates, plate => {
    waits = List.filled_by(
      routine.size,
      beat => 1 + (laps[beat..].find(plate) else panic("every plate has a touch")),
    )
    Timer { period: waits.max() else 1, time_left: waits[0] }
  })

  timers.sorted_by(timer => (timer.period, timer.time_left))
}

// The answer is known with no search at all, so this shares no idea with the solver.
test "a wide act that's built around a routine isn't doomed" (
  extras: [(u8, u8); 6],
  swaps: [u8; 6],
) {
  plates = each(11..=15)
  row = List.filled_by(plates, plate => Int(plate))
  var routine = row + row
  for (beat, plate) in extras[..2 * (15 - plates).clamp(0, 3)] {
    routine.insert(beat % routine.size, plate % 3)
  }

  for beat in swaps {
    routine.swap(beat % routine.size, (Int(beat) + 1) % routine.size)
  }

  timers = tightest_timers(routine, plates)
  if not layout.fits(timers) { return }

  :found(plan) = run(timers, plenty).outcome else panic("it has a routine")
  expect survives(timers, plan)
}
