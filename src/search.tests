import ./helpers { all_acts, fresh, timers_from }
import ./plain

const plenty = 1 << 28

fn check_against_plain_search(timers: [Timer]) {
  periods: List<Int> = timers.map(timer => Int(timer.period))
  times: List<Int> = timers.map(timer => Int(timer.time_left))
  match run(timers, plenty).outcome {
    :found(plan) => expect plain.survives(
      periods,
      times,
      plan.opening.map(plate => Int(plate)),
      plan.routine.map(plate => Int(plate)),
    )
    :exhausted => expect not plain.can_last(periods, times)
    :out_of_memory => panic("a small act needs little memory")
  }
}

test "it agrees with the plain search on every small act" {
  (plates, longest) = each((1, 40), (2, 40), (3, 40), (4, 14), (5, 10), (6, 8))
  for periods in all_acts(plates, longest) { check_against_plain_search(fresh(periods)) }
}

test "it agrees with the plain search in the middle of an act" (seeds: [(u8, u8); 5]) {
  check_against_plain_search(timers_from(seeds, 12))
  check_against_plain_search(
    timers_from(seeds[..2], 4) + timers_from(seeds[2..4], 50).filter(timer => timer.period > 4)
  )
}

test "equal plates take turns until they're back where they began" {
  :found(plan) = run(fresh([2, 6, 6, 6]), plenty).outcome else panic("it has a routine")
  expect plan.routine.size == 6
}

test "with too little memory it gives up, and doesn't guess" {
  timers = fresh([2, 3, 500])
  expect run(timers, plenty).outcome is :exhausted
  expect run(timers, 4096).outcome is :out_of_memory
}

test "a routine that wouldn't fit in memory isn't written out" {
  groups = Layout.new(fresh([3, 3, 3])).groups
  path = [Step { state: 1, untried: 0 }]
  expect unroll(groups, path, 1, 24) == :found(Plan { opening: [], routine: [0, 1, 2] })
  expect unroll(groups, path, 1, 23) is :out_of_memory
}
