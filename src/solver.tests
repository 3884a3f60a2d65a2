import ./act { Period }
import ./helpers { all_acts, can_last, easy_act, forties, fresh, plenty, survives, timers_of }

fn verdict_on(periods: [Period]) -> Verdict { solve(Performance.new(periods), plenty).verdict }

// With little memory it may be undecided, but any other verdict has to be the plain search's.
fn check_against_plain_search(performance: Performance, max_bytes: Size) {
  timers = timers_of(performance)
  match solve(performance, max_bytes).verdict {
    :endless(plan) => expect survives(timers, plan)
    :doomed(:overloaded) => expect not can_last(timers)
    :doomed(:exhausted(plates)) => expect not can_last(plates.map(plate => timers[plate]))
    :undecided(limit) => expect limit is :memory and max_bytes < plenty
  }
}

test "it agrees with the plain search on every small act" {
  (plates, longest) = each((1, 40), (2, 40), (3, 40), (4, 14), (5, 10), (6, 8))
  for periods in all_acts(plates, longest) {
    check_against_plain_search(Performance.new(periods.reversed()), plenty)
  }
}

test "it agrees with the plain search after any touches" (seeds: [u8; 5], touches: List<u8>) {
  var performance = Performance.new(seeds[..each(3, 4, 5)].map(seed => 2 + seed % 11))
  for touch in touches {
    var next = performance
    next.touch(touch % performance.periods.size)
    if not next.has_crashed() { performance = next }
  }

  check_against_plain_search(performance, each(plenty, 1000))
}

test "an act that uses every beat isn't overloaded" {
  expect verdict_on([2, 4, 8, 8]) is :endless(_)
  expect verdict_on([3, 3, 3]) is :endless(_)
  expect verdict_on([3, 3, 3, 1_000_000_000]) == :doomed(:overloaded)
}

test "it's undecided at its memory limit, and decided with more" {
  performance = Performance.new([3, 4, 4, 5000])
  expect solve(performance, 10_000).verdict == :undecided(:memory)
  expect solve(performance, plenty).verdict == :doomed(:exhausted([0, 1, 2, 3]))
}

test "striking out the fastest plate dooms an act with no search, however slow the last plate is" {
  expect solve(Performance.new([2, 3, each(5000, 1 << 58)]), 0)
    == Answer { verdict: :doomed(:exhausted([0, 1, 2])), states: 0 }
}

// The plates that it blames have to be the fewest of the fastest that the search alone dooms.
fn check_against_search_alone(periods: [Period]) {
  timers = fresh(periods)
  if is_overloaded(timers) { return }

  for count in 2..=timers.size {
    if search.run(timers[..count], plenty).outcome is :exhausted {
      expect verdict_on(periods) == :doomed(:exhausted(all_plates(count)))
      return
    }
  }

  expect verdict_on(periods) is :endless(_)
}

test "shortcuts don't change the plates that are blamed in a small act" {
  for periods in all_acts(5, 14) { check_against_search_alone(periods) }
}

test "shortcuts don't change the plates that are blamed in a tight act" (seeds: [u8; 8]) {
  periods = List.filled_by(8, plate => Period(2 + 2 * plate + seeds[plate] % (3 + 3 * plate)))
  check_against_search_alone(periods[..each(6, 7, 8)].sorted())
}

test "an easy act of any size is played along the row" {
  expect verdict_on(List.filled(100, 100))
    == :endless(Plan { opening: [], routine: List.filled_by(100, plate => plate) })
}

test "a few plates can doom an act that's too wide to search" {
  expect verdict_on(List.filled(9, 1_000_000) + [3, 12, 2]) == :doomed(:exhausted([9, 10, 11]))
}

test "capped periods can save an act that's too wide to search" {
  expect verdict_on([2, 4] + List.filled(9, Int.max_value())) is :endless(_)
}

test "an act isn't doomed just because it is with its periods capped" {
  // The word only has room for a cap of 31, and the slow plates need 40.
  expect verdict_on(forties) == :undecided(:word_size)

  // The cap is 255, and the slowest plates need 256.
  expect verdict_on([2, 4, 8, 16, 32, 64, 128, 256, 256]) is :endless(_)
}

test "a very slow plate doesn't change the plain search's verdict" (seeds: [u8; 3]) {
  check_against_plain_search(Performance.new(seeds.map(seed => 2 + seed % 6) + [300]), plenty)
}

test "a plan for the start of an act has no opening" {
  for periods in all_acts(4, 10) {
    if verdict_on(periods) is :endless(plan) { expect plan.opening.is_empty() }
  }
}

test "the check of an opening refuses one that drops a plate" {
  timers = [Timer { period: 2, time_left: 2 }, Timer { period: 4, time_left: 1 }]
  expect reaches_routine(timers, Plan { opening: [1], routine: [0, 1] })
  expect not reaches_routine(timers, Plan { opening: [], routine: [0, 1] })
}

test "rounding settles an act whose search runs out of memory, and adds no states" {
  timers = fresh([2, 4, 8, 8])
  searched = search.run(timers, 8 * 24)
  expect searched.outcome is :out_of_memory

  plan = Plan { opening: [], routine: [0, 1, 0, 2, 0, 1, 0, 3] }
  performance = Performance.new([2, 4, 8, 8])
  expect solve(performance, 8 * 24) == Answer { verdict: :endless(plan), states: searched.states }
  expect solve(performance, 8 * 24 - 1).verdict == :undecided(:memory)
}

test "the longest routine that rounding can ask for is too long for any limit" {
  periods = List.filled_by(62, power => Period(2 << power)) + [Int.max_value()]
  expect solve(Performance.new(periods), 1 << 56).verdict == :undecided(:memory)
}

test "up to 16 plates get a routine if their rounded periods leave room" (seeds: [(u8, u8); 15]) {
  periods = easy_act(seeds[..each(9, 12, 15)])
  verdict = solve(Performance.new(periods), 1 << 20).verdict
  :endless(plan) = verdict else panic("it has a routine")
  expect survives(fresh(periods), plan)
}
