import ./act { Period }
import ./helpers { all_acts }
import ./plain

const plenty = 1 << 28

fn verdict_on(periods: [Period]) -> Verdict { solve(Performance.new(periods), plenty).verdict }

fn ints(plates: [Plate]) -> List<Int> { plates.map(plate => Int(plate)) }

// With little memory it may be undecided, but any other verdict has to be the plain search's.
fn check_against_plain_search(performance: Performance, max_bytes: Size) {
  periods = performance.periods.map(period => Int(period))
  times = List.filled_by(periods.size, plate => performance.time_left(plate))
  match solve(performance, max_bytes).verdict {
    :endless(plan) => expect plain.survives(periods, times, ints(plan.opening), ints(plan.routine))
    :doomed(:overloaded) => expect not plain.can_last(periods, times)
    :doomed(:exhausted(plates)) => {
      expect not plain.can_last(
        plates.map(plate => periods[plate]),
        plates.map(plate => times[plate]),
      )
    }
    :undecided(limit) => expect limit is :memory and max_bytes < plenty
  }
}

test "it agrees with the plain search on every small act" {
  (plates, longest) = each((1, 40), (2, 40), (3, 40), (4, 14), (5, 10), (6, 8))
  for periods in all_acts(plates, longest) {
    check_against_plain_search(Performance.new(periods.reversed()), plenty)
  }
}

test "it agrees with the plain search after any touches" (seeds: [u8; 5], touches: List<u8>) {
  var performance = Performance.new(seeds[..each(3, 4, 5)].map(seed => 2 + seed % 11))
  for touch in touches {
    var next = performance
    next.touch(touch % performance.periods.size)
    if not next.has_crashed() { performance = next }
  }

  check_against_plain_search(performance, each(plenty, 1000))
}

test "an act that uses every beat isn't overloaded" {
  expect verdict_on([2, 4, 8, 8]) is :endless(_)
  expect verdict_on([3, 3, 3]) is :endless(_)
  expect verdict_on([3, 3, 3, 1_000_000_000]) == :doomed(:overloaded)
}

test "it's undecided at its memory limit, and decided with more" {
  performance = Performance.new([2, 3, 5000])
  expect solve(performance, 10_000).verdict == :undecided(:memory)
  expect solve(performance, plenty).verdict == :doomed(:exhausted([0, 1, 2]))
}

test "the check of an opening refuses one that drops a plate" {
  timers = [Timer { period: 2, time_left: 2 }, Timer { period: 4, time_left: 1 }]
  expect reaches_routine(timers, Plan { opening: [1], routine: [0, 1] })
  expect not reaches_routine(timers, Plan { opening: [], routine: [0, 1] })
}
