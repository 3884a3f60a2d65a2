import ./helpers { all_acts, easy_act }
import ./performance { Performance }
import ./plain
import ./solver

test "a routine that ends on a bar line gets no more beats" {
  expect beats_needed([2, 4, 4], [0, 2, 0, 1], each(2, 4)) == 4
}

test "the last bar is filled, however many laps that takes" {
  expect beats_needed([8, 8, 8, 8, 8], [0, 1, 2, 3, 4], 3) == 6
  expect beats_needed([4, 4], [0, 1], 7) == 7
  expect beats_needed([1], [0], 16) == 16
  expect beats_needed([Int.max_value(), Int.max_value()], [0, 1], 3) == 3
}

test "more bars are added while repeating them would drop a plate" {
  expect beats_needed([2, 4, 4], [0, 2, 0, 1], 3) == 12

  // Two or three spare beats are too many, but one isn't, so it doesn't take all of four laps.
  expect beats_needed([6, 6, 6, 6, 6], [0, 1, 2, 3, 4], 4) == 16
}

// Adds a bar at a time, until the bars hold the routine and can be played over and over.
fn plain_beats_needed(periods: [Int], routine: [Int], bar: Int) -> Int {
  var played = List<Int>()
  while played.size < routine.size or not plain.survives(periods, periods, [], played) {
    for _ in 0..bar { played.push(routine[played.size % routine.size]) }
  }

  played.size
}

fn check_every_bar(periods: [Period]) {
  :endless(plan) = solver.solve(Performance.new(periods), 1 << 20).verdict else return
  for bar in 2..=16 {
    expect beats_needed(periods, plan.routine, bar)
      == plain_beats_needed(periods, plan.routine, bar)
  }
}

test "small acts get the fewest bars that drop no plate" {
  for periods in all_acts(each(1..=5), 9) { check_every_bar(periods) }
}

test "so do drawn acts, in any order and with any periods" (seeds: [(u8, u8); 7]) {
  check_every_bar(easy_act(seeds))
}
