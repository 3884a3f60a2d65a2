import ./helpers { can_go_on, performed, plenty }

// Returns none unless the review finds the act endless.
fn attempt_in(performance: Performance, max_bytes: Size) -> Attempt? {
  if of(performance, max_bytes) is :endless(_, _, attempt) { attempt } else { none }
}

test "it names the touch that made the crash certain, which may be long before it" {
  review = of(performed([2, 4, 4], [0, 0, 1, 0]), plenty)
  expect review is :endless(_, _, :slipped(Slip { beat: 2, touched: 0, .. }))
}

test "no touch is blamed in an act that was doomed from the start" {
  review = of(performed([2, 3, 12], [0, 1, 2, 0, 1]), plenty)
  expect review is :doomed(_)
}

test "no touch is blamed if the solver can't decide" {
  performance = performed([3, 4, 5, 14, 14], [0, 0, 1])
  expect find_slip(performance, 0, 0) is :unknown
}

test "the plain search agrees with a review" (seeds: [u8; 4], touches: List<u8>) {
  performance = performed(seeds.map(seed => 2 + seed % 11), touches.map(touch => Int(touch % 4)))
  match of(performance, plenty) {
    :doomed(_) => expect not can_go_on(performance.after(0))
    :endless(_, _, :still_alive) => expect can_go_on(performance)
    :endless(_, _, :slipped(slip)) => {
      expect performance.touches[slip.beat - 1] == slip.touched
      expect not can_go_on(performance.after(slip.beat))

      var mended = performance.after(slip.beat - 1)
      mended.touch(slip.better)
      expect can_go_on(mended)
    }
    else => panic("a small act needs little memory")
  }
}

// Whether more than k plates have at most k beats left, for some k.
fn is_crowded(performance: Performance) -> Bool {
  times = List.filled_by(performance.periods.size, plate => performance.time_left(plate))
  any beats in 0..times.size { times.count(time => time <= beats) > beats }
}

// No period is shorter than the row, so every position that isn't crowded can be saved.
test "a review blames the touch that crowded a wide act" (seeds: [u8; 16], touches: [u8; 40]) {
  periods = seeds.map(seed => act.Period(16 + seed % 12))
  performance = performed(periods, touches[..each(10, 20, 40)].map(touch => Int(touch % 16)))
  attempt = attempt_in(performance, 1 << 20)
  if not is_crowded(performance) {
    expect attempt == :still_alive
    return
  }

  some(:slipped(slip)) = attempt else panic("a crash is certain")
  expect is_crowded(performance.after(slip.beat))
  expect not is_crowded(performed(periods, performance.touches[..slip.beat - 1] + [slip.better]))
}

test "an undecided position on the way doesn't hide the touch that crowded the plates" {
  // The routine from rounding begins A B, which is too late for B after three beats.
  performance = performed([3, 4] + List.filled(14, 100), [0, 2, 0, 1, 3, 4])
  expect solver.solve(performance.after(3), 1 << 20).verdict is :undecided(_)
  expect attempt_in(performance, 1 << 20) == :slipped(Slip { beat: 6, touched: 4, better: 0 })
}
