import ./helpers { performed }
import ./plain

const plenty = 1 << 28

fn can_go_on(performance: Performance) -> Bool {
  periods = performance.periods.map(period => Int(period))
  times = List.filled_by(periods.size, plate => performance.time_left(plate))
  not times.has(0) and plain.can_last(periods, times)
}

test "it names the touch that made the crash certain, which may be long before it" {
  review = of(performed([2, 4, 4], [0, 0, 1, 0]), plenty)
  expect review.verdict is :endless(_)
  expect review.attempt is some(:slipped(Slip { beat: 2, touched: 0, .. }))
}

test "no touch is blamed in an act that was doomed from the start" {
  review = of(performed([2, 3, 12], [0, 1, 2, 0, 1]), plenty)
  expect review.verdict is :doomed(_) and review.attempt is none
}

test "no touch is blamed if the solver can't decide" {
  performance = performed([3, 4, 5, 14, 14], [0, 0, 1])
  expect find_slip(performance, 0, 0) is :unknown
}

test "the plain search agrees with a review" (seeds: [u8; 4], touches: List<u8>) {
  performance = performed(seeds.map(seed => 2 + seed % 11), touches.map(touch => Int(touch % 4)))
  match of(performance, plenty).attempt {
    none => expect not can_go_on(performance.after(0))
    some(:still_alive) => expect can_go_on(performance)
    some(:slipped(slip)) => {
      expect performance.touches[slip.beat - 1] == slip.touched
      expect not can_go_on(performance.after(slip.beat))

      var mended = performance.after(slip.beat - 1)
      mended.touch(slip.better)
      expect can_go_on(mended)
    }
    some(:unknown) => panic("a small act needs little memory")
  }
}
