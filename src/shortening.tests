import ./helpers { fresh }
import ./search

// Puts every stretch through the proved check.
fn plain_shortest_stretch(periods: [Period], routine: [Plate]) -> (Size, List<Plate>)? {
  reach = min(routine.size, max_reach)
  replay = List.filled_by(2 * reach, beat => routine[beat % routine.size])
  for length in periods.size..reach {
    for start in 0..reach {
      stretch = replay[start..start + length]
      if act.is_endless(periods, stretch) { return (start, copy stretch) }
    }
  }

  none
}

test "a routine is cut down to a stretch of it that works" {
  expect shortest_stretch([3, 3], [0, 0, 1, 0, 1]) == (1, [0, 1])
  expect shortest_stretch([3, 3, 9], [1, 0, 1, 0, 1, 0, 2]) == (4, [1, 0, 2])
  expect shortest_stretch([2, 4, 4], [1, 0, 2, 0]) is none
}

fn check_against_plain_version(periods: [Period]) {
  :found(plan) = search.run(fresh(periods), 1 << 20).outcome else return
  expect shortest_stretch(periods, plan.routine) == plain_shortest_stretch(periods, plan.routine)
}

test "it picks the plain version's stretch of a search's routine" (seeds: [u8; 6]) {
  check_against_plain_version(seeds.map(seed => Period(3 + seed % 16)).sorted())
}

test "it picks the plain version's stretch of a routine that's longer than its reach" {
  check_against_plain_version([2, 6, 7, 29, 38, 40, 50, 52, 52])

  periods: List<Period> = [3, 3, each(601, Int.max_value())]
  rare_touch = each(0, 31, 32, 199, 200, 300, 397, 398, 600)
  routine: List<Plate> = List.filled_by(601, beat => {
    if beat == rare_touch { 2 } else { (beat - Int(beat > rare_touch)) % 2 }
  })

  expect shortest_stretch(periods, routine) == plain_shortest_stretch(periods, routine)
}
