// Builds acts and positions for the other tests.
import ./act { Period, Plate }
import ./layout { Timer }
import ./performance { Performance }

// The timers at the start of an act.
pub fn fresh(periods: [Period]) -> List<Timer> {
  periods.map(period => Timer { period, time_left: period })
}

// Turns generated bytes into sorted timers, with periods from 2 to `longest`.
pub fn timers_from(seeds: [(u8, u8)], longest: Int) -> List<Timer> {
  timers = seeds.map(((a, b)) => {
    period = 2 + a % (longest - 1)
    Timer { period, time_left: period - b % period }
  })

  timers.sorted_by(timer => (timer.period, timer.time_left))
}

// Every sorted act of this many plates whose periods are at most `longest`.
pub fn all_acts(plates: Size, longest: Int) -> List<List<Period>> {
  if plates == 0 { return [[]] }

  var acts = List<List<Period>>()
  for shorter in all_acts(plates - 1, longest) {
    for period in (shorter.last() else 1)..=longest { acts.push(shorter + [period]) }
  }

  acts
}

pub fn performed(periods: [Period], touches: [Plate]) -> Performance {
  var performance = Performance.new(periods)
  for plate in touches { performance.touch(plate) }
  performance
}
