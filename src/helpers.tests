// Builds acts and positions for the other tests.
import ./act { Period, Plate }
import ./layout { Timer }
import ./performance { Performance }

pub const out_of_memory = "Undecided. The search reached its memory limit, which --memory raises."

// The timers at the start of an act.
pub fn fresh(periods: [Period]) -> List<Timer> {
  periods.map(period => Timer { period, time_left: period })
}

// Turns generated bytes into sorted timers, with periods from 2 to `longest`.
pub fn timers_from(seeds: [(u8, u8)], longest: Int) -> List<Timer> {
  timers = seeds.map(((a, b)) => {
    period = 2 + a % (longest - 1)
    Timer { period, time_left: period - b % period }
  })

  timers.sorted_by(timer => (timer.period, timer.time_left))
}

// Every sorted act of this many plates whose periods are at most `longest`.
pub fn all_acts(plates: Size, longest: Int) -> List<List<Period>> {
  if plates == 0 { return [[]] }

  var acts = List<List<Period>>()
  for shorter in all_acts(plates - 1, longest) {
    for period in (shorter.last() else 1)..=longest { acts.push(shorter + [period]) }
  }

  acts
}

pub fn performed(periods: [Period], touches: [Plate]) -> Performance {
  var performance = Performance.new(periods)
  for plate in touches { performance.touch(plate) }
  performance
}

// Draws an act of one more plate than there are seeds, whose periods, rounded down to powers of
// two, have a load of at most 100%. Each seed splits one plate's beats with a new plate. Then a
// period may grow to just short of its double, or far beyond it.
pub fn easy_act(seeds: [(u8, u8)]) -> List<Period> {
  var periods: List<Period> = [1]
  for (split, place) in seeds {
    halved = split % periods.size
    periods[halved] *= 2
    periods.insert(place % (periods.size + 1), periods[halved])
  }

  for plate, (a, b) in seeds {
    periods[plate] = match b / 16 % 8 {
      0..=2 => periods[plate]
      3 | 4 => periods[plate] + a % periods[plate]
      5 => 2 * periods[plate] - 1
      6 => periods[plate] << (a % 32)
      else => Int.max_value()
    }
  }

  periods
}

// Turns generated bytes into what a player types. "abac" wins the first level.
pub fn keys_from(choices: [u8]) -> Text {
  keys = ["a", "b", "c", "abac", "u", "r", "?", "x", "s", "\r", "\x1b[C", "\x1b[D"]
  choices.map(choice => keys[choice % keys.size]).join("")
}

// Draws an act, and a memory limit at which the solver decides some of its positions and not
// others. Half are too wide for the word, and the rest get just about the memory that they need.
pub fn patchy_act(seeds: [u8; 6]) -> (List<Period>, Size) {
  slow = List<Period>.filled(8, 64)
  match seeds[5] % 8 {
    0 | 1 => ([2, 8, 8, 8] + slow, 1 << 20)
    2 => ([3, 4, 8, 8] + slow, 1 << 20)
    3 => ([3, 5, 10, 11, 13, 15, 69, 133, 143, 153, 186, 197], 1 << 20)
    else => (
      List.filled_by(5, plate => Period(3 + 2 * plate + seeds[plate] % (2 + plate))),
      1900 + 50 * Int(seeds[5] % 8),
    )
  }
}
