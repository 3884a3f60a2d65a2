// The acts, positions and limits that the other tests share.
import ./act { Period, Plate }
import ./layout { Timer }
import ./performance { Performance }
import ./plain
import ./search { Plan }

// A memory limit that no small act reaches.
pub const plenty = 1 << 28

// The next four acts are too wide for the word. Rounding settles this one from its start, but the
// solver can decide few of its positions.
pub const rounded_act: List<Period> = [2, 8, 8, 8] + List.filled(8, 64)

// No shortcut settles this one from its start.
pub const undecided_act: List<Period> = [3, 4, 8, 8] + List.filled(8, 64)

// In 1 MiB, the solver can't decide this one from its start, but finds a plan after a touch of A.
pub const late_plan_act: List<Period> = [3, 5, 10, 11, 13, 15, 69, 133, 143, 153, 186, 197]

// The solver finds no routine for this one, but these keys play one.
pub const forties: List<Period> = [2, 4] + List.filled(10, 40)
pub const forties_lap = "abacabadabaeabafabagabahabaiabajabakabal"

// This is too wide as well, and a shortcut's search needs more than 1 MiB to settle it.
pub const hungry_act: List<Period> = [4, 4, 9, 11, 14, 15, 20, 65, 96, 134, 145, 186]

pub const too_wide =
  "Undecided. The plates' times don't fit in one word, and no shortcut settles it."

pub const out_of_memory = "Undecided. The search reached its memory limit, which --memory raises."

// The timers at the start of an act.
pub fn fresh(periods: [Period]) -> List<Timer> {
  periods.map(period => Timer { period, time_left: period })
}

// Turns generated bytes into sorted timers, with periods from 2 to `longest`.
pub fn timers_from(seeds: [(u8, u8)], longest: Int) -> List<Timer> {
  timers = seeds.map(((a, b)) => {
    period = 2 + a % (longest - 1)
    Timer { period, time_left: period - b % period }
  })

  timers.sorted_by(timer => (timer.period, timer.time_left))
}

// Every sorted act of this many plates whose periods are at most `longest`.
pub fn all_acts(plates: Size, longest: Int) -> List<List<Period>> {
  if plates == 0 { return [[]] }

  var acts = List<List<Period>>()
  for shorter in all_acts(plates - 1, longest) {
    for period in (shorter.last() else 1)..=longest { acts.push(shorter + [period]) }
  }

  acts
}

pub fn performed(periods: [Period], touches: [Plate]) -> Performance {
  var performance = Performance.new(periods)
  for plate in touches { performance.touch(plate) }
  performance
}

// The timers after the touches so far, of which none can have dropped a plate.
pub fn timers_of(performance: Performance) -> List<Timer> {
  List.filled_by(performance.periods.size, plate => {
    Timer { period: performance.periods[plate], time_left: performance.time_left(plate) }
  })
}

// Whether the plain search can keep these plates up forever.
pub fn can_last(timers: [Timer]) -> Bool {
  plain.can_last(timers.map(timer => timer.period), timers.map(timer => timer.time_left))
}

// The same, for a performance that may have crashed.
pub fn can_go_on(performance: Performance) -> Bool {
  not performance.has_crashed() and can_last(timers_of(performance))
}

// Whether the plain replay of a plan keeps these plates up.
pub fn survives(timers: [Timer], plan: Plan) -> Bool {
  plain.survives(
    timers.map(timer => timer.period),
    timers.map(timer => timer.time_left),
    plan.opening,
    plan.routine,
  )
}

// Draws an act of one more plate than there are seeds, whose periods, rounded down to powers of
// two, have a load of at most 100%. Each seed splits one plate's beats with a new plate. Then a
// period may grow to just short of its double, or far beyond it.
pub fn easy_act(seeds: [(u8, u8)]) -> List<Period> {
  var periods: List<Period> = [1]
  for (split, place) in seeds {
    halved = split % periods.size
    periods[halved] *= 2
    periods.insert(place % (periods.size + 1), periods[halved])
  }

  for plate, (a, b) in seeds {
    periods[plate] = match b / 16 % 8 {
      0..=2 => periods[plate]
      3 | 4 => periods[plate] + a % periods[plate]
      5 => 2 * periods[plate] - 1
      6 => periods[plate] << (a % 32)
      else => Int.max_value()
    }
  }

  periods
}

// Turns generated bytes into what a player types. "abac" wins the first level.
pub fn keys_from(choices: [u8]) -> Text {
  keys = ["a", "b", "c", "abac", "u", "r", "?", "x", "s", "\r", "\x1b[C", "\x1b[D"]
  choices.map(choice => keys[choice % keys.size]).join("")
}

// Draws an act, and a memory limit at which the solver decides some of its positions and not
// others. Half are too wide for the word, and the rest get just about the memory that they need.
pub fn patchy_act(seeds: [u8; 6]) -> (List<Period>, Size) {
  match seeds[5] % 8 {
    0 | 1 => (rounded_act, 1 << 20)
    2 => (undecided_act, 1 << 20)
    3 => (late_plan_act, 1 << 20)
    else => (
      List.filled_by(5, plate => Period(3 + 2 * plate + seeds[plate] % (2 + plate))),
      1900 + 50 * Int(seeds[5] % 8),
    )
  }
}
