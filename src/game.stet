// A sitting at the game: a list of levels, the round that's being played, and the stars so far.
import ./act { Period }
import ./round { Action, Round }

pub data Level { title: Text, periods: List<Period> }

// Some of these are doomed, and their loads don't give them away.
pub const levels: List<Level> = [
  Level { title: "First Rehearsal", periods: [2, 4, 4] },
  Level { title: "Double Act", periods: [3, 3, 6, 6] },
  Level { title: "Room to Spare", periods: [2, 3, 12] },
  Level { title: "The Triplets", periods: [3, 5, 5, 5] },
  Level { title: "Street Corner", periods: [2, 5, 9, 9] },
  Level { title: "Matinee", periods: [3, 4, 5, 8] },
  Level { title: "The Understudy", periods: [2, 5, 7, 20] },
  Level { title: "Full House", periods: [3, 5, 5, 9, 9] },
  Level { title: "The Long Wait", periods: [3, 4, 5, 14, 14] },
  Level { title: "Fine China", periods: [3, 5, 8, 8, 14, 14] },
  Level { title: "Lucky Seven", periods: [4, 6, 6, 7, 10, 14, 15] },
  Level { title: "No Two Alike", periods: [4, 5, 7, 8, 10, 11] },
  Level { title: "Grand Finale", periods: [4, 6, 7, 9, 12, 14, 16, 18] },
]

pub const level_count = levels.size

// These are in order, from worst to best.
pub type Star = not_won | helped | unaided

pub type Game {
  pub readonly levels: List<Level>,
  pub readonly stars: List<Star>,
  pub readonly at: Size,
  rounds: List<Round>,  // Each level keeps its own, so leaving one doesn't wipe out its help.
  max_bytes: Size,
}

pub fn Game.new(take choices: List<Level>, at: Size, max_bytes: Size) -> Game {
  require at < choices.size

  Game {
    stars: List.filled(choices.size, Star.not_won),
    rounds: choices.map(level => Round.new(level.periods)),
    levels: choices,
    at,
    max_bytes,
  }
}

pub fn Game.round(self) -> read Round { @rounds[@at] }

pub fn Game.apply(edit self, action: Action) {
  edit current = @rounds[@at]
  current.apply(action, @max_bytes)
  if current.win is none { return }

  earned: Star = if current.was_helped { :helped } else { :unaided }
  if Int(earned) > Int(@stars[@at]) { @stars[@at] = earned }
}

pub fn Game.note_stop(edit self) {
  claim @stars == old @stars and @at == old @at

  @rounds[@at].note_stop()
}

// Moves along the levels, and around from the last to the first.
pub fn Game.move_by(edit self, step: Int) { @at = (@at + step).floor_mod(@levels.size) }
