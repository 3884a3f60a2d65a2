// A sitting at the game: a list of levels, the round that's being played, and the stars so far.
import ./act { Period }
import ./book { Puzzle }
import ./round { Action, Round }

pub data Level { title: Text, periods: List<Period> }

// Some of these are doomed, and their loads don't give them away.
pub const levels: List<Level> = [
  Level { title: "First Rehearsal", periods: [2, 4, 4] },
  Level { title: "Double Act", periods: [3, 3, 6, 6] },
  Level { title: "Room to Spare", periods: [2, 3, 12] },
  Level { title: "The Triplets", periods: [3, 5, 5, 5] },
  Level { title: "Street Corner", periods: [2, 5, 9, 9] },
  Level { title: "Matinee", periods: [3, 4, 5, 8] },
  Level { title: "The Understudy", periods: [2, 5, 7, 20] },
  Level { title: "Full House", periods: [3, 5, 5, 9, 9] },
  Level { title: "The Long Wait", periods: [3, 4, 5, 14, 14] },
  Level { title: "Fine China", periods: [3, 5, 8, 8, 14, 14] },
  Level { title: "Lucky Seven", periods: [4, 6, 6, 7, 10, 14, 15] },
  Level { title: "No Two Alike", periods: [4, 5, 7, 8, 10, 11] },
  Level { title: "Grand Finale", periods: [4, 6, 7, 9, 12, 14, 16, 18] },
]

pub type LevelNumber = Int where it >= 1

// These are in order, from worst to best.
pub type Star = not_won | helped | unaided

// The screen copies the game for every key, and a book has thousands of levels, so the copies share
// their levels and rounds.
pub type Game {
  pub readonly levels: Frozen<List<Level>>,
  pub readonly is_book: Bool,
  pub readonly stars: List<Star>,
  pub readonly at: Size,
  // Each level keeps its own, so leaving one doesn't wipe out its help.
  rounds: List<Frozen<Round>>,
  max_bytes: Size,
}

pub fn Game.new(
  take choices: List<Level>,
  at: Size,
  max_bytes: Size,
  is_book: Bool = false,
) -> Game {
  require at < choices.size

  Game {
    stars: List.filled(choices.size, Star.not_won),
    rounds: choices.map(level => Frozen.of(Round.new(level.periods))),
    levels: Frozen.of(choices),
    is_book,
    at,
    max_bytes,
  }
}

// The game doesn't keep the answers, so it can't give one away.
pub fn book_levels(puzzles: [Puzzle]) -> List<Level> {
  List.filled_by(puzzles.size, place => {
    periods = puzzles[place].periods
    Level { title: "Book {periods.size}, puzzle {place + 1} of {puzzles.size}", periods }
  })
}

pub fn Game.round(self) -> read Round { @rounds[@at].value }

pub fn Game.apply(edit self, action: Action) {
  @rounds[@at].edit_value(played => played.apply(action, @max_bytes))
  current = @rounds[@at].value
  if current.win is none { return }

  earned: Star = if current.was_helped { :helped } else { :unaided }
  if Int(earned) > Int(@stars[@at]) { @stars[@at] = earned }
}

pub fn Game.note_stop(edit self) {
  claim @stars == old @stars and @at == old @at

  @rounds[@at].edit_value(current => current.note_stop())
}

// Moves along the levels, and around from the last to the first.
pub fn Game.move_by(edit self, step: Int) { @at = (@at + step).floor_mod(@levels.size) }

// Goes on from a round that's won. A book skips the puzzles that have a star.
pub fn Game.go_on(edit self) {
  claim @stars == old @stars

  if @round().win is none { return }
  if not @is_book { return @move_by(1) }

  if next_without_star(@stars, @at) is some(next) {
    @at = next
  } else {
    @rounds[@at].edit_value(current => current.note_finished_book())
  }
}

// Looks on from `at`, and then from the start.
fn next_without_star(stars: [Star], at: Size) -> Size? {
  require at < stars.size
  claim if result is some(next) { stars[next] is :not_won } else { not stars.has(:not_won) }

  stars[at + 1..].find(:not_won).map(ahead => at + 1 + ahead) else stars.find(:not_won)
}
