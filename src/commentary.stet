// What the game says to the player about the round.
import ./act { Plate, all_plates, plate_name }
import ./performance { Performance }
import ./review { Attempt, Review }
import ./round { Remark, Round, Win }
import ./undecided
import ./wording

// A longer routine wouldn't fit under the chart.
const longest_shown = 60

pub fn on(current: Round) -> Text {
  if current.remark is some(remark) { return on_remark(remark) }
  if current.win is some(win) { return on_win(win) }
  on_position(current.performance)
}

fn on_position(performance: Performance) -> Text {
  fallen = with_time_left(performance, 0)
  if not fallen.is_empty() {
    return "Crash! You dropped {wording.listed(fallen)}. Press s to ask whether the act could have lasted, u to undo or r to restart."
  }

  if performance.touches.is_empty() {
    return "Type a plate's letter to touch it. Each touch takes a beat, and each plate needs one within its period. Play one lap of a routine that could repeat forever or, if you think there's none, press x."
  }

  due = with_time_left(performance, 1)
  match due.size {
    0 => ""
    1 => "{wording.listed(due)} is about to fall!"
    else => "{wording.listed(due)} are about to fall, and you have only one hand."
  }
}

fn with_time_left(performance: Performance, beats: Int) -> List<Plate> {
  all_plates(performance.periods.size).filter(plate => performance.time_left(plate) == beats)
}

fn on_win(win: Win) -> Text {
  match win {
    :routine(touches) => "Bravo! You could go on forever by repeating {routine(touches)}"
    :called_doomed(cause) => "Well called! The act is doomed. {wording.cause(cause)}"
  }
}

fn on_remark(remark: Remark) -> Text {
  match remark {
    :hint(plate) => "Try {plate_name(plate)}."
    :no_way_on => "From here a crash is certain. Press s to see why."
    :wrong_call => "Not so: this act can last forever. Keep looking!"
    :undecided(limit) => undecided.sentence(limit)
    :reviewed(review) => on_review(review)
    :stopped => "Stopped."
    :finished_book => "You've finished the book!"
  }
}

fn on_review(review: Review) -> Text {
  match review {
    :endless(plan, source, attempt) => {
      repeated = routine(plan.routine, can_be_printed: source is :solver)
      "{on_attempt(attempt)}\nThe act can last forever, by repeating {repeated}"
    }
    :doomed(cause) => "The act was doomed from the start. {wording.cause(cause)}"
    :undecided_but_lost(limit, beat) => "{on_attempt(:lost_by(beat))}\n{undecided.sentence(limit)}"
    :undecided(limit) => undecided.sentence(limit)
  }
}

fn on_attempt(attempt: Attempt) -> Text {
  match attempt {
    :still_alive => "You haven't gone wrong so far."
    :slipped(slip) => "You lost it on beat {slip.beat} by touching {plate_name(slip.touched)}, where {plate_name(slip.better)} would have done."
    :lost_by(beat) => "A crash is certain, and has been since beat {beat} at the latest."
    :unknown => "The solver couldn't decide whether your own touches went wrong."
  }
}

fn routine(touches: [Plate], can_be_printed: Bool = true) -> Text {
  if touches.size <= longest_shown { return wording.routine(touches) }

  length = "{touches.size.with_commas()} beats, too many to show here."
  if can_be_printed { "{length} `plates solve` prints a whole routine." } else { length }
}
