// What the game promises the player over several actions. Each function plays them out, and claims
// that it returns true. The program never calls them.
part of round

// While an act can still be saved, following the hints drops no plate and ends in a win, unless the
// solver can't decide the first one.
pub fn hints_win(take round: Round, max_bytes: Size) -> Bool {
  proved require round.performance.periods.size > 0 and not is_doomed(round.performance.plates())
  claim result

  proof if not fate.is_up(round.performance.plates()) {
    fate.fallen_is_doomed(round.performance.plates())
  }

  if round.win is not none { return true }
  round.apply(:hint, max_bytes)
  if round.remark is some(:undecided(_)) { return true }

  follows_to_a_win(round, max_bytes)
}

// After a hint, whatever the player does next, there's a hint at that position and at each earlier
// one, and the hints win from there.
pub fn hints_last(take round: Round, later: [Action], max_bytes: Size) -> Bool {
  claim result

  round.apply(:hint, max_bytes)
  if round.remark is not some(:hint(_)) { return true }

  hinted_after = copy round.performance.touches
  for action in later {
    invariant round.leads.cover(hinted_after)

    round.apply(action, max_bytes)
  }

  if round.win is not none or not hinted_after.starts_with(round.performance.touches) {
    return true
  }

  round.apply(:hint, max_bytes)
  round.remark is some(:hint(_)) and follows_to_a_win(round, max_bytes)
}

// Wherever a hint would say that a crash is certain, a review knows it, with or without that hint.
pub fn review_sees_the_crash(take round: Round, has_asked: Bool, max_bytes: Size) -> Bool {
  claim result

  var asker = copy round
  asker.apply(:hint, max_bytes)
  if asker.remark is not some(:no_way_on) { return true }

  if has_asked { round = asker }
  round.apply(:review, max_bytes)
  round.remark is some(:reviewed(review)) and review.knows_of_a_crash()
}

// While a win by a routine stands, or when a hint has just named a plate, a review says that the
// player hasn't gone wrong and that the act is endless.
pub fn review_sees_the_way(take round: Round, max_bytes: Size) -> Bool {
  claim result

  if round.win is not some(:routine(_)) and round.remark is not some(:hint(_)) { return true }

  round.apply(:review, max_bytes)
  round.remark is some(:reviewed(review)) and review.knows_a_way_on()
}

// Whether taking each hint drops no plate and ends in a win.
fn follows_to_a_win(take round: Round, max_bytes: Size) -> Bool {
  proved require round.remark is some(:hint(_)) and round.win is none
  proved require fate.is_up(round.performance.plates()) and round.performance.periods.size > 0
  claim result

  hints = hints_left(round)
  for followed in 0..hints {
    invariant round.win is none and followed < hints and hints_left(round) == hints - followed
    invariant not round.performance.has_crashed()

    round.apply(:hint, max_bytes)
    some(:hint(plate)) = round.remark else return false
    round.apply(:touch(plate), max_bytes)
    if round.performance.has_crashed() { return false }
    if round.win is not none { return true }
  }

  false
}
