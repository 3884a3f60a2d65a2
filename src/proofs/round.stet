part of round

// While an act can still be saved, following the hints drops no plate and ends in a win, unless the
// solver can't decide the first one. Nothing calls this. It's here for its claim.
pub fn hints_win(take round: Round, max_bytes: Size) -> Bool {
  proved require round.performance.periods.size > 0 and not is_doomed(round.performance.plates())
  claim result

  proof if not fate.is_up(round.performance.plates()) {
    fate.fallen_is_doomed(round.performance.plates())
  }

  if round.win is not none { return true }
  round.apply(:hint, max_bytes)
  if round.remark is some(:undecided(_)) { return true }

  follows_to_a_win(round, max_bytes)
}

// After a hint, whatever the player does next, there's a hint at that position and at each earlier
// one, and the hints win from there. Nothing calls this either.
pub fn hints_last(take round: Round, later: [Action], max_bytes: Size) -> Bool {
  claim result

  round.apply(:hint, max_bytes)
  if round.remark is not some(:hint(_)) { return true }

  hinted_after = copy round.performance.touches
  for action in later {
    invariant round.leads.cover(hinted_after)

    round.apply(action, max_bytes)
  }

  if round.win is not none or not hinted_after.starts_with(round.performance.touches) {
    return true
  }

  round.apply(:hint, max_bytes)
  round.remark is some(:hint(_)) and follows_to_a_win(round, max_bytes)
}

// Wherever a hint would say that a crash is certain, a review knows it, with or without that hint.
pub fn review_sees_the_crash(take round: Round, has_asked: Bool, max_bytes: Size) -> Bool {
  claim result

  var asker = copy round
  asker.apply(:hint, max_bytes)
  if asker.remark is not some(:no_way_on) { return true }

  if has_asked { round = asker }
  round.apply(:review, max_bytes)
  round.remark is some(:reviewed(review)) and review.knows_of_a_crash()
}

// While a win by a routine stands, or when a hint has just named a plate, a review says that the
// player hasn't gone wrong and that the act is endless.
pub fn review_sees_the_way(take round: Round, max_bytes: Size) -> Bool {
  claim result

  if round.win is not some(:routine(_)) and round.remark is not some(:hint(_)) { return true }

  round.apply(:review, max_bytes)
  round.remark is some(:reviewed(review)) and review.knows_a_way_on()
}

// Whether taking each hint drops no plate and ends in a win.
fn follows_to_a_win(take round: Round, max_bytes: Size) -> Bool {
  proved require round.remark is some(:hint(_)) and round.win is none
  proved require fate.is_up(round.performance.plates()) and round.performance.periods.size > 0
  claim result

  hints = hints_left(round)
  for followed in 0..hints {
    invariant round.win is none and followed < hints and hints_left(round) == hints - followed
    invariant not round.performance.has_crashed()

    round.apply(:hint, max_bytes)
    some(:hint(plate)) = round.remark else return false
    round.apply(:touch(plate), max_bytes)
    if round.performance.has_crashed() { return false }
    if round.win is not none { return true }
  }

  false
}

// How many touches the way that the hints are following still has.
fn hints_left(round: Round) -> Int {
  if round.next_hint() is none { return 0 }
  (round.leads.followed?.size else 0) - round.performance.touches.size
}

// A hint keeps to the plan that it has, and is only withheld for a reason.
spec fn is_hint_given(before: Round, after: Round) -> Bool {
  after.performance == before.performance
    and after.win == before.win
    and (before.next_hint() is none or after.leads.followed == before.leads.followed)
    and (before.win is not none
      or not fate.is_up(before.performance.plates())
      or after.performance.periods.size == 0
      or after.remark is some(:hint(_))
      or (before.next_hint() is none and after.remark is some(:no_way_on | :undecided(_))))
    and (before.win is not none
      or not before.leads.cover(before.performance.touches)
      or after.remark is some(:hint(_)))
}

// A position that gets a hint is remembered, and none is forgotten.
spec fn are_hints_kept(before: Round, after: Round) -> Bool {
  (after.remark is not some(:hint(_)) or after.leads.cover(after.performance.touches))
    and every touches: List<Plate> {
      if before.leads.cover(touches) { after.leads.cover(touches) }
    }
}

// The hinted touch drops nothing, and either wins or leaves the rest of the plan.
spec fn is_hint_followed(before: Round, plate: Plate, after: Round) -> Bool {
  if before.win is not none or before.next_hint() != plate { return true }
  fate.is_up(after.performance.plates())
    and (after.win is some(:routine(_))
      or (after.win is none and hints_left(after) == hints_left(before) - 1 > 0))
}

// A review knows of any win or hint, and of any crash that a hint would see.
spec fn is_review_given(before: Round, max_bytes: Size, after: Round) -> Bool {
  some(:reviewed(review)) = after.remark else return false
  (not solver.sees_doom(before.performance, max_bytes) or review.knows_of_a_crash())
    and ((before.win is not some(:routine(_)) and before.next_hint() is none)
      or review.knows_a_way_on())
}

// The latest answer told a player who hasn't won something about the act or their position.
spec fn is_helped_now(round: Round) -> Bool {
  round.win is none and match round.remark {
    some(:hint(_) | :no_way_on | :wrong_call) => true
    some(:reviewed(review)) => review is not :undecided(_)
    some(:undecided(_) | :stopped | :finished_book) | none => false
  }
}
