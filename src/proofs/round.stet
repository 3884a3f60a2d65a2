// What each action does to a round, in the words that its claims and the promises use.
part of round

// How many touches the way that the hints are following still has.
fn hints_left(round: Round) -> Int {
  if round.next_hint() is none { return 0 }
  (round.leads.followed?.size else 0) - round.performance.touches.size
}

// A hint keeps to the plan that it has, and is only withheld for a reason.
spec fn is_hint_given(before: Round, after: Round) -> Bool {
  after.performance == before.performance
    and after.win == before.win
    and (before.next_hint() is none or after.leads.followed == before.leads.followed)
    and (before.win is not none
      or not fate.is_up(before.performance.plates())
      or after.performance.periods.size == 0
      or after.remark is some(:hint(_))
      or (before.next_hint() is none and after.remark is some(:no_way_on | :undecided(_))))
    and (before.win is not none
      or not before.leads.cover(before.performance.touches)
      or after.remark is some(:hint(_)))
}

// A position that gets a hint is remembered, and none is forgotten.
spec fn are_hints_kept(before: Round, after: Round) -> Bool {
  (after.remark is not some(:hint(_)) or after.leads.cover(after.performance.touches))
    and every touches: List<Plate> {
      if before.leads.cover(touches) { after.leads.cover(touches) }
    }
}

// The hinted touch drops nothing, and either wins or leaves the rest of the plan.
spec fn is_hint_followed(before: Round, plate: Plate, after: Round) -> Bool {
  if before.win is not none or before.next_hint() != plate { return true }
  fate.is_up(after.performance.plates())
    and (after.win is some(:routine(_))
      or (after.win is none and hints_left(after) == hints_left(before) - 1 > 0))
}

// A review knows of any win or hint, and of any crash that a hint would see.
spec fn is_review_given(before: Round, max_bytes: Size, after: Round) -> Bool {
  some(:reviewed(review)) = after.remark else return false
  (not solver.sees_doom(before.performance, max_bytes) or review.knows_of_a_crash())
    and ((before.win is not some(:routine(_)) and before.next_hint() is none)
      or review.knows_a_way_on())
}

// The latest answer told a player who hasn't won something about the act or their position.
spec fn is_helped_now(round: Round) -> Bool {
  round.win is none and match round.remark {
    some(:hint(_) | :no_way_on | :wrong_call) => true
    some(:reviewed(review)) => review is not :undecided(_)
    some(:undecided(_) | :stopped | :finished_book) | none => false
  }
}
