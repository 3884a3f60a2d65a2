// The game's rules for one act. The player wins by playing a lap of an endless routine, or by
// rightly calling the act doomed.
part promises, proofs/round

import ./act { Period, Plate }
import ./fate { is_doomed }
import ./leads { Leads }
import ./performance { Performance, first_touch_is_taken, is_whole_game, plan_leads_to_a_win }
import ./review { Review }
import ./solver { Cause }
import ./undecided { Limit }

pub type Action = touch(Plate) | undo | restart | hint | call_doomed | review

pub type Win = routine(List<Plate>) | called_doomed(Cause)

// The answer to the latest action.
pub type Remark =
  | hint(Plate)
  | no_way_on
  | wrong_call
  | undecided(Limit)
  | reviewed(Review)
  | stopped
  | finished_book

// Whether it tells the player anything about the act or their position.
fn Remark.is_help(self) -> Bool {
  match self {
    :undecided(_) | :reviewed(:undecided(_)) | :stopped | :finished_book => false
    :hint(_) | :no_way_on | :wrong_call | :reviewed(_) => true
  }
}

pub type Round {
  pub readonly performance: Performance,
  pub readonly win: Win? = none,
  pub readonly remark: Remark? = none,
  pub readonly was_helped: Bool = false,
  leads: Leads = Leads.new(),
}
  claim if @win is some(:routine(touches)) { act.lasts_forever(@performance.periods, touches) }
  claim if @win is some(:routine(_)) { @performance.is_won_by([]) }
  claim if @win is some(:called_doomed(cause)) {
    solver.is_right(:doomed(cause), fate.at_start(@performance.periods))
  }
  // What the player is told is true.
  claim if @remark is some(:no_way_on) { is_doomed(@performance.plates()) }
  claim if @remark is some(:wrong_call) { not is_doomed(fate.at_start(@performance.periods)) }
  claim if @remark is some(:reviewed(review)) { review.is_right(@performance) }
  claim if @remark is some(:hint(plate)) { @next_hint() == plate }
  claim @leads.are_wins(@performance.periods)

pub fn Round.new(take periods: List<Period>) -> Round {
  Round { performance: Performance.new(periods) }
}

pub fn Round.apply(edit self, action: Action, max_bytes: Size) {
  claim @performance.periods == old @performance.periods
  claim if action is :hint { is_hint_given(old self, self) }
  claim if action is :touch(plate) { is_hint_followed(old self, plate, self) }
  claim are_hints_kept(old self, self)
  claim @was_helped == (old @was_helped or is_helped_now(self))
  claim if @remark is some(:no_way_on) { solver.sees_doom(@performance, max_bytes) }
  claim if action is :review { is_review_given(old self, max_bytes, self) }

  @remark = none
  match action {
    :touch(plate) => @touch(plate)
    :undo => if @performance.touches.size > 0 { @go_back_to(@performance.touches.size - 1) }
    :restart => @go_back_to(0)
    :hint => @hint(max_bytes)
    :call_doomed => @call_doomed(max_bytes)
    :review => @review(max_bytes)
  }

  if @win is none and @remark is some(remark) and remark.is_help() { @was_helped = true }
}

// Notes that the player stopped the solver before it answered.
pub fn Round.note_stop(edit self) {
  claim @performance == old @performance and @win == old @win and @was_helped == old @was_helped

  @remark = :stopped
}

// Notes that the player asked for the book's next puzzle, and has won them all.
pub fn Round.note_finished_book(edit self) { @remark = :finished_book }

// The hint that the player would get with no need to ask the solver.
fn Round.next_hint(self) -> Plate? { @leads.next_touch(@performance.touches) }

fn Round.touch(edit self, plate: Plate) {
  proved require @remark is none
  claim @performance.periods == old @performance.periods and is_hint_followed(old self, plate, self)
  claim @leads == old @leads

  proof if @next_hint() == plate and @leads.followed is some(way) {
    is_whole_game(@performance, way.value[@performance.touches.size..])
    fate.split_touches(@performance.plates(), way.value[@performance.touches.size..], 0)
  }

  if @win is not none or @performance.has_crashed() { return }

  spec before = @performance
  @performance.touch(plate)
  proof if (old self).next_hint() == plate and @leads.followed is some(way) {
    first_touch_is_taken(before, way.value[before.touches.size..], @performance)
  }

  if @performance.closing_routine() is some(touches) { @win = :routine(touches) }
}

fn Round.go_back_to(edit self, beats: Size) {
  proved require @remark is none
  claim @performance.periods == old @performance.periods and are_hints_kept(old self, self)

  @win = none
  @performance = @performance.after(beats)
  @leads.stop_following()
}

fn Round.hint(edit self, max_bytes: Size) {
  proved require @remark is none
  claim is_hint_given(old self, self) and are_hints_kept(old self, self)

  proof if @leads.cover(@performance.touches) {
    leads.covered_is_not_doomed(@leads, @performance)
    if not fate.is_up(@performance.plates()) { fate.fallen_is_doomed(@performance.plates()) }
  }

  // An act with no plates is endless, but has no touch to suggest.
  if @win is not none or @performance.has_crashed() or @performance.periods.is_empty() { return }

  played = @performance.touches
  if @next_hint() is none {
    match solver.solve(@performance, max_bytes).verdict {
      :endless(plan) => {
        proof plan_leads_to_a_win(@performance, plan.opening, plan.routine)
        proof is_whole_game(@performance, plan.opening + plan.routine)
        @leads.follow(Frozen.of(played + plan.opening + plan.routine))
      }
      :doomed(_) => @remark = :no_way_on
      :undecided(_) if @leads.way_from(played) is some(way) => @leads.follow(way)
      :undecided(limit) => @remark = :undecided(limit)
    }
  }

  if @remark is none { @remark = :hint(@leads.give_hint(played)) }
}

// The call is about the act, and not about the position that the player has got it into.
fn Round.call_doomed(edit self, max_bytes: Size) {
  proved require @remark is none
  claim @performance == old @performance and @leads == old @leads

  if @win is not none { return }

  match solver.solve(@performance.after(0), max_bytes).verdict {
    :doomed(cause) => @win = :called_doomed(cause)
    :endless(plan) => {
      proof fate.doomed_has_no_routine(@performance.periods, plan.routine)
      @remark = :wrong_call
    }
    :undecided(limit) => @remark = :undecided(limit)
  }
}

fn Round.review(edit self, max_bytes: Size) {
  claim is_review_given(old self, max_bytes, self)
  claim @performance == old @performance and @leads == old @leads

  @remark = :reviewed(review.of(@performance, max_bytes, @known_way_on()))
}

// Returns the touches that are still needed for a win, or none if no win or hint has shown a way.
fn Round.known_way_on(self) -> List<Plate>? {
  claim if result is some(touches) { @performance.is_won_by(touches) }
  claim if @win is some(:routine(_)) or @next_hint() is not none { result is not none }

  if @win is some(:routine(_)) { return [] }

  way = try @leads.way_from(@performance.touches)
  rest = copy way.value[@performance.touches.size..]
  proof is_whole_game(@performance, rest)
  rest
}
