// Remembers where hints were given, and the plans that they came from. The solver can decide some
// positions and not others, so it can't always find its way back to a plan after an undo.
part proofs/leads

import ./act { Period, Plate }
import ./fate
import ./performance { Performance, is_whole_game }

// A winning game from its first touch. A hint was given after `hinted_after` of its touches.
type Lead { game: Frozen<List<Plate>>, hinted_after: Size } where hinted_after < game.size

// Whether the hint was given after these touches, or after more.
fn Lead.covers(self, touches: [Plate]) -> Bool {
  touches.size <= @hinted_after and @game.value.starts_with(touches)
}

pub type Leads { all: List<Lead> = [] }

pub fn Leads.new() -> Leads { Leads {} }

pub spec fn Leads.are_wins(self, periods: [Period]) -> Bool {
  every lead in @all { fate.is_winning_game(periods, lead.game.value) }
}

pub spec fn Leads.cover(self, touches: [Plate]) -> Bool {
  any lead in @all {
    touches.size <= lead.hinted_after and lead.game.value[..touches.size] == touches
  }
}

// Notes that a hint was given here, from this plan.
pub fn Leads.note(edit self, performance: Performance, plan: [Plate]) {
  proved require @are_wins(performance.periods) and plan.size > 0 and performance.is_won_by(plan)
  claim @are_wins(performance.periods) and @cover(performance.touches)
  claim every touches: List<Plate> {
    if (old self).cover(touches) { @cover(touches) }
  }

  played = performance.touches
  if @all.any(lead => lead.covers(played)) { return }

  proof is_whole_game(performance, plan)

  // A plan can be long, so the new one replaces those from earlier in the same game.
  @all.retain(lead => not played.starts_with(lead.game.value[..lead.hinted_after]))
  @all.push(Lead { game: Frozen.of(played + plan), hinted_after: played.size })
}

// Returns the rest of a winning game that begins with the touches so far, or else no touches.
pub fn Leads.recall(self, performance: Performance) -> List<Plate> {
  proved require @are_wins(performance.periods)
  claim result.is_empty() or performance.is_won_by(result)
  claim if @cover(performance.touches) { not result.is_empty() }

  played = performance.touches
  lead = @all.last_where(
    lead => played.size < lead.game.size and lead.game.value.starts_with(played)
  ) else return []
  rest = copy lead.game.value[played.size..]
  proof is_whole_game(performance, rest)
  rest
}
