// Remembers the ways to a win that hints have come from. The solver can decide some positions and
// not others, so it can't always find its way back to one after an undo.
part proofs/leads

import ./act { Period, Plate }
import ./fate
import ./performance { Performance }

// The touches of a winning game, from the act's start.
pub type Way = Frozen<List<Plate>>

// Whether the way begins with these touches, and has more.
fn goes_on_from(way: Way, played: [Plate]) -> Bool {
  played.size < way.size and way.value.starts_with(played)
}

// A hint was given after `hinted_after` of the way's touches.
type Lead { way: Way, hinted_after: Size } where hinted_after < way.size

// Whether the hint was given after these touches, or after more.
fn Lead.covers(self, played: [Plate]) -> Bool {
  played.size <= @hinted_after and @way.value.starts_with(played)
}

pub type Leads {
  // The way that the hints keep to for as long as the player does. That's what makes them close a
  // routine, where a new plan on each beat might only stay alive.
  pub readonly followed: Way? = none,
  kept: List<Lead> = [],
}

pub fn Leads.new() -> Leads { Leads {} }

pub spec fn Leads.are_wins(self, periods: [Period]) -> Bool {
  (@followed is none or (@followed is some(way) and fate.is_winning_game(periods, way.value)))
    and every lead in @kept { fate.is_winning_game(periods, lead.way.value) }
}

pub spec fn Leads.cover(self, played: [Plate]) -> Bool {
  any lead in @kept {
    played.size <= lead.hinted_after and lead.way.value[..played.size] == played
  }
}

pub fn Leads.follow(edit self, take way: Way) { @followed = way }

pub fn Leads.stop_following(edit self) { @followed = none }

// The followed way's next touch, or none if there's no such way or the player has left it.
pub fn Leads.next_touch(self, played: [Plate]) -> Plate? {
  way = try @followed
  if goes_on_from(way, played) { way.value[played.size] } else { none }
}

// A way that goes on from these touches: the followed one if it does, or else the latest that's
// kept.
pub fn Leads.way_from(self, played: [Plate]) -> Way? {
  claim every periods: List<Period> {
    if @are_wins(periods) and result is some(way) { fate.is_winning_game(periods, way.value) }
  }

  claim if result is some(way) { goes_on_from(way, played) }
  claim if @cover(played) or @next_touch(played) is not none { result is not none }

  if @next_touch(played) is not none { return @followed }
  lead = try @kept.last_where(lead => goes_on_from(lead.way, played))
  lead.way
}

// Returns the next touch, and keeps its way so that this position always has a hint.
pub fn Leads.give_hint(edit self, played: [Plate]) -> Plate {
  proved require @next_touch(played) is not none
  claim @next_touch(played) == result and @followed == old @followed and @cover(played)
  claim every periods: List<Period> {
    if (old self).are_wins(periods) { @are_wins(periods) }
  }

  claim every touches: List<Plate> {
    if (old self).cover(touches) { @cover(touches) }
  }

  way = @followed else panic("it has a next touch")
  if not @kept.any(lead => lead.covers(played)) {
    // A way can be long, so the new one replaces those from earlier in the same game.
    @kept.retain(lead => not played.starts_with(lead.way.value[..lead.hinted_after]))
    @kept.push(Lead { way, hinted_after: played.size })
  }

  way.value[played.size]
}
