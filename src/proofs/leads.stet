part of leads

// There's a way to win from any position that's remembered.
pub proof fn covered_is_not_doomed(leads: Leads, performance: Performance) {
  require leads.are_wins(performance.periods), leads.cover(performance.touches)
  claim not fate.is_doomed(performance.plates())

  prove every lead in leads.kept {
    if performance.touches.size <= lead.hinted_after
        and lead.way.value[..performance.touches.size] == performance.touches {
      not fate.is_doomed(performance.plates())
    }
  } by {
    fate.winning_game_is_not_doomed(performance.periods, lead.way.value, performance.touches.size)
  }
}
