part of performance

spec fn is_untouched(touches: [Plate], plate: Int, from: Int, to: Int) -> Bool {
  0 <= from <= to <= touches.size and every beat in from..to { touches[beat] != plate }
}

// The plate has waited since its last touch, and a replay from `start` leaves it until `next`.
proof fn comes_too_late(
  touches: [Plate],
  plate: Int,
  period: Period,
  start: Int,
  next: Int,
  waited: Int,
) {
  require is_untouched(touches, plate, start, next)
  require is_untouched(touches, plate, touches.size - waited, touches.size)
  claim if next == touches.size or waited + next - start >= period {
    not act.never_drops(touches[start..], plate, period)
  }

  routine = touches[start..]
  if next < touches.size and waited < routine.size and waited + next - start >= period {
    prove not act.is_touched(routine, plate, routine.size - waited, period)
  }
}

// Among the sorted times, the one at position k says whether k beats are crowded.
proof fn late_deadline_is_crowded(plates: [Spin], times: [Int], deadlines: [Int], beats: Int) {
  require times.size == plates.size, every i in 0..times.size { times[i] == plates[i].time_left }
  require is_permutation(deadlines, times), deadlines.is_sorted()
  claim fate.is_crowded(plates, beats)
    == (0 <= beats < deadlines.size and deadlines[beats] <= beats)

  if 0 <= beats < deadlines.size {
    due = if deadlines[beats] <= beats { beats + 1 } else { beats }
    if due > beats {
      prove deadlines[..due].count(time => time <= beats) == due
    } else {
      prove deadlines[due..].count(time => time <= beats) == 0
    }
  }
}

pub proof fn is_whole_game(performance: Performance, touches: [Plate]) {
  claim performance.is_won_by(touches)
    == fate.is_winning_game(performance.periods, performance.touches + touches)

  fate.join_touches(fate.at_start(performance.periods), performance.touches, touches)
  if fate.stays_up(performance.plates(), touches) {
    fate.split_touches(performance.plates(), touches, 0)
  }
}

pub proof fn plan_leads_to_a_win(performance: Performance, opening: [Plate], routine: [Plate]) {
  require fate.is_plan(performance.plates(), opening, routine),
    act.lasts_forever(performance.periods, routine)
  claim if performance.periods.size > 0 {
    routine.size > 0 and performance.is_won_by(opening + routine)
  } else {
    opening.size + routine.size == 0
  }

  prove (performance.touches + (opening + routine))[performance.touches.size + opening.size..]
    == routine
}

pub proof fn first_touch_is_taken(before: Performance, touches: [Plate], after: Performance) {
  require touches.size > 0, before.is_won_by(touches)
  require after.periods == before.periods, after.touches == before.touches + [touches[0]]
  claim fate.is_up(after.plates()) and after.is_won_by(touches[1..])

  fate.split_touches(before.plates(), touches, 1)
  prove after.touches + touches[1..] == before.touches + touches
}

pub proof fn win_is_not_doomed(performance: Performance, touches: [Plate]) {
  require performance.is_won_by(touches), touches.size <= fate.max_list_size
  claim not fate.is_doomed(performance.plates()) and not fate.is_doomed_act(performance.periods)

  is_whole_game(performance, touches)
  fate.winning_game_is_not_doomed(
    performance.periods,
    performance.touches + touches,
    performance.touches.size,
  )
}
