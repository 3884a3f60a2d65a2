// How a list of touches, a routine and a plan relate to the plates' times.
part of fate

pub proof fn stays_within_periods(plates: [Spin], touches: [Plate]) {
  require is_within_periods(plates)
  decreases touches.size
  claim is_within_periods(after_touches(plates, touches))

  if touches.size > 0 { stays_within_periods(plates, touches[..touches.size - 1]) }
}

pub proof fn join_touches(plates: [Spin], first: [Plate], second: [Plate]) {
  decreases second.size

  spec between = after_touches(plates, first)
  claim after_touches(plates, first + second) == after_touches(between, second)
  claim stays_up(plates, first + second) == (stays_up(plates, first) and stays_up(between, second))

  if second.size == 0 {} else {
    (earlier, last) = (second[..second.size - 1], second[second.size - 1])
    join_touches(plates, first, earlier)
  }
}

pub proof fn split_touches(plates: [Spin], touches: [Plate], count: Int) {
  require stays_up(plates, touches), 0 <= count <= touches.size
  claim stays_up(plates, touches[..count])
    and stays_up(after_touches(plates, touches[..count]), touches[count..])

  join_touches(plates, touches[..count], touches[count..])
}

pub proof fn next_touch(plates: [Spin], touches: [Plate], count: Int) {
  require 0 <= count < touches.size

  spec next = after_touch(after_touches(plates, touches[..count]), touches[count])
  claim after_touches(plates, touches[..count + 1]) == next
  claim stays_up(plates, touches[..count + 1])
    == (stays_up(plates, touches[..count]) and touches[count] < plates.size and is_up(next))
  claim if stays_up(plates, touches) { stays_up(plates, touches[..count + 1]) }
}

// A plate that stays up until the beat of its touch had more time left than that.
proof fn waited_for_touch(plates: [Spin], touches: [Plate], plate: Int, beat: Int) {
  require stays_up(plates, touches), 0 <= plate < plates.size, 0 <= beat < touches.size
  require every earlier in 0..beat { touches[earlier] != plate }
  claim beat < plates[plate].time_left

  time_since_touch(plates, touches[..beat], plate, -1)
}

pub proof fn first_lap_is_in_time(plates: [Spin], routine: [Plate]) {
  require stays_up(plates, routine), keeps_all(plates, routine)
  claim is_in_time(plates, routine, 0)

  prove every i in 0..plates.size { act.is_touched(routine, i, 0, plates[i].time_left) } by {
    first = routine.find_where(touched => touched == i) else 0
    waited_for_touch(plates, routine, i, first)
    prove routine[first % routine.size] == i
  }
}

// The touches are what the routine makes when it's repeated from `start`.
pub spec fn is_replay(touches: [Plate], routine: [Plate], start: Int) -> Bool {
  routine.size > 0
    and start >= 0
    and every beat in 0..touches.size { touches[beat] == routine[(start + beat) % routine.size] }
}

pub spec fn are_in_range(touches: [Plate], count: Int) -> Bool {
  every beat in 0..touches.size { touches[beat] < count }
}

pub proof fn touches_are_in_range(plates: [Spin], touches: [Plate]) {
  require stays_up(plates, touches)
  decreases touches.size
  claim are_in_range(touches, plates.size)

  if touches.size > 0 { touches_are_in_range(plates, touches[..touches.size - 1]) }
}

pub proof fn replay_stays_up(plates: [Spin], routine: [Plate], touches: [Plate]) {
  require is_in_time(plates, routine, 0),
    keeps_all(plates, routine),
    are_in_range(routine, plates.size)
  require is_replay(touches, routine, 0), touches.size <= max_joined_size
  decreases touches.size
  claim stays_up(plates, touches)
    and is_in_time(after_touches(plates, touches), routine, touches.size)

  if touches.size > 0 {
    beat = touches.size - 1
    replay_stays_up(plates, routine, touches[..beat])
  }
}

proof fn cycle_is_in_time(plates: [Spin], routine: [Plate], plate: Int, start: Int) {
  require stays_up(plates, routine), after_touches(plates, routine) == plates
  require 0 <= plate < plates.size, 0 <= start < routine.size

  spec time_left = after_touches(plates, routine[..start])[plate].time_left

  decreases time_left

  claim act.is_touched(routine, plate, start, time_left)

  split_touches(plates, routine, start)
  if routine[start] == plate {} else {
    following = (start + 1) % routine.size

    cycle_is_in_time(plates, routine, plate, following)
    act.laps_are_alike(routine, plate, start + 1, time_left - 1)
  }
}

// Touches that drop nothing, and end where they began, are an endless routine.
pub proof fn cycle_keeps_all(plates: [Spin], routine: [Plate]) {
  require routine.size > 0,
    stays_up(plates, routine),
    after_touches(plates, routine) == plates,
    is_within_periods(plates)
  claim keeps_all(plates, routine)

  prove every i in 0..plates.size {
    every start: Int {
      if start >= 0 { act.is_touched(routine, i, start, plates[i].period) }
    }
  } by {
    cycle_is_in_time(plates, routine, i, start % routine.size)
    stays_within_periods(plates, routine[..start % routine.size])
    act.laps_are_alike(routine, i, start, plates[i].period)
  }
}

proof fn doom_outlasts(plates: [Spin], touches: [Plate]) {
  require is_doomed(plates), stays_up(plates, touches)
  decreases touches.size
  claim is_doomed(after_touches(plates, touches))

  if touches.size > 0 {
    earlier = touches[..touches.size - 1]
    doom_outlasts(plates, earlier)
  }
}

// No position on the way to a plan's routine, or in its first lap, is doomed.
pub proof fn plan_is_not_doomed(
  periods: [Period],
  plates: [Spin],
  opening: [Plate],
  routine: [Plate],
  beats: Int,
) {
  require has_periods(plates, periods), is_within_periods(plates), is_plan(plates, opening, routine)
  require 0 < routine.size <= max_joined_size, 0 <= beats <= opening.size + routine.size
  claim not is_doomed(after_touches(plates, (opening + routine)[..beats]))

  touches = opening + routine
  join_touches(plates, opening, routine)
  (lap, after_lap) = (after_touches(plates, opening), after_touches(plates, touches))
  first_lap_is_in_time(lap, routine)
  touches_are_in_range(lap, routine)
  replay_stays_up(lap, routine, routine)
  prove every i in 0..plates.size { act.is_touched(routine, i, 0, after_lap[i].time_left) } by {
    act.laps_are_alike(routine, i, routine.size, after_lap[i].time_left)
  }

  stays_within_periods(plates, touches)
  routine_is_not_doomed(periods, after_lap, routine)

  join_touches(plates, touches[..beats], touches[beats..])
  if is_doomed(after_touches(plates, touches[..beats])) {
    doom_outlasts(after_touches(plates, touches[..beats]), touches[beats..])
  }
}

pub proof fn winning_game_is_not_doomed(periods: [Period], touches: [Plate], beats: Int) {
  require is_winning_game(periods, touches), 0 <= beats <= touches.size <= max_joined_size
  claim not is_doomed(after_touches(at_start(periods), touches[..beats]))

  prove every start in 0..touches.size {
    if act.lasts_forever(periods, touches[start..]) {
      not is_doomed(after_touches(at_start(periods), touches[..beats]))
    }
  } by {
    plan_is_not_doomed(periods, at_start(periods), touches[..start], touches[start..], beats)
  }
}

pub proof fn routine_is_plan(periods: [Period], routine: [Plate]) {
  require act.lasts_forever(periods, routine),
    are_in_range(routine, periods.size),
    routine.size <= max_list_size
  claim is_plan(at_start(periods), [], routine)

  if routine.size > 0 { replay_stays_up(at_start(periods), routine, routine) }
}

// Plate i of `hard` is the one at `places[i]` in `easy`, which has no others and is no more
// demanding.
pub spec fn stands_in(hard: [Spin], easy: [Spin], places: [Plate]) -> Bool {
  hard.size == easy.size and is_whole_row(places, easy.size) and every i in 0..hard.size {
    hard[i].period <= easy[places[i]].period and hard[i].time_left <= easy[places[i]].time_left
  }
}

// Each of `count` plates comes just once.
pub spec fn is_whole_row(places: [Plate], count: Int) -> Bool {
  places.size == count
    and is_choice(places, count)
    and every plate in 0..count { is_among(places, plate) }
}

pub spec fn is_among(places: [Plate], plate: Int) -> Bool {
  any i in 0..places.size { places[i] == plate }
}

pub spec fn is_renamed(renamed: [Plate], touches: [Plate], places: [Plate]) -> Bool {
  renamed.size == touches.size and every beat in 0..touches.size {
    touches[beat] < places.size and renamed[beat] == places[touches[beat]]
  }
}

proof fn stand_in_is_up(hard: [Spin], easy: [Spin], places: [Plate]) {
  require stands_in(hard, easy, places), is_up(hard)
  claim is_up(easy)
}

proof fn touches_carry_over(
  hard: [Spin],
  easy: [Spin],
  places: [Plate],
  touches: [Plate],
  renamed: [Plate],
) {
  require stands_in(hard, easy, places),
    is_renamed(renamed, touches, places),
    stays_up(hard, touches)
  decreases touches.size
  claim stays_up(easy, renamed)
    and stands_in(after_touches(hard, touches), after_touches(easy, renamed), places)

  if touches.size > 0 {
    beat = touches.size - 1
    touches_carry_over(hard, easy, places, touches[..beat], renamed[..beat])
  }

  stand_in_is_up(after_touches(hard, touches), after_touches(easy, renamed), places)
}

// Reordering the plates, or giving them more time, never spoils a plan.
pub proof fn plan_carries_over(
  hard: [Spin],
  easy: [Spin],
  places: [Plate],
  opening: [Plate],
  routine: [Plate],
  new_opening: [Plate],
  new_routine: [Plate],
) {
  require stands_in(hard, easy, places), is_plan(hard, opening, routine)
  require is_renamed(new_opening, opening, places), is_renamed(new_routine, routine, places)
  claim is_plan(easy, new_opening, new_routine)

  touches_carry_over(hard, easy, places, opening + routine, new_opening + new_routine)
  prove every i in 0..places.size {
    act.never_drops(new_routine, places[i], easy[places[i]].period)
  }
}

pub proof fn plan_is_in_range(plates: [Spin], opening: [Plate], routine: [Plate]) {
  require is_plan(plates, opening, routine)
  claim are_in_range(opening, plates.size) and are_in_range(routine, plates.size)

  join_touches(plates, opening, routine)
  touches_are_in_range(plates, opening)
}

pub proof fn more_time_keeps_plan(
  hard: [Spin],
  easy: [Spin],
  row: [Plate],
  opening: [Plate],
  routine: [Plate],
) {
  require is_plan(hard, opening, routine), hard.size == easy.size == row.size
  require every i in 0..row.size {
    row[i] == i and hard[i].period <= easy[i].period and hard[i].time_left <= easy[i].time_left
  }

  claim is_plan(easy, opening, routine)

  plan_is_in_range(hard, opening, routine)
  plan_carries_over(hard, easy, row, opening, routine, opening, routine)
}

// The plan can move on into its routine, and repeat any endless stretch from there.
pub proof fn stretch_is_plan(
  plates: [Spin],
  opening: [Plate],
  routine: [Plate],
  start: Int,
  stretch: [Plate],
) {
  require is_plan(plates, opening, routine),
    is_replay(stretch, routine, start),
    keeps_all(plates, stretch)
  require start < routine.size <= max_list_size, stretch.size <= max_list_size
  claim is_plan(plates, opening + routine[..start], stretch)

  lap = after_touches(plates, opening)
  replay = routine[..start] + stretch
  join_touches(plates, opening, routine)
  first_lap_is_in_time(lap, routine)
  touches_are_in_range(lap, routine)
  replay_stays_up(lap, routine, replay)
  join_touches(plates, opening, replay)
}

pub proof fn lap_has_touch(routine: [Plate], beat: Int, start: Int, beats: Int) {
  require 0 <= beat < routine.size <= beats, 0 <= start < routine.size
  claim act.is_touched(routine, routine[beat], start, beats)

  next = if beat >= start { beat } else { beat + routine.size }
  prove routine[next % routine.size] == routine[beat]
}

// Touching each plate once a lap will do, if each can wait for its turn and then for a lap.
pub proof fn row_is_plan(plates: [Spin], row: [Plate]) {
  require is_whole_row(row, plates.size), row.size <= max_list_size
  require every beat in 0..row.size {
    plates[row[beat]].period >= row.size and plates[row[beat]].time_left > beat
  }

  claim is_plan(plates, [], row)

  prove every beat in 0..row.size {
    every start: Int {
      if start >= 0 {
        act.is_touched(row, row[beat], start, plates[row[beat]].period)
      }
    }
  } by {
    lap_has_touch(row, beat, start % row.size, plates[row[beat]].period)
    act.laps_are_alike(row, row[beat], start, plates[row[beat]].period)
  }

  if row.size > 0 { replay_stays_up(plates, row, row) }
}
