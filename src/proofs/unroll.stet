// Why a cycle of packed states gives a plan for the real plates, which don't change places.
part of search

// The path's steps, up to the one at `last`, are positions that follow from the start by its moves.
spec fn is_walk(packing: Layout, path: Steps, last: Int) -> Bool {
  0 <= last < path.size
    and path.item(0).state == packing.start
    and fate.is_position(packing.plates(packing.start))
    and every at in 1..last + 1 {
      is_move(packing, path.item(at - 1).state, path.item(at).touched(), path.item(at).state)
    }
}

spec fn is_move(packing: Layout, state: State, touched: Int, next: State) -> Bool {
  opaque

  is_safe(packing, state, touched) and packing.plates(next) == after_move(packing, state, touched)
}

proof fn path_is_walk(packing: Layout, path: Steps, longer: Steps, depth: Int) {
  require 0 < depth < longer.size,
    depth <= path.size,
    every at in 0..depth { longer.item(at) == path.item(at) }
  require is_path(packing, path, depth, longer.item(depth).state, longer.item(depth).touched())
  require fate.is_position(packing.plates(packing.start))
  claim is_walk(packing, longer, depth)
}

// How many of the moves in these beats touch the group.
spec fn turns_in(path: Steps, start: Int, beats: Int, id: Int) -> Int {
  decreases beats
  claim result >= 0

  if beats <= 0 or start < 0 or start + beats >= path.size { return 0 }
  turns_in(path, start, beats - 1, id) + Int(path.item(start + beats).touched() == id)
}

// Where a real plate stands in its group's queue, if the one at offset `front` is at the front.
spec fn place_in_queue(group: Group, front: Int, plate: Int) -> Int {
  if plate - front >= group.first { plate - front } else { plate - front + group.size }
}

spec fn is_queued(group: Group, front: Int, plates: [Spin], queued: [Spin]) -> Bool {
  0 <= front < group.size and every i in group.first..group.first + group.size {
    fate.plate_at(plates, i) == fate.plate_at(queued, place_in_queue(group, front, i))
  }
}

// The state holds the real plates, with each group's queue moved on by the turns that it has had.
spec fn is_packed(packing: Layout, plates: [Spin], turns: [Int], state: State) -> Bool {
  plates.size == packing.fields.size
    and turns.size == packing.groups.size
    and every id in 0..turns.size {
      turns[id] >= 0
        and is_queued(
          packing.groups[id],
          turns[id] % packing.groups[id].size,
          plates,
          packing.plates(state),
        )
    }
}

spec fn is_played(
  packing: Layout,
  before: [Spin],
  touches: [Plate],
  turns: [Int],
  state: State,
) -> Bool {
  fate.stays_up(before, touches)
    and is_packed(packing, fate.after_touches(before, touches), turns, state)
}

proof fn queue_moves_on(group: Group, front: Int, plates: [Spin], queued: [Spin]) {
  require is_queued(group, front, plates, queued),
    plates.size == queued.size,
    fate.is_queue(queued, group.first, group.size)
  claim is_queued(
    group,
    if front + 1 == group.size { 0 } else { front + 1 },
    fate.after_touch(plates, group.first + front),
    fate.after_turn(queued, group.first, group.size),
  )
}

proof fn other_queue_waits(
  group: Group,
  front: Int,
  plates: [Spin],
  queued: [Spin],
  moved: Group,
  touched: Int,
) {
  require is_queued(group, front, plates, queued),
    plates.size == queued.size,
    group.first + group.size <= plates.size
  require moved.first <= touched < moved.first + moved.size
  require group.first + group.size <= moved.first or moved.first + moved.size <= group.first
  claim is_queued(
    group,
    front,
    fate.after_touch(plates, touched),
    fate.after_turn(queued, moved.first, moved.size),
  )
}

proof fn packed_is_up(packing: Layout, plates: [Spin], turns: [Int], state: State) {
  require is_packed(packing, plates, turns, state), fate.is_up(packing.plates(state))
  claim fate.is_up(plates)

  prove every i in 0..plates.size { plates[i].time_left >= 1 } by {
    layout.plate_has_group(packing.groups, packing.groups.size, i)
    prove every id in 0..packing.groups.size {
      if packing.groups[id].first <= i < packing.groups[id].first + packing.groups[id].size {
        plates[i].time_left >= 1
      }
    } by {
      group = packing.groups[id]
      prove plates[i]
        == fate.plate_at(packing.plates(state), place_in_queue(group, turns[id] % group.size, i))
    }
  }
}

proof fn turn_is_played(
  packing: Layout,
  before: [Spin],
  touches: [Plate],
  turns: [Int],
  state: State,
  touched: Int,
  next: State,
) {
  require is_played(packing, before, touches, turns, state),
    is_move(packing, state, touched, next),
    0 <= touched < turns.size

  spec group = packing.groups[touched]
  spec plate = group.first + turns[touched] % group.size
  claim 0 <= plate < packing.fields.size <= fate.max_list_size
    and is_played(
      packing,
      before,
      touches + [plate],
      turns.with_item_at(touched, turns[touched] + 1),
      next,
    )

  layout.group_is_queue(packing, state, touched)
  (plates, queued, more) = (
    fate.after_touches(before, touches),
    packing.plates(state),
    turns.with_item_at(touched, turns[touched] + 1),
  )
  prove every id in 0..turns.size {
    is_queued(
      packing.groups[id],
      more[id] % packing.groups[id].size,
      fate.after_touch(plates, plate),
      packing.plates(next),
    )
  } by {
    own = packing.groups[id]
    layout.group_is_queue(packing, state, id)
    if id == touched {
      queue_moves_on(own, turns[id] % own.size, plates, queued)
    } else {
      layout.groups_rise(packing, min(id, touched) + 1, max(id, touched))
      other_queue_waits(own, turns[id] % own.size, plates, queued, group, plate)
    }
  }

  packed_is_up(packing, fate.after_touch(plates, plate), more, next)
}

proof fn cycle_is_plan(
  packing: Layout,
  plates: [Spin],
  opening: [Plate],
  routine: [Plate],
  turns: [Int],
  later: [Int],
  state: State,
) {
  require is_played(packing, plates, opening, turns, state),
    fate.is_within_periods(plates),
    routine.size > 0
  require is_played(packing, fate.after_touches(plates, opening), routine, later, state)
  require every id in 0..turns.size {
    later[id] % packing.groups[id].size == turns[id] % packing.groups[id].size
  }

  claim fate.is_plan(plates, opening, routine)

  lap = fate.after_touches(plates, opening)
  again = fate.after_touches(lap, routine)
  prove every i in 0..lap.size { again[i] == lap[i] } by {
    layout.plate_has_group(packing.groups, packing.groups.size, i)
    prove every id in 0..packing.groups.size {
      if packing.groups[id].first <= i < packing.groups[id].first + packing.groups[id].size {
        again[i] == lap[i]
      }
    } by {
      group = packing.groups[id]
      place = fate.plate_at(packing.plates(state), place_in_queue(group, turns[id] % group.size, i))
      prove fate.plate_at(lap, i) == place and fate.plate_at(again, i) == place
    }
  }

  fate.stays_within_periods(plates, opening)
  fate.cycle_keeps_all(lap, routine)
  fate.join_touches(plates, opening, routine)
}
