// What the search knows at each step, and why a step that runs out of moves is dead.
part of search

spec fn after_move(packing: Layout, state: State, id: Int) -> List<Spin> {
  if id < 0 or id >= packing.groups.size { return [] }
  fate.after_turn(packing.plates(state), packing.groups[id].first, packing.groups[id].size)
}

spec fn is_safe(packing: Layout, state: State, id: Int) -> Bool {
  0 <= id < packing.groups.size and fate.is_position(after_move(packing, state, id))
}

spec fn has_all_groups(packing: Layout, order: Recency) -> Bool {
  packing.fields.size <= recency.max_plates
    and every id in 0..packing.groups.size { order.has(id, packing.fields.size) }
}

spec fn is_untried(order: Recency, untried: u32, id: Int) -> Bool {
  any rank in 0..recency.max_plates { has_bit32(untried, rank) and order.group_at(rank) == id }
}

// Each move is still to be tried, or is being tried, or fails everywhere within the step's bound.
spec fn is_sound(packing: Layout, step: Step, trying: GroupId?) -> Bool {
  opaque

  fate.is_position(packing.plates(step.state))
    and fate.is_within(packing.plates(step.state), packing.plates(step.bound))
    and has_all_groups(packing, step.order)
    and (trying is none or (trying is some(id) and is_safe(packing, step.state, id)))
    and (every rank in 0..32 {
      if has_bit32(step.untried, rank) {
        rank < packing.fields.size and is_safe(packing, step.state, step.order.group_at(rank))
      }
    })
    and every id in 0..packing.groups.size {
      trying == id
        or is_untried(step.order, step.untried, id)
        or fate.touch_fails(packing.plates(step.bound), packing.groups[id].first)
    }
}

spec fn leads_to(packing: Layout, step: Step, touched: GroupId, state: State) -> Bool {
  is_sound(packing, step, touched)
    and packing.plates(state) == after_move(packing, step.state, touched)
}

// The path's first `depth` steps lead from the start to the state, which this touch reached.
spec fn is_path(packing: Layout, path: Steps, depth: Int, state: State, touched: GroupId) -> Bool {
  opaque

  if depth <= 0 { return state == packing.start }
  depth <= path.size
    and path.item(0).state == packing.start
    and leads_to(packing, path.item(depth - 1), touched, state)
    and every at in 1..depth {
      leads_to(packing, path.item(at - 1), path.item(at).touched(), path.item(at).state)
    }
}

proof fn path_is_empty(packing: Layout, path: Steps, state: State, touched: GroupId) {
  claim is_path(packing, path, 0, state, touched) == (state == packing.start)
}

proof fn path_shrinks(packing: Layout, path: Steps, depth: Int, state: State, touched: GroupId) {
  require depth > 0, is_path(packing, path, depth, state, touched)
  claim depth <= path.size
    and leads_to(packing, path.item(depth - 1), touched, state)
    and is_path(
      packing,
      path,
      depth - 1,
      path.item(depth - 1).state,
      path.item(depth - 1).touched(),
    )
}

proof fn path_grows(
  packing: Layout,
  path: Steps,
  longer: Steps,
  depth: Int,
  state: State,
  touched: GroupId,
) {
  require 0 <= depth < longer.size,
    depth <= path.size,
    every at in 0..depth { longer.item(at) == path.item(at) }
  require is_path(packing, path, depth, longer.item(depth).state, longer.item(depth).touched())
  require leads_to(packing, longer.item(depth), touched, state)
  claim is_path(packing, longer, depth + 1, state, touched)
}

proof fn order_keeps_groups(packing: Layout, order: Recency, rank: Rank) {
  require has_all_groups(packing, order), rank < packing.fields.size
  claim has_all_groups(packing, order.after_touch(rank))
}

proof fn all_moves_fail(packing: Layout, step: Step) {
  require is_sound(packing, step, none), step.untried == 0, packing.fields.size > 0
  claim fate.is_dead(packing.plates(step.bound)) and fate.is_doomed(packing.plates(step.state))
  claim fate.is_within(packing.plates(step.state), packing.plates(step.bound))

  bound = packing.plates(step.bound)
  prove every plate in 0..bound.size { fate.touch_fails(bound, plate) } by {
    layout.plate_has_group(packing.groups, packing.groups.size, plate)
    prove every id in 0..packing.groups.size {
      if packing.groups[id].first <= plate < packing.groups[id].first + packing.groups[id].size {
        fate.touch_fails(bound, plate)
      }
    } by {
      layout.group_is_queue(packing, step.bound, id)
      fate.equal_plate_fails(bound, packing.groups[id].first, packing.groups[id].size, plate)
    }
  }

  fate.every_touch_fails(bound)
}

proof fn move_is_taken(packing: Layout, step: Step, rank: Rank, rest: Step) {
  require is_sound(packing, step, none), step.untried != 0, rank == step.untried.bit_width() - 1
  require rest == Step { ..step, untried: step.untried ^ (u32(1) << rank) }
  claim is_sound(packing, rest, step.order.group_at(rank))
  claim rank < packing.fields.size and has_all_groups(packing, step.order)
  claim fate.is_position(packing.plates(step.state))
    and is_safe(packing, step.state, step.order.group_at(rank))

  unfold is_sound(packing, step, none)
  bit_field.highest_bit(step.untried)
}

proof fn bound_is_up(packing: Layout, step: Step, touched: GroupId) {
  require is_sound(packing, step, touched)
  claim fate.is_up(packing.plates(step.bound)) and touched < packing.groups.size
}

proof fn move_fails(packing: Layout, step: Step, narrower: Step, touched: GroupId, dead: Bound) {
  require is_sound(packing, step, touched),
    touched < packing.groups.size,
    fate.is_dead(packing.plates(dead))
  require fate.is_within(after_move(packing, step.state, touched), packing.plates(dead))
  require narrower == Step { ..step, bound: narrower.bound }
  require fate.is_before_turn(
    packing.plates(narrower.bound),
    packing.plates(step.bound),
    packing.plates(dead),
    packing.groups[touched].first,
    packing.groups[touched].size,
  )
  claim is_sound(packing, narrower, none)

  (was, now, group) =
    (packing.plates(step.bound), packing.plates(narrower.bound), packing.groups[touched])
  fate.turn_fails(
    packing.plates(step.state),
    was,
    packing.plates(dead),
    now,
    group.first,
    group.size,
  )
  prove every id in 0..packing.groups.size {
    if fate.touch_fails(was, packing.groups[id].first) {
      fate.touch_fails(now, packing.groups[id].first)
    }
  }
}

spec fn is_due(packing: Layout, state: State, id: Int, within: Int) -> Bool {
  0 <= id < packing.groups.size and packing.groups[id].most_urgent.value_in(state) <= within
}

// Each group that's due has a move, unless it's still in `due` and has no rank from `from` up.
spec fn are_picked(
  packing: Layout,
  state: State,
  order: Recency,
  within: Int,
  due: u32,
  untried: u32,
  from: Int,
) -> Bool {
  (every id in 0..32 {
    if has_bit32(due, id) { is_due(packing, state, id, within) }
  })
    and (every rank in 0..32 {
      if has_bit32(untried, rank) {
        rank < min(packing.fields.size, recency.max_plates)
          and is_due(packing, state, order.group_at(rank), within)
      }
    })
    and every id in 0..packing.groups.size {
      if is_due(packing, state, id, within) {
        is_untried(order, untried, id) or (id < 32 and has_bit32(due, id) and order.has(id, from))
      }
    }
}

proof fn pick(
  packing: Layout,
  state: State,
  order: Recency,
  within: Int,
  due: u32,
  untried: u32,
  rank: Rank,
) {
  require rank < packing.fields.size,
    are_picked(packing, state, order, within, due, untried, rank + 1)

  spec group = order.group_at(rank)
  claim are_picked(
    packing,
    state,
    order,
    within,
    due & ~(u32(1) << group),
    untried | (((due >> group) & 1) << rank),
    rank,
  )
}

proof fn step_begins(packing: Layout, step: Step, outlook: Outlook, due: u32) {
  require fate.is_position(packing.plates(step.state)), has_all_groups(packing, step.order)
  require lookahead.is_outlook(packing.plates(step.state), outlook), outlook is not :overbooked(_)
  require are_picked(packing, step.state, step.order, outlook.due_within(), due, step.untried, 0)
  require if outlook is :full(beats) {
    lookahead.is_as_busy(packing.plates(step.state), packing.plates(step.bound), beats)
  } else {
    step.bound == packing.fresh
  }

  claim is_sound(packing, step, none)

  (plates, bound) = (packing.plates(step.state), packing.plates(step.bound))
  prove fate.is_within(plates, bound)
  prove every id in 0..packing.groups.size {
    if is_due(packing, step.state, id, outlook.due_within()) {
      is_safe(packing, step.state, id)
    } else {
      fate.touch_fails(bound, packing.groups[id].first)
    }
  } by {
    group = packing.groups[id]
    layout.group_is_queue(packing, step.state, id)
    prove plates[group.first].time_left == group.most_urgent.value_in(step.state)
    if is_due(packing, step.state, id, outlook.due_within()) {
      fate.turn_keeps_position(plates, group.first, group.size)
    } else if outlook is :full(beats) {
      fate.wasted_beat_fails(bound, group.first, beats)
    }
  }
}
