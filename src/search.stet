// A depth-first search of the reachable states. Coming back to a state that's still on the path is
// a cycle. A state whose moves have all been tried is dead, and if the first one dies, no cycle
// exists.
//
// A move fails for a reason that would hold with more time left, too. So a state that dies leaves a
// bound, within which all of its moves fail, and no state that the bound covers is searched. Only
// dead states are skipped, so the cycle is the one that a search of every state would find.
part proofs/search, proofs/unroll

import ./act { Plate }
import ./proofs/bit_field
import ./dead_ends { DeadEnds }
import ./fate { Spin }
import ./layout { Bound, Group, GroupId, Layout, State, Timer }
import ./lookahead { Lookahead, Outlook }
import ./pile { Pile }
import ./recency { Rank, Recency }
import ./word_map { WordMap }

// Play the opening once, and then the routine forever.
pub data Plan { opening: List<Plate>, routine: List<Plate> }

pub fn Plan.first_touch(self) -> Plate {
  claim (@opening + @routine).first() == result

  @opening.first() else @routine[0]
}

pub spec fn Plan.suits(self, plates: [Spin]) -> Bool { fate.is_plan(plates, @opening, @routine) }

pub type Outcome = found(Plan) | exhausted | out_of_memory

pub data Search { outcome: Outcome, states: Size }

// How a search ended, with no plan. `endless` only saves another search for doom, and never becomes
// a verdict.
pub type Finding = endless | doomed | out_of_memory

// The path's state at `repeated` comes back `beats` later.
type Cycle { path: Steps, repeated: Size, beats: Size, spare_bytes: Int }

type Ending = cycle(Cycle) | exhausted | out_of_memory

type Step {
  state: State,
  order: Recency,
  untried: u32,  // a bit for the rank of each plate that's still to be tried
  bound: Bound,  // In any state that this covers, all the other moves fail.
}

// The group whose touch led to this step.
inline fn Step.touched(self) -> GroupId { @order.group_at(0) }

const step_bytes = 32

type Steps = Pile<Step, step_bytes>

// A touch in a plan takes a word, and up to two more while the plan is copied or put into words.
pub const plate_bytes = 24

pub spec fn Plan.bytes(self) -> Int { (@opening.size + @routine.size) * plate_bytes }

// What a state counts for against the memory limit, even once its bound is replaced or forgotten.
// Otherwise a search could go on for hours within the limit.
const state_bytes = 16

// A shelf is named by the order of all the plates but this many. With fewer, too many bounds are
// missed, and with more, the shelves take too long to look through.
const unordered_plates = 5

// A longer name would give most bounds a shelf each.
const max_shelf_plates = 7

// All of the memory that grows with a search.
type Trail {
  path: Steps,
  // Every cycle touches the slowest group, so it's enough to look for a repeat just after that.
  // These are the depths of those states on the path.
  milestones: WordMap,
  dead: DeadEnds,
  shelf_plates: Rank,
}

fn Trail.new(plates: Size) -> Trail {
  Trail {
    path: Pile.new(),
    milestones: WordMap.new(),
    dead: DeadEnds.new(),
    shelf_plates: (plates - unordered_plates).clamp(1, max_shelf_plates),
  }
}

inline fn Trail.shelf(self, order: Recency) -> u64 { order.latest(@shelf_plates) }

// The most that it takes while one more state is entered or dies.
inline fn Trail.peak_bytes(self) -> Int {
  @path.peak_bytes() + @milestones.peak_bytes() + @dead.peak_bytes()
}

// Returns false if one more state could pass the limit. Bounds can be learned again, so it forgets
// them before it gives up.
inline fn Trail.make_room(edit self, max_bytes: Size) -> Bool {
  claim identical(@path, old @path)
  claim every packing: Layout {
    if (old @dead).are_dead(packing) { @dead.are_dead(packing) }
  }

  if @peak_bytes() <= max_bytes { return true }

  @dead = DeadEnds.new()
  @peak_bytes() <= max_bytes
}

// The timers have to be as `Layout.new` and `Recency.new` ask. A plan's plates are positions among
// them.
pub fn run(timers: [Timer], max_bytes: Size) -> Search {
  proved require timers.size > 0 and fate.is_position(layout.spins(timers))
  claim if result.outcome is :exhausted { fate.is_doomed(layout.spins(timers)) }
  claim if result.outcome is :found(plan) { plan.suits(layout.spins(timers)) }
  claim if result.outcome is :found(plan) { plan.bytes() <= max_bytes }

  packing = Layout.new(timers)
  (ending, states) = explore(packing, max_bytes)
  outcome: Outcome = match ending {
    :cycle(cycle) => unroll(packing, cycle.path, cycle.repeated, cycle.beats, cycle.spare_bytes)
    :exhausted => :exhausted
    :out_of_memory => :out_of_memory
  }

  Search { outcome, states }
}

// The same search as `run`, for a caller that has no use for a plan. One can have millions of
// beats, and the allocator keeps their memory while the next search fills the limit.
pub fn probe(timers: [Timer], max_bytes: Size) -> (Finding, Size) {
  proved require timers.size > 0 and fate.is_position(layout.spins(timers))
  claim if result.0 is :doomed { fate.is_doomed(layout.spins(timers)) }

  (ending, states) = explore(Layout.new(timers), max_bytes)
  match ending {
    :cycle(_) => (:endless, states)
    :exhausted => (:doomed, states)
    :out_of_memory => (:out_of_memory, states)
  }
}

// Also returns how many states it entered.
simd fn explore(packing: Layout, max_bytes: Size) -> (Ending, Size) {
  proved require packing.fields.size > 0 and fate.is_position(packing.plates(packing.start))
  claim if result.0 is :exhausted { fate.is_doomed(packing.plates(packing.start)) }
  claim if result.0 is :cycle(cycle) {
    cycle.beats > 0
      and cycle.spare_bytes <= max_bytes
      and is_walk(packing, cycle.path, cycle.repeated + cycle.beats)
      and cycle.path.item(cycle.repeated).state
        == cycle.path.item(cycle.repeated + cycle.beats).state
  }

  ahead = Lookahead.new(packing)
  slowest = packing.groups.size - 1

  at_start = ahead.outlook(packing.start)
  if at_start is :overbooked(beats) {
    proof fate.overbooked_is_doomed(packing.plates(packing.start), beats)
    return (:exhausted, 1)
  }

  var trail = Trail.new(packing.fields.size), depth: Size = 0, states: Size = 1
  var step = enter(packing, ahead, packing.start, Recency.new(packing), at_start)

  loop {
    invariant is_sound(packing, step, none) and trail.dead.are_dead(packing)
    invariant is_path(packing, trail.path, depth, step.state, step.touched())

    while step.untried == 0 {
      invariant is_sound(packing, step, none) and trail.dead.are_dead(packing)
      invariant is_path(packing, trail.path, depth, step.state, step.touched())

      proof all_moves_fail(packing, step)
      if depth == 0 {
        proof path_is_empty(packing, trail.path, step.state, step.touched())
        return (:exhausted, states)
      }

      if not trail.make_room(max_bytes) { return (:out_of_memory, states) }

      trail.dead.add(packing, trail.shelf(step.order), step.bound)
      if step.touched() == slowest { trail.milestones.remove(step.state) }

      proof path_shrinks(packing, trail.path, depth, step.state, step.touched())
      depth -= 1
      failed = replace(edit step, trail.path.at(depth))
      step.rule_out(packing, failed.touched(), failed.bound)
    }

    // Any order would give the same verdict. Of those that were tried, the longest wait first gave
    // the shortest cycles.
    rank = step.untried.bit_width() - 1
    spec whole = step
    step.untried ^= u32(1) << rank
    touched = step.order.group_at(rank)
    proof move_is_taken(packing, whole, rank, step)
    state = packing.after_touch(step.state, touched)
    order = step.order.after_touch(rank)

    if trail.dead.find(packing, trail.shelf(order), state) is some(bound) {
      prove fate.is_dead(packing.plates(bound)) by {
        if bound == 0 { prove packing.plates(bound)[0].time_left == 0 }
      }

      step.rule_out(packing, touched, bound)
      continue
    }

    outlook = ahead.outlook(state)
    if outlook is :overbooked(beats) {
      bound = ahead.as_busy(state, beats)
      proof lookahead.same_demand(packing.plates(state), packing.plates(bound), beats)
      proof fate.overbooked_is_dead(packing.plates(bound), beats)
      step.rule_out(packing, touched, bound)
      continue
    }

    spec shorter = trail.path
    trail.path.put(depth, step)
    proof path_grows(packing, shorter, trail.path, depth, state, touched)
    proof order_keeps_groups(packing, step.order, rank)
    depth += 1
    step = enter(packing, ahead, state, order, outlook)

    if (states + 1) * state_bytes > max_bytes or not trail.make_room(max_bytes) {
      return (:out_of_memory, states)
    }

    if touched == slowest {
      // The table only proposes a depth, so no plan rests on its being right.
      if trail.milestones.get(state) is some(earlier)
          and earlier < depth
          and trail.path.at(earlier).state == state {
        spec unfinished = trail.path
        trail.path.put(depth, step)
        proof path_is_walk(packing, unfinished, trail.path, depth)
        trail.dead = DeadEnds.new()  // This leaves more room for the plan.
        spare_bytes = max_bytes - trail.peak_bytes()
        cycle = Cycle {
          path: take trail.path,
          repeated: earlier,
          beats: depth - earlier,
          spare_bytes,
        }

        return (:cycle(cycle), states)
      }

      trail.milestones.put(state, depth)
    }

    states += 1
  }
}

// Narrows the bound, now that the move is known to lead within a dead one.
inline fn Step.rule_out(edit self, packing: Layout, touched: GroupId, dead: Bound) {
  proved require is_sound(packing, self, touched) and fate.is_dead(packing.plates(dead))
  proved require fate.is_within(after_move(packing, @state, touched), packing.plates(dead))
  claim is_sound(packing, self, none) and @state == old @state and @order == old @order

  spec wider = self
  proof bound_is_up(packing, self, touched)
  @bound = packing.before_touch(@bound, touched, dead)
  proof move_fails(packing, wider, self, touched, dead)
}

// Begins a step with the moves that counting doesn't rule out. None of them lets a plate fall.
inline fn enter(
  packing: Layout,
  ahead: Lookahead,
  state: State,
  order: Recency,
  outlook: Outlook,
) -> Step {
  proved require ahead.packing == packing and fate.is_position(packing.plates(state))
  proved require lookahead.is_outlook(packing.plates(state), outlook)
    and outlook is not :overbooked(_)
  proved require has_all_groups(packing, order)
  claim is_sound(packing, result, none) and result.state == state and result.order == order

  due_within = outlook.due_within()
  bound = if outlook is :full(beats) { ahead.as_busy(state, beats) } else { packing.fresh }

  var due: u32 = 0, untried: u32 = 0
  for id, group in packing.groups {
    invariant id <= layout.plates_in(packing.groups, id)
    invariant every k in 0..32 {
      has_bit32(due, k) == (k < id and is_due(packing, state, k, due_within))
    }

    proof bit_field.write_bit(due, id, Int(is_due(packing, state, id, due_within)))
    due |= u32(Int(group.most_urgent.time_left(state) <= due_within)) << id
  }

  // A group's move goes to the one of its plates that has waited longest.
  for rank in reverse 0..packing.fields.size {
    // No group that's due is left without a move.
    invariant are_picked(packing, state, order, due_within, due, untried, rank)

    proof pick(packing, state, order, due_within, due, untried, rank)
    group = order.group_at(rank)
    untried |= ((due >> group) & 1) << rank
    due &= ~(u32(1) << group)
  }

  proof step_begins(packing, Step { state, order, untried, bound }, outlook, due)
  Step { state, order, untried, bound }
}

// Turns a path whose state at `repeated` comes back `beats` later into touches of single plates. A
// group's plates take turns, so the cycle is played until each group is back at the plate that it
// began with.
fn unroll(packing: Layout, path: Steps, repeated: Size, beats: Size, spare_bytes: Int) -> Outcome {
  proved require beats > 0 and is_walk(packing, path, repeated + beats)
  proved require path.item(repeated).state == path.item(repeated + beats).state
  claim result is not :exhausted
  claim if result is :found(plan) { plan.suits(packing.plates(packing.start)) }
  claim if result is :found(plan) { plan.bytes() <= spare_bytes }

  // The path may have come onto the cycle some way before the repeat was noticed.
  var start = repeated
  while start > 0 and path.at(start - 1).state == path.at(start - 1 + beats).state {
    invariant start <= repeated and path.item(start).state == path.item(start + beats).state

    start -= 1
  }

  laps = laps_to_return(packing.groups, path, start, beats)
  if (start + laps * beats) * plate_bytes > spare_bytes { return :out_of_memory }

  var turns = List.filled(packing.groups.size, 0), opening = List<Plate>(), routine = List<Plate>()
  opening.reserve(start)
  routine.reserve(laps * beats)

  spec at_start = packing.plates(packing.start)
  take_turns(packing, path, 0, start, edit turns, edit opening, proof_only(at_start))

  spec (at_cycle, earlier_turns) = (fate.after_touches(at_start, opening), turns)
  for lap in 0..laps {
    invariant routine.size == lap * beats
    invariant is_played(packing, at_cycle, routine, turns, path.item(start).state)
    invariant every id in 0..turns.size {
      turns[id] == earlier_turns[id] + lap * turns_in(path, start, beats, id)
    }

    take_turns(packing, path, start, beats, edit turns, edit routine, proof_only(at_cycle))
  }

  prove every id in 0..turns.size {
    turns[id] % packing.groups[id].size == earlier_turns[id] % packing.groups[id].size
  }

  proof cycle_is_plan(
    packing,
    at_start,
    opening,
    routine,
    earlier_turns,
    turns,
    path.item(start).state,
  )
  :found(Plan { opening, routine })
}

// The fewest laps of the cycle in which each group's plates all get the same number of turns.
fn laps_to_return(groups: [Group], path: Steps, start: Size, beats: Size) -> Int {
  proved require start + beats < path.size
  claim result >= 1
  claim every id in 0..groups.size {
    groups[id].size > 0 and result * turns_in(path, start, beats, id) % groups[id].size == 0
  }

  var turns = List.filled(groups.size, 0), laps = 1
  for beat in 0..beats {
    invariant every id in 0..groups.size { turns[id] == turns_in(path, start, beat, id) }

    turns[path.at(start + beat + 1).touched()] += 1
  }

  while any id, group in groups { laps * turns[id] % group.size != 0 } { laps += 1 }
  laps
}

// Adds a touch for each of the path's moves in these beats. `turns` counts each group's touches,
// and `before` is where the plates were before any of `touches`.
fn take_turns(
  packing: Layout,
  path: Steps,
  start: Size,
  beats: Size,
  edit turns: [Int],
  edit touches: List<Plate>,
  before: ProofOnly<List<Spin>>,
) {
  proved require is_walk(packing, path, start + beats)
  proved require is_played(packing, before, touches, turns, path.item(start).state)
  claim is_played(packing, before, touches, turns, path.item(start + beats).state)
  claim touches.size == old touches.size + beats
  claim every id in 0..turns.size {
    turns[id] == (old turns)[id] + turns_in(path, start, beats, id)
  }

  for beat in 0..beats {
    invariant is_played(packing, before, touches, turns, path.item(start + beat).state)

    step = path.at(start + beat + 1)
    group = packing.groups[step.touched()]
    proof turn_is_played(
      packing,
      before,
      touches,
      turns,
      path.item(start + beat).state,
      step.touched(),
      step.state,
    )
    touches.push(group.first + turns[step.touched()] % group.size)
    turns[step.touched()] += 1
  }
}
