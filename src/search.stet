// A depth-first search of the reachable states. Coming back to a state that's still on the path is
// a cycle. A state whose moves have all been tried is dead, and if the first one dies, no cycle
// exists.
import ./act { Plate }
import ./layout { Group, GroupId, Layout, State, Timer }
import ./lookahead { Lookahead, Moves }
import ./state_table { StateTable }

// Play the opening once, and then the routine forever.
pub data Plan { opening: List<Plate>, routine: List<Plate> }

pub fn Plan.first_touch(self) -> Plate { @opening.first() else @routine[0] }

pub type Outcome = found(Plan) | exhausted | out_of_memory

pub data Search { outcome: Outcome, states: Size }

// A state on the path, the group that was touched to leave it, and the moves that are left to try.
type Step { state: State, untried: Moves, touched: u8 = 0 }

const step_bytes = 16
const plate_bytes = 8

// All of the memory that grows with a search.
type Trail { seen: StateTable, path: List<Step> = [], path_room: Size = 16 }

fn Trail.bytes(self) -> Int { @seen.bytes() + @path_room * step_bytes }

// Makes room for one more state, or returns false if that would pass the limit. While a part
// doubles, its old memory and its new are both in use.
inline fn Trail.make_room(edit self, max_bytes: Size) -> Bool {
  if @seen.is_full() {
    if @bytes() + 2 * @seen.bytes() > max_bytes { return false }
    @seen.grow()
  }

  if @path.size == @path_room {
    if @bytes() + 2 * @path_room * step_bytes > max_bytes { return false }
    @path.reserve(@path_room)
    @path_room *= 2
  }

  true
}

inline fn Trail.enter(edit self, state: State, moves: Moves) {
  @seen.add(state)
  @path.push(Step { state, untried: moves })
}

// The timers have to be as `Layout.new` asks. A plan's plates are positions among them.
pub fn run(timers: [Timer], max_bytes: Size) -> Search {
  packing = Layout.new(timers)
  ahead = Lookahead.new(packing)
  var trail = Trail { seen: StateTable.new() }
  trail.enter(packing.start, ahead.moves(packing.start))

  while trail.path.size > 0 {
    edit step = trail.path[trail.path.size - 1]
    if step.untried == 0 {
      trail.seen.mark_dead(step.state)
      trail.path.truncate(trail.path.size - 1)
      continue
    }

    touched = longest_waiting(packing, step.state, step.untried)
    step.untried ^= u32(1) << touched
    step.touched = u8(touched)
    state = packing.after_touch(step.state, touched)

    // A state with no moves is quicker to judge again than to look up, so it's never stored.
    moves = ahead.moves(state)
    if moves == 0 { continue }

    match trail.seen.status(state) {
      :dead => continue
      :on_path => {
        return Search {
          outcome: unroll(packing.groups, trail.path, state, max_bytes - trail.bytes()),
          states: trail.seen.size,
        }
      }
      :unseen => {}
    }

    if not trail.make_room(max_bytes) {
      return Search { outcome: :out_of_memory, states: trail.seen.size }
    }

    trail.enter(state, moves)
    each_move(moves, next => trail.seen.prefetch(packing.after_touch(state, next)))
  }

  Search { outcome: :exhausted, states: trail.seen.size }
}

// Any order would give the same verdict. Of those that were tried, this one gave the shortest
// cycles.
inline fn longest_waiting(packing: Layout, state: State, moves: Moves) -> GroupId {
  var best = 0, longest = -1
  each_move(moves, group => {
    field = packing.groups[group].most_urgent
    waited = field.period - field.time_left(state)
    if waited > longest { (best, longest) = (group, waited) }
  })

  best
}

inline fn each_move(moves: Moves, visit: fn(GroupId)) {
  var remaining = moves
  while remaining != 0 {
    visit(remaining.trailing_zeros())
    remaining &= remaining - 1
  }
}

// Turns a path that has come back to `repeated` into touches of single plates. A group's plates
// take turns, so the cycle is played until each group is back at the plate that it began with.
fn unroll(groups: [Group], path: [Step], repeated: State, spare_bytes: Int) -> Outcome {
  cycle_start =
    path.find_where(step => step.state == repeated) else panic("it's marked as on the path")
  cycle = path[cycle_start..]

  var laps = 1
  for id, group in groups {
    own_laps = group.size / group.size.gcd(cycle.count(step => step.touched == id))
    laps = laps / laps.gcd(own_laps) * own_laps
  }

  if (cycle_start + laps * cycle.size) * plate_bytes > spare_bytes { return :out_of_memory }

  var turns = List.filled(groups.size, 0)
  opening = take_turns(groups, edit turns, path[..cycle_start], 1)
  :found(Plan { opening, routine: take_turns(groups, edit turns, cycle, laps) })
}

fn take_turns(groups: [Group], edit turns: [Int], steps: [Step], laps: Int) -> List<Plate> {
  var touches = List<Plate>()
  touches.reserve(laps * steps.size)
  for _ in 0..laps {
    for step in steps {
      group = groups[step.touched]
      touches.push(group.first + turns[step.touched] % group.size)
      turns[step.touched] += 1
    }
  }

  touches
}
