// The plain version of the search. It tries moves in the same order, but has no packing and no
// bounds, and remembers each state by itself.
import ./act { Period }
import ./layout { Timer }

// Each plate's period and time left, in order.
type Position = List<(Int, Int)>

// Returns the periods of the plates that are touched on the way to the first cycle, and in it.
pub fn first_cycle(timers: [Timer]) -> (List<Period>, List<Period>)? {
  start: Position = timers.map(timer => (Int(timer.period), Int(timer.time_left)))
  var path = [(start, moves(start))].map(step => step), touched = List<Period>()
  var depths = Map.of_pairs([(start, 0)])
  while path.size > 0 {
    plate = path[path.size - 1].1.pop() else {
      _ = (path.pop(), touched.pop())
      continue
    }

    next = after_touch(path[path.size - 1].0, plate)
    if is_overbooked(next) { continue }

    if depths.get(next) is some(depth) {
      if depth >= path.size or path[depth].0 != next { continue }
      touched.push(start[plate].0)
      return (copy touched[..depth], copy touched[depth..])
    }

    touched.push(start[plate].0)
    depths[next] = path.size
    path.push((next, moves(next)))
  }

  none
}

// The most urgent plate of each period, with the longest wait last.
fn moves(position: Position) -> List<Int> {
  List
    .filled_by(position.size, plate => Int(plate))
    .filter(plate => plate == 0 or position[plate - 1].0 != position[plate].0)
    .sorted_by(plate => (position[plate].0 - position[plate].1, -plate))
}

fn after_touch(position: Position, touched: Int) -> Position {
  var next = position.map(((period, time_left)) => (period, time_left - 1))
  next[touched].1 = next[touched].0
  next.sorted()
}

// Whether some of the next 20 beats are too few for the touches that they need.
fn is_overbooked(position: Position) -> Bool {
  var due = [0; 21], needed = 0
  for (period, time_left) in position {
    var beat = time_left
    while beat < due.size {
      due[beat] += 1
      beat += period
    }
  }

  for beats, touches in due {
    needed += touches
    if needed > beats { return true }
  }

  false
}
