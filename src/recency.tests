import ./helpers { fresh }
import ./layout { Timer }

fn Recency.list(self, plates: Size) -> List<Int> { List.filled_by(plates, rank => @group_at(rank)) }

test "plates start in the order of their waits, and the faster of two has waited longer" {
  timers =
    [(3, 2), (5, 1), (5, 5), (9, 8)].map(((period, time_left)) => Timer { period, time_left })
  expect Recency.new(Layout.new(timers)).list(4) == [1, 2, 0, 1]
}

test "a touch moves a plate to the front" (touches: List<Rank>) {
  var order = Recency.new(Layout.new(fresh(List.filled_by(max_plates, i => i + 1))))
  var model = order.list(max_plates)
  for rank in touches {
    next = order.after_touch(rank)
    expect (next.latest(1) == order.latest(1)) == (rank == 0)

    order = next
    touched = model.remove(rank)
    model.insert(0, touched)
    expect order.list(max_plates) == model
  }
}
