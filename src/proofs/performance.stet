part of performance

spec fn is_untouched(touches: [Plate], plate: Int, from: Int, to: Int) -> Bool {
  0 <= from <= to <= touches.size and every beat in from..to { touches[beat] != plate }
}

// The plate has waited since its last touch, and a replay from `start` leaves it until `next`.
proof fn comes_too_late(
  touches: [Plate],
  plate: Int,
  period: Period,
  start: Int,
  next: Int,
  waited: Int,
) {
  require is_untouched(touches, plate, start, next)
  require is_untouched(touches, plate, touches.size - waited, touches.size)
  claim if next == touches.size or waited + next - start >= period {
    not act.never_drops(touches[start..], plate, period)
  }

  routine = touches[start..]
  if next < touches.size and waited < routine.size and waited + next - start >= period {
    prove not act.is_touched(routine, plate, routine.size - waited, period)
  }
}
