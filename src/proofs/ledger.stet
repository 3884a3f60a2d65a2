part of ledger

// The first `plates` of the plates, at the start of their act.
spec fn unpacked(periods: Packed, plates: Int) -> List<fate.Spin> {
  periods[..plates.clamp(0, max_plates)].map(period => fate.Spin { period, time_left: period })
}

spec fn Entry.is_true(self, plates: Int) -> Bool {
  @is_doomed == fate.is_doomed(unpacked(@periods, plates))
}

proof fn entry_settles(entry: Entry, other: Packed, plates: Int) {
  require entry.is_true(plates), entry.settles(other)
  claim entry.is_doomed == fate.is_doomed(unpacked(other, plates))

  (known, asked) = (unpacked(entry.periods, plates), unpacked(other, plates))
  if entry.is_doomed {
    fate.harder_is_doomed(known, asked, range_list(0, known.size))
  } else if fate.is_doomed(asked) {
    fate.harder_is_doomed(asked, known, range_list(0, known.size))
  }
}

// The order of the plates makes no difference. The first `done` of them are already in place.
proof fn same_in_any_order(periods: [Period], reordered: [Period], done: Int) {
  require is_permutation(reordered, periods), 0 <= done <= periods.size
  require reordered.size == periods.size, periods[..done] == reordered[..done]
  decreases periods.size - done
  claim is_doomed_act(periods) == is_doomed_act(reordered)

  if done < periods.size {
    wanted = reordered[done]
    permutation_count_of(reordered, periods, wanted)
    place = done + (periods[done..].find(wanted) else 0)
    next = periods.swapped(done, place)
    same_after_swap(periods, done, place)
    same_in_any_order(next, reordered, done + 1)
  }
}

proof fn same_after_swap(periods: [Period], a: Int, b: Int) {
  require 0 <= a < periods.size, 0 <= b < periods.size
  claim is_doomed_act(periods) == is_doomed_act(periods.swapped(a, b))

  (own, swapped) = (fate.at_start(periods), fate.at_start(periods.swapped(a, b)))
  places = range_list(0, periods.size).map(i => if i == a { b } else if i == b { a } else { i })
  if fate.is_doomed(own) { fate.harder_is_doomed(own, swapped, places) }
  if fate.is_doomed(swapped) { fate.harder_is_doomed(swapped, own, places) }
}
