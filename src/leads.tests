fn Leads.hint_from(edit self, played: [Plate], rest: [Plate]) {
  @follow(Frozen.of(played + rest))
  expect @give_hint(played) == rest[0]
  @stop_following()
}

test "a way is only kept while it's the way back to some hint" {
  var leads = Leads.new()
  leads.hint_from([], [0, 1])
  leads.hint_from([0, 0], [1, 0])
  leads.hint_from([0], [1])
  expect leads.kept.size == 1 and leads.way_from([0]) == Frozen.of([0, 0, 1, 0])
  expect leads.way_from([1]) is none

  leads.hint_from([1], [0])
  expect leads.kept.size == 2 and leads.way_from([0, 0]) == Frozen.of([0, 0, 1, 0])
}

test "the followed way comes before a kept one, until the player leaves it" {
  var leads = Leads.new()
  leads.hint_from([0, 0], [1, 0])
  leads.follow(Frozen.of([0, 1]))
  expect leads.next_touch([0]) == 1 and leads.way_from([0]) == Frozen.of([0, 1])
  expect leads.next_touch([0, 0]) is none and leads.way_from([0, 0]) == Frozen.of([0, 0, 1, 0])
}
