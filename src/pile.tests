test "it agrees with a List, across several pages" (changes: List<u16>) {
  var pile = Pile<Int, 8>(), model = List.filled_by(3 * page_bytes / 8 + 1, i => -i)
  for index, item in model { pile.put(index, item) }
  for change in changes {
    pile.put(change % model.size, change)
    model[change % model.size] = change
  }

  expect List.filled_by(pile.size, index => pile.at(index)) == model
}
