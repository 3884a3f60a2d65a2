import ./helpers { performed }

const periods: List<Period> = [3, 3]

test "a plan is only kept while it's the way back to some hint" {
  var leads = Leads.new()
  leads.note(performed(periods, []), [0, 1])
  leads.note(performed(periods, [0, 0]), [1, 0])
  leads.note(performed(periods, [0]), [1])
  expect leads.all.size == 1 and leads.recall(performed(periods, [0])) == [0, 1, 0]
  expect leads.recall(performed(periods, [1])).is_empty()

  leads.note(performed(periods, [1]), [0])
  expect leads.all.size == 2 and leads.recall(performed(periods, [0, 0])) == [1, 0]
}
