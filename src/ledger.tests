import ./helpers { all_acts }
import ./plain

test "a ledger agrees with the plain search, in any order of acts and of plates" (
  seeds: [[u8; 4]; 12],
) {
  var ledger = Ledger.new(4, 9, 1 << 20)
  for seed in seeds {
    periods: List<Period> = seed.map(byte => 2 + byte % 8)
    expect ledger.is_doomed(periods) == not plain.can_last(periods, periods)
  }
}

test "one doomed act settles others with longer periods too" {
  var ledger = Ledger.new(3, 21, 1 << 20)
  expect ledger.is_doomed([2, 3, 6]) == true and ledger.recall([2, 3, 21]) == true
  expect ledger.recall([2, 4, 4]) is none
}

test "a ledger that's short of memory gives the right answer or none" {
  var short = Ledger.new(4, 9, 1400), ample = Ledger.new(4, 9, 1 << 20), undecided = 0
  acts = all_acts(4, 9)
  for periods in acts {
    if short.is_doomed(periods) is some(answer) {
      expect ample.is_doomed(periods) == answer
    } else {
      undecided += 1
    }
  }

  expect 0 < undecided < acts.size
}

test "the entries count against the memory limit" {
  // Neither act needs a search.
  var ledger = Ledger.new(3, 3, entry_bytes)
  expect ledger.is_doomed([3, 3, 3]) == false and ledger.is_doomed([2, 2, 2]) is none
}
