import ./helpers { all_acts, can_go_on, easy_act, patchy_act, plenty }

fn played(periods: [Period], actions: [Action]) -> Round {
  var round = Round.new(periods)
  for action in actions { round.apply(action, plenty) }
  round
}

fn touching(plates: [Plate]) -> List<Action> { plates.map(plate => Action.touch(plate)) }

fn Round.follow_hints(edit self, max_bytes: Size = plenty) {
  for _ in 0..1000 {
    @apply(:hint, max_bytes)
    some(:hint(plate)) = @remark else return
    @apply(:touch(plate), max_bytes)
    expect not @performance.has_crashed()
  }
}

test "a lap of a routine wins, and later touches are ignored" {
  round = played([2, 4, 4], touching([0, 1, 0, 2, 2, 2]))
  expect round.win == :routine([0, 1, 0, 2]) and not round.was_helped
  expect round.performance.touches.size == 4
}

test "undo takes back a win or a crash, and restart takes back everything" {
  expect played([2, 2], touching([0, 1]) + [:undo]) == played([2, 2], touching([0]))
  expect played([2, 2], touching([0, 0]) + [:undo]) == played([2, 2], touching([0]))
  expect played([2, 2], touching([0, 0]) + [:restart, :undo]) == Round.new([2, 2])
}

test "crashing an act doesn't make it doomed" {
  round = played([2, 4, 4], touching([1, 1]) + [:call_doomed])
  expect round.win is none and round.remark == :wrong_call and round.was_helped
}

test "a call that the solver can't decide doesn't win" {
  var round = Round.new([3, 4, 4, 5000])
  round.apply(:call_doomed, 10_000)
  expect round.win is none and round.remark == :undecided(:memory)
}

test "help is remembered after a restart, but asking after a win isn't help" {
  expect played([2, 2], [:hint, :restart]).was_helped
  expect played([2, 2], [:review, :restart]).was_helped
  expect not played([2, 2], touching([0, 1]) + [:review]).was_helped
}

test "every small act is won either by the hints or by calling it doomed" {
  for periods in all_acts(each(1, 2, 3, 4), 10) {
    lasts = can_go_on(Performance.new(periods))
    expect (played(periods, [:call_doomed]).win is not none) == not lasts

    var round = Round.new(periods)
    round.follow_hints()
    expect (round.win is not none) == lasts
  }
}

type Move = touch(u8) | undo | hint

test "after any play, the hints win if anything can" (seeds: [u8; 4], moves: List<Move>) {
  periods: List<Period> = seeds.map(seed => 3 + seed % 10)
  var round = played(periods, moves.map(move => match move {
    :touch(plate) => Action.touch(plate % 4)
    :undo => Action.undo
    :hint => Action.hint
  }))

  lasts = can_go_on(round.performance)
  round.follow_hints()
  expect (round.win is not none) == lasts
}

test "a key can be held down until a slow plate falls" {
  round = played([2, 3000], touching(List.filled(3000, 0)))
  expect round.performance.has_crashed() and round.performance.touches.size == 3000
}

test "a call, a review and a hint all know that an easy wide act is endless" (
  seeds: [(u8, u8); 15],
) {
  var round = Round.new(easy_act(seeds))
  round.apply(:call_doomed, 1 << 20)
  expect round.remark == :wrong_call

  round.apply(:review, 1 << 20)
  expect round.remark is some(:reviewed(:endless(_, _, :still_alive)))

  round.apply(:hint, 1 << 20)
  expect round.remark is some(:hint(_))
}

// Plays as someone who mostly follows the hints, but also slips, undoes and restarts. Returns the
// touches before each hint that they got.
fn Round.wander(edit self, choices: [u8], max_bytes: Size) -> List<List<Plate>> {
  var hinted_after = List<List<Plate>>()
  for choice in choices {
    match choice % 8 {
      0..=3 => {
        @apply(:hint, max_bytes)
        some(:hint(plate)) = @remark else continue
        hinted_after.push(@performance.touches)
        @apply(:touch(plate), max_bytes)
      }
      4 | 5 => @apply(:touch(choice / 8 % 5), max_bytes)
      6 => @apply(:undo, max_bytes)
      else => @apply(if choice < 64 { :restart } else { :undo }, max_bytes)
    }
  }

  hinted_after
}

test "the hints win from wherever one was given, and from before it, whatever was played since" (
  seeds: [u8; 6],
  choices: [u8; 14],
) {
  (periods, max_bytes) = patchy_act(seeds)
  var round = Round.new(periods)
  for touches in round.wander(choices, max_bytes) {
    for action in [Action.restart] + touching(touches + [0]) { round.apply(action, max_bytes) }
    while not round.performance.touches.is_empty() {
      round.apply(:undo, max_bytes)

      var follower = copy round
      follower.follow_hints(max_bytes)
      expect follower.win is some(:routine(_))
    }
  }
}

// Wasting beats on the fastest plates loses an act well before the plates are crowded.
test "a review knows of every crash that a hint would see" (seeds: [u8; 6], choices: [u8; 6]) {
  (periods, max_bytes) = patchy_act(seeds)
  fastest = each(1, 2)
  var round = Round.new(periods)
  for choice in choices {
    round.apply(:touch(choice % fastest), max_bytes)
    expect review_sees_the_crash(round, false, max_bytes)
  }
}

fn Round.reviewed_routine(self, max_bytes: Size) -> List<Plate>? {
  var asker = copy self
  asker.apply(:review, max_bytes)
  some(:reviewed(review)) = asker.remark else panic("it was asked for")
  if review is :endless(plan, _, :still_alive) { plan.routine } else { none }
}

test "after a hint or a win, a review gives the solver's routine, or else the one that wins" (
  seeds: [u8; 6],
  choices: [u8; 6],
) {
  (periods, max_bytes) = patchy_act(seeds)
  var round = Round.new(periods)
  for choice in choices {
    round.apply(:hint, max_bytes)
    if round.remark is some(:hint(_)) {
      var winner = copy round
      winner.follow_hints(max_bytes)
      some(:routine(won_with)) = winner.win else panic("the hints win")
      expected = match solver.solve(Performance.new(periods), max_bytes).verdict {
        :endless(plan) => plan.routine
        else => won_with
      }

      expect round.reviewed_routine(max_bytes) == expected
      expect winner.reviewed_routine(max_bytes) == expected
    }

    round.apply(if choice % 8 == 7 { :undo } else { :touch(choice % 4) }, max_bytes)
  }
}

// The reason that's given, if the whole answer is that it's undecided.
fn Round.reason_for(self, question: Action, max_bytes: Size) -> Limit? {
  var asker = copy self
  asker.apply(question, max_bytes)
  match asker.remark {
    some(:undecided(limit)) => limit
    some(:reviewed(:undecided(limit))) => limit
    else => none
  }
}

test "the word's size is only blamed where more memory wouldn't change the answer" (
  seeds: [u8; 4],
  choices: [u8; 3],
) {
  quick = List.filled_by(4, plate => Period(2 + 3 * plate + seeds[plate] % 4))
  touches = choices[..each(0, 1, 3)].map(choice => Plate(choice % 4))
  round = played(quick + List.filled(9, 60), touching(touches))
  max_bytes = each(0, 2500, 4000)
  for question in [Action.hint, Action.call_doomed, Action.review] {
    if round.reason_for(question, max_bytes) == :word_size {
      expect round.reason_for(question, 1 << 20) == :word_size
    }
  }

  // A review makes the searches of both the others.
  if round.reason_for(:review, max_bytes) == :word_size {
    expect round.reason_for(:hint, max_bytes) == :word_size
    expect round.reason_for(:call_doomed, max_bytes) == :word_size
  }
}
