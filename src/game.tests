import ./helpers { plenty }

fn Game.touch_all(edit self, plates: [Size]) {
  for plate in plates { @apply(:touch(plate)) }
}

test "every level can be won, and three are doomed" {
  var game = Game.new(levels, 0, plenty), doomed = List<Int>()
  for number in 1..=levels.size {
    game.apply(:call_doomed)
    if game.round().win is not none { doomed.push(number) }
    for _ in 0..60 {
      game.apply(:hint)
      if game.round().remark is some(:hint(plate)) { game.apply(:touch(plate)) }
    }

    expect game.round().win is not none
    game.move_by(1)
  }

  expect doomed == [3, 7, 11] and game.at == 0
}

test "a level keeps its best star" {
  var game = Game.new(levels, 0, plenty)
  game.touch_all([0, 1, 0, 2])
  for action in [Action.restart, Action.hint] { game.apply(action) }
  game.touch_all([0, 1, 0, 2])
  expect game.stars[..2] == [Star.unaided, Star.not_won]
}

test "leaving a level keeps its touches and its help" {
  var game = Game.new(levels, 0, plenty)
  game.apply(:hint)
  game.touch_all([0, 1])
  game.move_by(-1)
  expect game.at == levels.size - 1 and game.round().performance.touches.is_empty()

  game.move_by(1)
  game.touch_all([0, 2])
  expect game.stars[0] is :helped
}
