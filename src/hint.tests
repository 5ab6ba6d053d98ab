import ./app { LevelIndex }
import ./grid { Direction }
import ./levels

test "following the hints wins from wherever the player has got to" (
  index: LevelIndex,
  detour: List<Move>,
) {
  level = levels.all[index]
  var game = level.start()
  for move in detour {
    if game.outcome() is none {
      game.play(move) catch _ {}
    }
  }

  if game.outcome() != :delivered and of(level, game) is :undo(turns) {
    for _ in 0..turns { game.undo() }
  }

  while game.outcome() is none {
    :play(move) = of(level, game) else panic("the hints left their own route")
    game.play(move)
  }

  expect game.outcome() == :delivered
}

test "a hint names the way as it is on the screen" {
  ways: List<Direction> = [:north, :east, :south, :west]
  expect ways.map(way => Hint.play(:step(way)).message())
    == ["Hint: step up.", "Hint: step right.", "Hint: step down.", "Hint: step left."]
}

test "another walk to the same position is still on the route" {
  level = levels.all[0]
  var game = level.start()
  game.play(:step(:north))
  expect of(level, game) == :undo(1)
  game.play(:wait)
  expect of(level, game) == :play(:step(:east))
}
