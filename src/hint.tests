import random
import ./grid { Direction }
import ./levels
import ./model { Model }
import ./moves { random_move }
import ./random_maps { random_game }
import ./solutions { LevelIndex }

test "following the hints wins from wherever the player has got to" (
  index: LevelIndex,
  detour: List<Move>,
) {
  var game = levels.all[index].start()
  for move in detour {
    if game.outcome() is none {
      game.play(move) catch _ {}
    }
  }

  if game.outcome() != :delivered and of(game) is :undo(turns) {
    for _ in 0..turns { game.undo() }
  }

  while game.outcome() is none {
    :play(move) = of(game) else panic("the hints led to a loss")
    game.play(move)
  }

  expect game.outcome() == :delivered
}

test "a hint names the way as it is on the screen" {
  ways: List<Direction> = [:north, :east, :south, :west]
  expect ways.map(way => Hint.play(:step(way)).message())
    == ["Hint: step up.", "Hint: step right.", "Hint: step down.", "Hint: step left."]
}

test "a player who's winning another way isn't told to undo" {
  var game = levels.all[0].start()
  game.play(:step(:north))
  expect of(game) == :play(:wait)
  game.play(:wait)
  expect of(game) == :play(:step(:east))
}

// Goes back a turn at a time, until the model has a win.
fn modeled_hint(edit model: Model, game: Game) -> Hint {
  if model.best_win(game) is some(moves) { return :play(moves[0]) }
  var earlier = copy game
  while model.best_win(earlier) is none { earlier.undo() }
  :undo(game.past.size - earlier.past.size)
}

test "every hint is the model's, through random play of a random level that can be won" (
  seed: u64,
) {
  set_time_limit(120s)
  var rng = random.new(seed), game = random_game(edit rng, 4, 4, 5), model = Model {}
  while model.best_win(game) is none { (game, model) = (random_game(edit rng, 4, 4, 5), Model {}) }

  while game.outcome() != :delivered {
    expect of(game) == modeled_hint(edit model, game)
    if game.outcome() == :buried { break }
    game.play(random_move(edit rng)) catch _ {}
  }
}
