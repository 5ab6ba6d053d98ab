import random
import ./levels
import ./model { Model }
import ./moves { random_move }
import ./random_maps { random_game }

fn solution_of(game: Game, limit: Size = max_positions) -> List<Move>? {
  var search = Search.new(game, limit)
  search.solve(game)
}

test "the search finds the model's win, or none, on every turn of a random game" (seed: u64) {
  set_time_limit(120s)
  var rng = random.new(seed), game = random_game(edit rng, 4, 4, 5)
  var model = Model {}, search = Search.new(game)
  while game.outcome() is none {
    game.play(random_move(edit rng)) catch _ {}
    expect solution_of(game) == model.best_win(game)
  }

  // One search can be used again for earlier turns.
  while not game.past.is_empty() {
    game.undo()
    expect search.solve(game) == model.best_win(game)
  }
}

// Expects the model's win and margins if the search may visit all the positions, and a failure if
// it may visit one fewer.
fn expect_as_modeled(game: Game) {
  var model = Model {}
  win = model.best_win(game)
  var search = Search.new(game, model.wins.size)
  expect search.solve(game) == win and search.margins() == model.margins(game)
  expect solution_of(game, model.wins.size - 1) fails TooLarge {}
}

test "a random game has the model's win, margins and number of positions" (seed: u64) {
  set_time_limit(120s)
  var rng = random.new(seed)
  expect_as_modeled(random_game(edit rng, 4, 4, 5))
}

test "each of the twelve has the model's win, margins and number of positions" {
  set_time_limit(120s)
  expect_as_modeled(levels.all[each(0..levels.all.size)].start())
}
