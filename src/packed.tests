import random
import ./drawing
import ./grid { Direction }
import ./moves { every_move, random_move }
import ./random_maps { random_game }

// Plays the move if it's allowed, by both sets of rules, and expects the same of each.
fn play_both_ways(edit game: Game, move: Move) {
  terrain = Terrain.new(game)
  packed = terrain.play(
    terrain.layout_of(game.yard),
    terrain.keeper_of(game.yard),
    move,
    game.forecast()[0],
  )
  game.play(move) catch _ {
    expect packed is none
    return
  }

  layout = terrain.layout_of(game.yard)
  expect packed == (layout, terrain.keeper_of(game.yard))
  expect terrain.is_doorway_clear(layout) == game.yard.is_doorway_clear()
  expect Terrain.new(game) == terrain
}

test "every move does what it does in the game, all through a random one" (seed: u64) {
  set_time_limit(120s)
  var rng = random.new(seed), game = random_game(edit rng, 7, 6, 16)
  while game.outcome() is none {
    for move in every_move {
      var tried = copy game
      play_both_ways(edit tried, move)
    }

    game.play(random_move(edit rng)) catch _ {}
  }
}

test "random play does what it does in the game, on maps up to the largest" (seed: u64) {
  set_time_limit(120s)
  var rng = random.new(seed), game = random_game(edit rng, 16, 10, 16)
  while game.outcome() is none { play_both_ways(edit game, random_move(edit rng)) }
}

test "there's room for a clump that's blown as far as it can go from the largest map" {
  toward = each(Direction.all)
  across = toward is :east | :west
  rows = if across {
    ["oooooooooooooooo"] + List.filled(8, "................") + ["K..............."]
  } else {
    ["K..............o"] + List.filled(9, "...............o")
  }

  // The clump hangs on by its last weed, and then it's gone or blown back.
  far = if across { 15 } else { 9 }
  last = each(toward, toward.opposite())
  winds = List.filled_by(16, turn => Wind { toward: if turn < far { toward } else { last } })
  var game = Game.new(drawing.yard_of(rows.join(" ")), winds)
  while game.outcome() is none { play_both_ways(edit game, :wait) }
  expect game.yard.weeds.is_empty() == (last == toward)
}
