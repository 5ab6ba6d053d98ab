// The moves for tests to try, and a way to tell whether one broke a clump.
import random
import ./game { Game }
import ./grid { Direction }
import ./wind
import ./yard { Move }

// This is written out here, and doesn't use `search.moves`, so that a slip there is caught.
pub const every_move: List<Move> =
  Direction.all.flat_map(way => [Move.step(way), :reach(way)].map(move => move)) + [Move.wait]

// The game may refuse it.
pub fn random_move(edit rng: random.Rng) -> Move { every_move[rng.below(every_move.size)] }

// Whether two weeds that touched have come apart in the last turn.
pub fn has_just_broken(game: Game) -> Bool {
  turn = game.past.last() else return false
  before = turn.before.weeds
  rolled = wind.roll(game.yard.ground, before, game.winds[game.past.size - 1])
  for a, weed in before {
    for b, other in before {
      if weed.touches(other) and not rolled[a].touches(rolled[b]) { return true }
    }
  }

  false
}
