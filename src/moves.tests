// The moves for tests to try.
import random
import ./grid { Direction }
import ./yard { Move }

// This is written out here, and doesn't use `search.moves`, so that a slip there is caught.
pub const every_move: List<Move> =
  Direction.all.flat_map(way => [Move.step(way), :reach(way)].map(move => move)) + [Move.wait]

// The game may refuse it.
pub fn random_move(edit rng: random.Rng) -> Move { every_move[rng.below(every_move.size)] }
