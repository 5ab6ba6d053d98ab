// Hints, from the one solution that each level comes with.
import ./game { Game }
import ./level { Level }
import ./yard { Move }

// The next move of the level's solution, or how to get back onto it. A player who has
// left it may still win another way, which this doesn't know.
pub type Hint = play(Move) | undo(turns: Size)

pub fn of(level: Level, game: Game) -> Hint {
  require game.outcome() != :delivered

  // Positions are compared rather than moves, so another walk to the same place counts.
  moves = level.winning_moves()
  positions = game.past.map(turn => turn.before) + [game.yard]
  var solution = level.start(), last_shared = 0
  for at, position in positions {
    if position == solution.yard { last_shared = at }
    if at < game.past.size {
      solution.play(moves[at]) catch e { panic("the solution is refused: {e}") }
    }
  }

  if last_shared == game.past.size {
    :play(moves[last_shared])
  } else {
    :undo(game.past.size - last_shared)
  }
}

pub fn Hint.message(self) -> Text {
  match self {
    :play(:wait) => "Hint: wait."
    :play(:step(toward)) => "Hint: step {toward.on_screen}."
    :play(:reach(toward)) => "Hint: press E, and then {toward.on_screen}."
    :undo(turns) => "Hint: undo {turns.with_noun("turn", "turns")} to get back on the one route that the hints know."
  }
}
