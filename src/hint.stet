// Hints, which are worked out from wherever the player has got to.
import ./game { Game }
import ./search { Search }
import ./yard { Move }

// The first move of the easiest win that's left, or else the fewest turns to undo to have one.
pub type Hint = play(Move) | undo(turns: Size)

// The game has to be of a level that checks ok.
pub fn of(game: Game) -> Hint {
  require game.outcome() != :delivered

  var search = Search.new(game), earlier = copy game
  for undone in 0..=game.past.size {
    solution = search.solve(earlier) catch _ { panic("the level is too large to check") }
    if solution is some(moves) {
      return if undone == 0 { :play(moves[0]) } else { :undo(undone) }
    }

    earlier.undo()
  }

  panic("the level can't be won")
}

pub fn Hint.message(self) -> Text {
  match self {
    :play(:wait) => "Hint: wait."
    :play(:step(toward)) => "Hint: step {toward.on_screen}."
    :play(:reach(toward)) => "Hint: press E, and then {toward.on_screen}."
    :undo(turns) => "Hint: this try can't be won. Undo {turns.with_noun("turn", "turns")}."
  }
}
