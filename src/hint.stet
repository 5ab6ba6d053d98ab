// Hints, which are worked out from wherever the player has got to.
import ./game { Game }
import ./packed { Terrain }
import ./search { Search, can_win_from }
import ./yard { Move }

// The first move of the easiest win that's left, or else the fewest turns to undo to have one.
pub type Hint = play(Move) | undo(turns: Size)

// The game has to be of a level that checks ok.
pub fn of(game: Game) -> Hint {
  require game.outcome() != :delivered

  // A move that's named begins a win, and no other win has fewer turns that aren't waits.
  claim if result is :play(move) {
    any win: List<Move> {
      game.is_won_by(win) and win.first() == move and every budget: Int {
        if can_win_from(Terrain.new(game), game, game.past.size, budget) {
          win.count(each => each is not :wait) <= budget
        }
      }
    }
  }

  // Undoing any fewer turns, or none, doesn't leave a win.
  claim if result is :undo(turns) {
    1 <= turns <= game.past.size and every turn in game.past.size - turns + 1..=game.past.size {
      every budget: Int { not can_win_from(Terrain.new(game), game, turn, budget) }
    }
  }

  // Undoing that many does.
  claim if result is :undo(turns) and turns <= game.past.size {
    any budget: Int {
      can_win_from(Terrain.new(game), game, game.past.size - turns, budget)
    }
  }

  var search = Search.new(game), earlier = copy game
  for undone in 0..game.past.size + 1 {
    invariant search.terrain == Terrain.new(game)
      and search.winds == game.winds
      and earlier.winds == game.winds
    invariant if undone <= game.past.size {
      identical(earlier.past, game.past[..game.past.size - undone])
        and identical(
          earlier.yard,
          if undone == 0 { game.yard } else { game.past[game.past.size - undone].before },
        )
    }

    invariant every turn in game.past.size - undone + 1..=game.past.size {
      every budget: Int { not can_win_from(search.terrain, game, turn, budget) }
    }

    solution = search.solve(earlier) catch _ { panic("the level is too large to check") }
    if solution is some(moves) {
      return if undone == 0 { :play(moves[0]) } else { :undo(undone) }
    }

    earlier.undo()
  }

  panic("the level can't be won")
}

// Every hint that a level of this many turns could give.
pub fn all(turns: Size) -> List<Hint> {
  search.moves.map(move => Hint.play(move)) + List.filled_by(turns, at => Hint.undo(at + 1))
}

pub fn Hint.message(self) -> Text {
  match self {
    :play(:wait) => "Hint: wait."
    :play(:step(toward)) => "Hint: step {toward.on_screen}."
    :play(:reach(toward)) => "Hint: press E, and then {toward.on_screen}."
    :undo(turns) => "Hint: this try can't be won. Undo {turns.with_noun("turn", "turns")}."
  }
}
