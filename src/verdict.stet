// Whether a level is fit to be played.
import ./game { Game }
import ./grid { Margins }
import ./packed { Terrain }
import ./search { Search, can_win_from }
import ./yard { Move }

// The first of these that applies. `ok` has the moves that the hints would give, and how far beyond
// the edge any play takes a weed.
pub type Verdict = won_by_standing_still | too_large | cannot_be_won | ok(List<Move>, Margins)

pub fn of(start: Game) -> Verdict {
  claim (result is :won_by_standing_still)
    == start.is_won_by(List.filled(start.forecast().size, Move.wait))
  claim if result is :ok(moves, _) { start.is_won_by(moves) }
  claim if result is :cannot_be_won {
    every budget: Int {
      not can_win_from(Terrain.new(start), start, start.past.size, budget)
    }
  }

  if start.is_won_by(List.filled(start.forecast().size, Move.wait)) {
    return :won_by_standing_still
  }

  var search = Search.new(start)
  solution = search.solve(start) catch _ { return :too_large }
  :ok(solution else return :cannot_be_won, search.margins())
}

// The line that a check prints for the level at this index.
pub fn Verdict.line(self, index: Size, name: Str) -> Text {
  words = match self {
    :won_by_standing_still => "won by standing still"
    :too_large => "too large to check"
    :cannot_be_won => "can't be won"
    :ok(moves, _) => "ok {moves.map(letter_of).join("")}"
  }

  "{index + 1}. {name}: {words}"
}

table letter_of(move: Move) -> Str {
  :wait          => "."
  :step(:north)  => "n"
  :step(:east)   => "e"
  :step(:south)  => "s"
  :step(:west)   => "w"
  :reach(:north) => "N"
  :reach(:east)  => "E"
  :reach(:south) => "S"
  :reach(:west)  => "W"
}
