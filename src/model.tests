// A slow solver in the owner's words, to compare the search with. It plays by the game's own rules.
import ./game { Game }
import ./grid { Cell, Direction, Margins }
import ./ground { Tile }
import ./yard { Move }

// The turn, the keeper, the weeds in order, and the tiles, which have the panels and the gates.
type Position = (Int, Cell, List<(Int, Int)>, List<Tile>)

// Has each position that has been visited, with its best win if it has one.
pub data Model { wins: Map<Position, List<Move>?> = Map() }

pub fn Model.best_win(edit self, game: Game) -> List<Move>? {
  ground = game.yard.ground
  weeds = game.yard.weeds.map(weed => (weed.x, weed.y)).sorted()
  position: Position = (game.past.size, ground.keeper, weeds, ground.tiles.values())
  if @wins.get(position) is some(known) { return known }

  var found = List<List<Move>>()
  if game.outcome() == :delivered { found.push([]) }
  if game.outcome() is none {
    ways: List<Direction> = [:north, :east, :south, :west]
    for move in [Move.wait] + ways.map(way => Move.step(way)) + ways.map(way => Move.reach(way)) {
      if try_move(game, move) is some(next) and @best_win(next) is some(rest) {
        found.push([move] + rest)
      }
    }
  }

  best: List<Move>? = found.sorted_by(win => win.count(move => move != :wait)).first()
  @wins[position] = best
  best
}

// How far beyond the edge of this game's map a weed is, in any position that has been visited.
pub fn Model.margins(self, game: Game) -> Margins {
  spots = game.yard.ground.tiles.keys().map(cell => (cell.x, cell.y))
  (right, bottom) = spots.max() else panic("a map has cells")
  seen = spots + @wins.keys().flat_map(position => position.2)
  (xs, ys) = (seen.map(spot => spot.0).sorted(), seen.map(spot => spot.1).sorted())
  Margins {
    left: -xs[0],
    top: -ys[0],
    right: xs[xs.size - 1] - right,
    bottom: ys[ys.size - 1] - bottom,
  }
}

fn try_move(game: Game, move: Move) -> Game? {
  var next = copy game
  next.play(move) catch _ { return none }
  next
}
