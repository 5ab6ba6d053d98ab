// A slow solver in the owner's words, to compare the search with. It plays by the game's own rules.
import ./game { Game }
import ./grid { Cell, Direction }
import ./ground { Tile }
import ./yard { Move }

// The turn, the keeper, the weeds in order, and the tiles, which have the panels and the gates.
type Position = (Int, Cell, List<(Int, Int)>, List<Tile>)

// Has each position that has been visited, with its best win if it has one.
pub data Model { wins: Map<Position, List<Move>?> = Map() }

pub fn Model.best_win(edit self, game: Game) -> List<Move>? {
  ground = game.yard.ground
  weeds = game.yard.weeds.map(weed => (weed.x, weed.y)).sorted()
  position: Position = (game.past.size, ground.keeper, weeds, ground.tiles.values())
  if @wins.get(position) is some(known) { return known }

  var found = List<List<Move>>()
  if game.outcome() == :delivered { found.push([]) }
  if game.outcome() is none {
    ways: List<Direction> = [:north, :east, :south, :west]
    for move in [Move.wait] + ways.map(way => Move.step(way)) + ways.map(way => Move.reach(way)) {
      if try_move(game, move) is some(next) and @best_win(next) is some(rest) {
        found.push([move] + rest)
      }
    }
  }

  best: List<Move>? = found.sorted_by(win => win.count(move => move != :wait)).first()
  @wins[position] = best
  best
}

fn try_move(game: Game, move: Move) -> Game? {
  var next = copy game
  next.play(move) catch _ { return none }
  next
}
