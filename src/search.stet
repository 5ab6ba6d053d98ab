// Works out how to win, by playing every move from every position that play can reach.
import ./cell_set { CellSet }
import ./game { Game }
import ./grid { Cell, Margins }
import ./packed { Layout, Terrain }
import ./wind { Wind }
import ./yard { Move }

const max_positions = 200_000

// Play can reach more positions than the search may visit.
pub data TooLarge {}

// Of two moves that are as good, the earlier is chosen.
const moves: List<Move> = [
  :wait,
  :step(:north),
  :step(:east),
  :step(:south),
  :step(:west),
  :reach(:north),
  :reach(:east),
  :reach(:south),
  :reach(:west),
]

// Many positions share a layout, so it's kept once, and known by its place in `Search.layouts`.
data Position { turn: Size, layout: Size, keeper: Cell }

// The effort of a win is the number of its turns that aren't waits.
data Choice { move: Move, next: Position, effort: Size }

// A search serves any turn of the game that it was made for, and remembers what it has found.
pub type Search {
  terrain: Terrain,
  winds: List<Wind>,
  limit: Size,
  layouts: Set<Layout> = Set(),
  // The layout that a wind leaves, by the turn, the layout before and the keeper if she's in the
  // way.
  blown: Map<(Size, Size, Cell?), Size> = Map(),
  // The least effort that wins from each position that has been visited, or none if it's lost.
  efforts: Map<Position, Size?> = Map(),
}

pub fn Search.new(game: Game, limit: Size = max_positions) -> Search {
  Search { terrain: Terrain.new(game), winds: game.winds, limit }
}

// Returns the rest of the win that takes the least effort, or none if no win is left. It fails with
// TooLarge.
pub fn Search.solve(edit self, game: Game) -> List<Move>? {
  var position = Position {
    turn: game.past.size,
    layout: @number(@terrain.layout_of(game.yard)),
    keeper: @terrain.keeper_of(game.yard),
  }

  if @effort(position) is none { return none }
  var solution = List<Move>()
  while position.turn < @winds.size {
    choice = @best_choice(position) else panic("a position that can be won has a way on")
    solution.push(choice.move)
    position = choice.next
  }

  if not game.is_won_by(solution) { panic("the packed rules differ from the game's") }
  solution
}

// How far beyond the edge any play takes a weed, from the positions that have been solved.
pub fn Search.margins(self) -> Margins {
  var weeds = CellSet.of([])
  for layout in @layouts { weeds = weeds.union(layout.weeds) }
  @terrain.margins_for(weeds)
}

fn Search.effort(edit self, position: Position) -> Size? {
  if @efforts.get(position) is some(known) { return known }
  least: Size? = if position.turn < @winds.size {
    @best_choice(position)?.effort
  } else if @terrain.is_doorway_clear(@layouts.key_at(position.layout)) {
    0
  } else {
    none
  }

  @efforts[position] = least
  if @efforts.size > @limit { fail TooLarge {} }
  least
}

// It tries every move, even after one that can't be bettered, since a check counts the positions
// and measures the margins.
fn Search.best_choice(edit self, position: Position) -> Choice? {
  var best: Choice? = none
  for move in moves {
    next = @after(position, move) else continue
    rest = @effort(next) else continue
    effort = rest + Int(move is not :wait)
    if best is some(earlier) and earlier.effort <= effort { continue }
    best = Choice { move, next, effort }
  }

  best
}

// Plays a turn. Returns none if the move is refused.
fn Search.after(edit self, from: Position, move: Move) -> Position? {
  var layout = from.layout, keeper = from.keeper
  match move {
    :wait => {}
    :step(toward) => {
      keeper = keeper.next(toward)
      if not @terrain.can_step(@layouts.key_at(layout), keeper) { return none }
    }
    :reach(toward) =>
      layout = @number(try @terrain.reach(@layouts.key_at(layout), keeper.next(toward)))
  }

  Position { turn: from.turn + 1, layout: @blow(from.turn, layout, keeper), keeper }
}

fn Search.blow(edit self, turn: Size, layout: Size, keeper: Cell) -> Size {
  in_the_way = @layouts.key_at(layout).keeper_in_the_way(keeper, @winds[turn])
  if @blown.get((turn, layout, in_the_way)) is some(known) { return known }
  next = @number(@terrain.blow(@layouts.key_at(layout), in_the_way, @winds[turn]))
  @blown[(turn, layout, in_the_way)] = next
  next
}

fn Search.number(edit self, layout: Layout) -> Size {
  if @layouts.position(layout) is some(known) { return known }
  @layouts.add(layout)
  @layouts.size - 1
}
