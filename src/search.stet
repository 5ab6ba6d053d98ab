// Works out how to win, by playing every move from every position that play can reach.
import ./cell_set { CellSet }
import ./game { Game }
import ./grid { Cell, Margins }
import ./packed { Layout, Terrain }
import ./wind { Wind }
import ./yard { Move }

const max_positions = 200_000

// Play can reach more positions than the search may visit.
pub data TooLarge {}

// Of two moves that are as good, the earlier is chosen.
pub const moves: List<Move> = [
  :wait,
  :step(:north),
  :step(:east),
  :step(:south),
  :step(:west),
  :reach(:north),
  :reach(:east),
  :reach(:south),
  :reach(:west),
]

// Many positions share a layout, so it's kept once, and known by its place in `Search.layouts`.
data Position { turn: Size, layout: Size, keeper: Cell }

// The effort of a win is the number of its turns that aren't waits.
data Choice { move: Move, next: Position, effort: Size }

// Whether some moves win from here, with no more than `budget` of them that aren't waits.
spec fn can_win(
  terrain: Terrain,
  winds: [Wind],
  turn: Int,
  layout: Layout,
  keeper: Cell,
  budget: Int,
) -> Bool {
  decreases max(winds.size - turn, 0)

  if budget < 0 { return false }
  if not 0 <= turn < winds.size { return terrain.is_doorway_clear(layout) }
  any move: Move {
    terrain.play(layout, keeper, move, winds[turn]) is some(next)
      and can_win(terrain, winds, turn + 1, next.0, next.1, budget - Int(move is not :wait))
  }
}

// The same, of the game as it stood at the start of this turn.
pub spec fn can_win_from(terrain: Terrain, game: Game, turn: Size, budget: Int) -> Bool {
  yard = if turn < game.past.size { game.past[turn].before } else { game.yard }
  can_win(terrain, game.winds, turn, terrain.layout_of(yard), terrain.keeper_of(yard), budget)
}

// A search serves any turn of the game that it was made for, and remembers what it has found.
pub type Search {
  pub readonly terrain: Terrain,
  pub readonly winds: List<Wind>,
  limit: Size,
  layouts: Set<Layout> = Set(),
  // The layout that a wind leaves, by the turn, the layout before and the keeper if she's in the
  // way.
  blown: Map<(Size, Size, Cell?), Size> = Map(),
  // The least effort that wins from each position that has been visited, or none if it's lost.
  efforts: Map<Position, Size?> = Map(),
}
  // What's remembered is right, and a layout never changes its number.
  claim every key, next in @blown {
    key.0 < @winds.size
      and key.1 < @layouts.size
      and next < @layouts.size
      and @terrain.blow(@layouts.key_at(key.1), key.2, @winds[key.0]) returns _
      and @terrain.blow(@layouts.key_at(key.1), key.2, @winds[key.0]) == @layouts.key_at(next)
  }
  claim every position, effort in @efforts {
    position.layout < @layouts.size and every budget: Int {
      can_win(
        @terrain,
        @winds,
        position.turn,
        @layouts.key_at(position.layout),
        position.keeper,
        budget,
      ) == (effort is some(least) and least <= budget)
    }
  }
  claim every method {
    @terrain == old @terrain
      and @winds == old @winds
      and @layouts.size >= (old @layouts).size
      and every at in 0..(old @layouts).size { @layouts.key_at(at) == (old @layouts).key_at(at) }
  }

spec fn Search.wins_within(self, position: Position, budget: Int) -> Bool {
  position.layout < @layouts.size
    and can_win(
      @terrain,
      @winds,
      position.turn,
      @layouts.key_at(position.layout),
      position.keeper,
      budget,
    )
}

// Whether such a win begins with this move.
spec fn Search.wins_by(self, position: Position, move: Move, budget: Int) -> Bool {
  position.layout < @layouts.size
    and position.turn < @winds.size
    and @terrain.play(
      @layouts.key_at(position.layout),
      position.keeper,
      move,
      @winds[position.turn],
    ) is some(next)
    and can_win(
      @terrain,
      @winds,
      position.turn + 1,
      next.0,
      next.1,
      budget - Int(move is not :wait),
    )
}

pub fn Search.new(game: Game, limit: Size = max_positions) -> Search {
  claim result.terrain == Terrain.new(game) and result.winds == game.winds

  Search { terrain: Terrain.new(game), winds: game.winds, limit }
}

// Returns the rest of the win that takes the least effort, or none if no win is left. It fails with
// TooLarge.
pub fn Search.solve(edit self, game: Game) -> List<Move>? {
  require game.winds == @winds
  claim if succeeds and result is some(found) {
    game.is_won_by(found)
      and any budget: Int { can_win_from(@terrain, game, game.past.size, budget) }
  }

  claim if succeeds {
    every budget: Int {
      if can_win_from(@terrain, game, game.past.size, budget) {
        result is some(found) and found.count(move => move is not :wait) <= budget
      }
    }
  }

  var position = Position {
    turn: game.past.size,
    layout: @number(@terrain.layout_of(game.yard)),
    keeper: @terrain.keeper_of(game.yard),
  }

  least = try @effort(position)
  prove @wins_within(position, least) and can_win_from(@terrain, game, game.past.size, least)
  var solution = List<Move>()
  while position.turn < @winds.size {
    invariant position.layout < @layouts.size and every budget: Int {
      if can_win_from(@terrain, game, game.past.size, budget) {
        @wins_within(position, budget - solution.count(move => move is not :wait))
      }
    }

    choice = @best_choice(position) else panic("a position that can be won has a way on")
    solution.push(choice.move)
    position = choice.next
  }

  if not game.is_won_by(solution) { panic("the packed rules differ from the game's") }
  solution
}

// How far beyond the edge any play takes a weed, from the positions that have been solved.
pub fn Search.margins(self) -> Margins {
  var weeds = CellSet.of([])
  for layout in @layouts { weeds = weeds.union(layout.weeds) }
  @terrain.margins_for(weeds)
}

fn Search.effort(edit self, position: Position) -> Size? {
  proved require position.layout < @layouts.size
  claim if succeeds {
    every budget: Int {
      @wins_within(position, budget) == (result is some(least) and least <= budget)
    }
  }

  if @efforts.get(position) is some(known) { return known }
  least: Size? = if position.turn < @winds.size {
    @best_choice(position)?.effort
  } else if @terrain.is_doorway_clear(@layouts.key_at(position.layout)) {
    0
  } else {
    none
  }

  @efforts[position] = least
  if @efforts.size > @limit { fail TooLarge {} }
  least
}

// It tries every move, even after one that can't be bettered, since a check counts the positions
// and measures the margins.
fn Search.best_choice(edit self, position: Position) -> Choice? {
  proved require position.layout < @layouts.size and position.turn < @winds.size
  claim if succeeds {
    every budget: Int {
      @wins_within(position, budget) == (result is some(best) and best.effort <= budget)
    }
  }

  claim if succeeds and result is some(best) { @is_right(position, best) }

  // No earlier move is as good.
  claim if succeeds and result is some(best) {
    any at in 0..moves.size {
      moves[at] == best.move
        and every earlier in 0..at { not @wins_by(position, moves[earlier], best.effort) }
    }
  }

  var best: Choice? = none
  for at, move in moves {
    invariant every earlier in 0..at {
      every budget: Int {
        if @wins_by(position, moves[earlier], budget) {
          best is some(found) and found.effort <= budget
        }
      }
    }

    invariant if best is some(found) {
      @is_right(position, found) and any chosen in 0..at {
        moves[chosen] == found.move
          and every earlier in 0..chosen { not @wins_by(position, moves[earlier], found.effort) }
      }
    }

    choice = @choice(position, move) else continue
    if not (best is some(earlier) and earlier.effort <= choice.effort) { best = choice }
  }

  // The list leaves out no move.
  prove every move: Move {
    any at in 0..moves.size { moves[at] == move }
  }

  best
}

// Whether the choice has the least effort of any win that begins with its move, and the rest of
// that effort is just what its next position needs.
spec fn Search.is_right(self, position: Position, choice: Choice) -> Bool {
  choice.next.layout < @layouts.size and every budget: Int {
    @wins_by(position, choice.move, budget) == (choice.effort <= budget)
      and @wins_within(choice.next, budget - Int(choice.move is not :wait))
        == (choice.effort <= budget)
  }
}

// Returns none if the move is refused, or leaves no win.
fn Search.choice(edit self, position: Position, move: Move) -> Choice? {
  proved require position.layout < @layouts.size and position.turn < @winds.size
  claim if succeeds and result is some(choice) {
    choice.move == move and @is_right(position, choice)
  }

  claim if succeeds and result is none {
    every budget: Int { not @wins_by(position, move, budget) }
  }

  next = try @after(position, move)
  rest = @effort(next)
  cost = Int(move is not :wait)
  prove every budget: Int {
    @wins_by(position, move, budget) == (rest is some(least) and least + cost <= budget)
  }

  Choice { move, next, effort: (try rest) + cost }
}

// Plays a turn. Returns none if the move is refused.
fn Search.after(edit self, from: Position, move: Move) -> Position? {
  proved require from.layout < @layouts.size and from.turn < @winds.size
  spec played = (old @terrain).play(
    (old @layouts).key_at(from.layout),
    from.keeper,
    move,
    (old @winds)[from.turn],
  )
  claim (result is none) == (played is none)
  claim if result is some(next) {
    next.turn == from.turn + 1
      and next.layout < @layouts.size
      and played == (@layouts.key_at(next.layout), next.keeper)
  }

  var layout = from.layout, keeper = from.keeper
  match move {
    :wait => {}
    :step(toward) => {
      keeper = keeper.next(toward)
      if not @terrain.can_step(@layouts.key_at(layout), keeper) { return none }
    }
    :reach(toward) =>
      layout = @number(try @terrain.reach(@layouts.key_at(layout), keeper.next(toward)))
  }

  Position { turn: from.turn + 1, layout: @blow(from.turn, layout, keeper), keeper }
}

fn Search.blow(edit self, turn: Size, layout: Size, keeper: Cell) -> Size {
  proved require layout < @layouts.size and turn < @winds.size
  spec before = (old @layouts).key_at(layout)
  claim result < @layouts.size
    and @terrain.blow(
      before,
      before.keeper_in_the_way(keeper, @winds[turn]),
      @winds[turn],
    ) returns _
    and @terrain.blow(before, before.keeper_in_the_way(keeper, @winds[turn]), @winds[turn])
      == @layouts.key_at(result)

  in_the_way = @layouts.key_at(layout).keeper_in_the_way(keeper, @winds[turn])
  if @blown.get((turn, layout, in_the_way)) is some(known) { return known }
  next = @number(@terrain.blow(@layouts.key_at(layout), in_the_way, @winds[turn]))
  @blown[(turn, layout, in_the_way)] = next
  next
}

fn Search.number(edit self, layout: Layout) -> Size {
  claim result < @layouts.size and @layouts.key_at(result) == layout

  if @layouts.position(layout) is some(known) { return known }
  @layouts.add(layout)
  @layouts.size - 1
}
