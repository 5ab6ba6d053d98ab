// The rules of yard.stet and wind.stet again, on sets of bits, for a search to play at speed.
// packed.tests compares the two, so a change to a rule has to be made in both.
import ./cell_set { CellSet }
import ./game { Game }
import ./grid { Cell, Margins }
import ./ground { Ground, Tile }
import ./wind { Wind }
import ./yard { Move, Yard }

// What no turn changes. A set has no negative cells, so every cell in this module is moved by
// `offset`, which is as far as the winds could take a weed to the left and up.
pub type Terrain {
  offset: Cell,
  map: CellSet,
  doorway: CellSet,
  posts: CellSet,
  gates: CellSet,
  // With a panel on it or not.
  sand: CellSet,
}

// What a turn can change, but for where the keeper is. `solids` has the panels and the shut gates.
pub data Layout { weeds: CellSet, solids: CellSet, panels_in_hand: Size }

// It's the same on every turn of the game.
pub fn Terrain.new(game: Game) -> Terrain {
  ground = game.yard.ground
  offset = Cell {
    x: game.winds.count(wind => wind.toward is :west),
    y: game.winds.count(wind => wind.toward is :north),
  }

  Terrain {
    offset,
    map: cells_where(ground, offset, _ => true),
    doorway: cells_where(ground, offset, tile => tile is :doorway),
    posts: cells_where(ground, offset, tile => tile is :post),
    gates: cells_where(ground, offset, tile => tile is :shut_gate | :open_gate),
    sand: cells_where(ground, offset, tile => tile is :sand | :panel),
  }
}

fn moved(cell: Cell, offset: Cell) -> Cell { Cell { x: cell.x + offset.x, y: cell.y + offset.y } }

fn cells_where(ground: Ground, offset: Cell, is_wanted: fn(Tile) -> Bool) -> CellSet {
  cells = ground.tiles.keys().filter(cell => is_wanted(ground.tiles[cell]))
  CellSet.of(cells.map(cell => moved(cell, offset)))
}

pub fn Terrain.layout_of(self, yard: Yard) -> Layout {
  Layout {
    weeds: CellSet.of(yard.weeds.map(weed => moved(weed, @offset))),
    solids: cells_where(yard.ground, @offset, tile => tile.is_solid),
    panels_in_hand: yard.panels_in_hand,
  }
}

pub fn Terrain.keeper_of(self, yard: Yard) -> Cell { moved(yard.ground.keeper, @offset) }

// Returns the least margins that take in all of these weeds.
pub fn Terrain.margins_for(self, weeds: CellSet) -> Margins {
  corner = @map.cells().last() else panic("a map has cells")
  var margins = Margins {}
  for weed in weeds.cells() {
    margins.left = max(margins.left, @offset.x - weed.x)
    margins.top = max(margins.top, @offset.y - weed.y)
    margins.right = max(margins.right, weed.x - corner.x)
    margins.bottom = max(margins.bottom, weed.y - corner.y)
  }

  margins
}

pub fn Terrain.is_doorway_clear(self, layout: Layout) -> Bool {
  layout.weeds.intersection(@doorway).is_empty()
}

pub fn Terrain.can_step(self, layout: Layout, cell: Cell) -> Bool {
  @map.has(cell) and not layout.weeds.has(cell) and not layout.solids.has(cell)
}

// Swings a gate, or lifts or sets down a panel. Returns none if the keeper would be refused.
pub fn Terrain.reach(self, layout: Layout, cell: Cell) -> Layout? {
  if layout.weeds.has(cell) or not (@gates.has(cell) or @sand.has(cell)) { return none }
  gained = if @gates.has(cell) { 0 } else if layout.solids.has(cell) { 1 } else { -1 }
  panels_in_hand = try Size.of(layout.panels_in_hand + gained)
  var solids = layout.solids
  solids.toggle(cell)
  Layout { weeds: layout.weeds, solids, panels_in_hand }
}

// Returns the keeper's cell if this wind blows a weed against her. Anywhere else, she makes no
// difference to it.
pub fn Layout.keeper_in_the_way(self, keeper: Cell, wind: Wind) -> Cell? {
  if @weeds.has(keeper.next(wind.toward.opposite())) { keeper } else { none }
}

pub fn Terrain.blow(self, layout: Layout, in_the_way: Cell?, wind: Wind) -> Layout {
  var stops = layout.solids
  if in_the_way is some(keeper) { stops.toggle(keeper) }
  weeds = layout.weeds
  held = if wind.is_gust {
    weeds.lined_up(wind.toward, stops)
  } else {
    snagged = weeds.lined_up(wind.toward, @posts)
    snagged.union(weeds.difference(snagged).joined_to(stops.shifted(wind.toward.opposite())))
  }

  rolled = held.union(weeds.difference(held).shifted(wind.toward))
  Layout { ..layout, weeds: rolled.joined_to(@map) }
}

// Plays a whole turn, and returns none if the move is refused. The search is proved against this,
// and the tests compare it with the game.
pub fn Terrain.play(self, layout: Layout, keeper: Cell, move: Move, wind: Wind) -> (Layout, Cell)? {
  (changed, standing) = match move {
    :wait => (layout, keeper)
    :step(toward) if @can_step(layout, keeper.next(toward)) => (layout, keeper.next(toward))
    :step(_) => return none
    :reach(toward) => (try @reach(layout, keeper.next(toward)), keeper)
  }

  (@blow(changed, changed.keeper_in_the_way(standing, wind), wind), standing)
}
