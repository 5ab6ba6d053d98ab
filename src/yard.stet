// One position of the puzzle, and what the keeper and the wind may do to it.
import ./grid { Cell, Direction }
import ./ground { Ground, Tile }
import ./wind { Wind }

// To reach is to use the next cell without stepping there: to swing a gate, or to lift or set down
// a panel.
pub type Move = wait | step(Direction) | reach(Direction)

pub table Refusal | message: Str {
  prickly         | "Too prickly! Only the wind can move a tumbleweed."
  off_map         | "The keeper can't leave the yard."
  in_the_way      | "Something is in the way."
  no_panel        | "There's no gate there, and no panel in hand."
  not_sand        | "A panel only stands in bare sand."
}

pub type Yard {
  pub readonly ground: Ground,
  pub readonly weeds: List<Cell>,
  pub readonly panels_in_hand: Size,
}
  // A weed never shares its cell with another weed, the keeper or anything solid.
  claim @weeds.all_distinct(weed => weed)
  claim every weed in @weeds { not @ground.stops_weeds(weed) }
  claim @ground.is_on_map(@ground.keeper) and not @ground.is_solid(@ground.keeper)

pub fn Yard.new(ground: Ground, weeds: [Cell], panels_in_hand: Size) -> Yard {
  require every a in 0..weeds.size {
    every b in 0..a { weeds[a] != weeds[b] }
  }

  require weeds.all(weed => not ground.stops_weeds(weed))
  require ground.is_on_map(ground.keeper), not ground.is_solid(ground.keeper)
  claim identical(result.ground, ground) and result.weeds == weeds
  claim result.panels_in_hand == panels_in_hand

  Yard { ground, weeds, panels_in_hand }
}

pub fn Yard.is_doorway_clear(self) -> Bool {
  claim result == every weed in @weeds { @ground.tiles.get(weed) != :doorway }

  not @weeds.any(weed => @ground.tiles.get(weed) == :doorway)
}

spec fn Yard.panel_count(self) -> Int {
  @panels_in_hand + @ground.tiles.values().count(tile => tile == :panel)
}

// Whether the keeper may make this move.
pub spec fn Yard.allows(self, move: Move) -> Bool {
  match move {
    :wait => true
    :step(toward) => {
      cell = @ground.keeper.next(toward)
      not @weeds.has(cell) and @ground.tiles.get(cell) is some(:sand | :doorway | :open_gate)
    }
    :reach(toward) => {
      cell = @ground.keeper.next(toward)
      not @weeds.has(cell)
        and (@ground.tiles.get(cell) is some(:shut_gate | :open_gate | :panel)
          or (@ground.tiles.get(cell) == :sand and @panels_in_hand > 0))
    }
  }
}

// Whether the keeper, the tiles and her panels are just as this move leaves those of `before`.
pub spec fn Yard.follows_from(self, before: Yard, move: Move) -> Bool {
  from = before.ground.keeper
  panels_gained = @panels_in_hand - before.panels_in_hand
  match move {
    :wait => identical(@ground, before.ground) and panels_gained == 0
    :step(toward) => @ground.keeper == from.next(toward)
      and identical(@ground.tiles, before.ground.tiles)
      and panels_gained == 0
    :reach(toward) => {
      cell = from.next(toward)
      was = before.ground.tiles.get(cell)
      now = @ground.tiles.get(cell)
      @ground.keeper == from
        and every other: Cell {
          other == cell or @ground.tiles.get(other) == before.ground.tiles.get(other)
        }
        and ((was == :shut_gate and now == :open_gate and panels_gained == 0)
          or (was == :open_gate and now == :shut_gate and panels_gained == 0)
          or (was == :panel and now == :sand and panels_gained == 1)
          or (was == :sand and now == :panel and panels_gained == -1))
    }
  }
}

// The keeper's half of a turn. It fails with a Refusal.
pub fn Yard.act(edit self, move: Move) {
  claim succeeds == (old self).allows(move)
  claim if succeeds { @follows_from(old self, move) }
  claim if fails { identical(self, old self) }

  // She can't jump, or change a tile that isn't beside her.
  spec from = old @ground.keeper
  claim @ground.keeper == from or @ground.keeper.touches(from)
  claim every cell: Cell {
    @ground.tiles.get(cell) == (old @ground).tiles.get(cell) or cell.touches(from)
  }

  // A gate stays a gate, and nothing else becomes one.
  claim every cell: Cell {
    (@ground.tiles.get(cell) is some(:shut_gate | :open_gate))
      == ((old @ground).tiles.get(cell) is some(:shut_gate | :open_gate))
  }

  // She can't push a weed, move a post or the doorway, or lose a panel.
  claim @weeds == old @weeds
  claim every cell: Cell {
    @ground.tiles.get(cell) == (old @ground).tiles.get(cell)
      or ((old @ground).tiles.get(cell) is some(:sand | :panel | :shut_gate | :open_gate)
        and @ground.tiles.get(cell) is some(:sand | :panel | :shut_gate | :open_gate))
  }

  claim @panel_count() == (old self).panel_count()

  match move {
    :wait => {}
    :step(toward) => {
      cell = @ground.keeper.next(toward)
      if @weedless_tile(cell).is_solid { fail Refusal.in_the_way }
      @ground.keeper = cell
    }
    :reach(toward) => {
      cell = @ground.keeper.next(toward)
      (tile, panels) = used(@weedless_tile(cell), @panels_in_hand)
      @ground.tiles[cell] = tile
      @panels_in_hand = panels
    }
  }
}

// Returns the tile at a cell that the keeper wants to step on or reach for.
fn Yard.weedless_tile(self, cell: Cell) -> Tile {
  if @weeds.has(cell) { fail Refusal.prickly }
  @ground.tiles.get(cell) else fail Refusal.off_map
}

// Returns what a tile becomes when the keeper reaches for it, and how many panels she then holds.
fn used(tile: Tile, panels: Size) -> (Tile, Size) {
  match tile {
    :shut_gate => (:open_gate, panels)
    :open_gate => (:shut_gate, panels)
    :panel => (:sand, panels + 1)
    _ if panels == 0 => fail Refusal.no_panel
    :sand => (:panel, panels - 1)
    :doorway | :wall | :door | :cactus | :fence | :post => fail Refusal.not_sand
  }
}

// The wind's half of a turn.
pub fn Yard.blow(edit self, blowing: Wind) {
  claim identical(@ground, old @ground) and @panels_in_hand == old @panels_in_hand

  // Every weed is one that the wind rolled or left there, and any that's missing is off the map.
  claim every weed in @weeds { wind.roll(@ground, old @weeds, blowing).has(weed) }
  claim every weed in wind.roll(@ground, old @weeds, blowing) {
    @weeds.has(weed)
      or (not @ground.is_on_map(weed) and every kept in @weeds { not kept.touches(weed) })
  }

  // A clump that's wholly over the edge is dropped, so a chain leads from each weed to the map.
  claim every at, weed in @weeds {
    @ground.is_on_map(weed) or any earlier in 0..at { @weeds[earlier].touches(weed) }
  }

  @weeds = wind.remaining(@ground, wind.roll(@ground, @weeds, blowing))
}
