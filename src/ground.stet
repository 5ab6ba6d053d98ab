// The map, and everything on it but the weeds.
import ./grid { Cell }

// `symbol` stands for the tile in a drawing. A solid tile stops both weeds and the keeper.
pub table Tile | symbol: Char | is_solid: Bool {
  sand         | '.'          | false
  doorway      | '_'          | false
  wall         | '#'          | true
  door         | 'D'          | true
  cactus       | 'Y'          | true
  fence        | '='          | true
  post         | '!'          | true
  panel        | 'P'          | true
  shut_gate    | 'G'          | true
  open_gate    | 'g'          | false
}

// `tiles` has an entry for each cell of the map, and for no other.
pub data Ground { tiles: Map<Cell, Tile>, keeper: Cell }

pub fn Ground.is_on_map(self, cell: Cell) -> Bool {
  claim result == (@tiles.get(cell) is not none)

  @tiles.has(cell)
}

// Nothing beyond the map's edge is in the way.
pub fn Ground.is_solid(self, cell: Cell) -> Bool {
  claim result == not (@tiles.get(cell) is none | some(:sand | :doorway | :open_gate))

  @tiles.get(cell) is some(tile) and tile.is_solid
}

pub fn Ground.stops_weeds(self, cell: Cell) -> Bool {
  claim (not result)
    == (cell != @keeper and @tiles.get(cell) is none | some(:sand | :doorway | :open_gate))

  cell == @keeper or @is_solid(cell)
}

// Reads a drawing of a map, and returns it with its weeds. Besides the tiles' symbols, K is the
// keeper, o is a weed on sand, and O is a weed in the doorway. A drawing from a file has been
// checked by now, so a bad one is a bug.
pub fn read_drawing(drawing: Str) -> (Ground, List<Cell>) {
  var tiles = Map<Cell, Tile>(), weeds = List<Cell>(), keepers = List<Cell>()
  for y, line in drawing.lines() {
    for x, symbol in line.char_list() {
      cell = Cell { x, y }
      tiles[cell] = tile_under(symbol) else panic("no tile is {symbol}")
      if symbol is 'o' | 'O' { weeds.push(cell) }
      if symbol == 'K' { keepers.push(cell) }
    }
  }

  [keeper] = keepers else panic("a drawing has one keeper")
  (Ground { tiles, keeper }, weeds)
}

// Returns none if a drawing can't have this symbol.
pub fn tile_under(symbol: Char) -> Tile? {
  match symbol {
    'o' | 'K' => :sand
    'O' => :doorway
    else => Tile.all.first_where(tile => tile.symbol == symbol)
  }
}
