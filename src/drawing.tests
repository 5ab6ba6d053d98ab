// Drawings of small positions, for tests to start from and compare, and the moves to try on them.
import random
import ./grid { Cell, Direction }
import ./ground { Ground }
import ./yard { Move, Yard }

pub const every_move: List<Move> =
  Direction.all.flat_map(way => [Move.step(way), :reach(way)].map(move => move)) + [Move.wait]

// Rows are separated by spaces, so that a small map fits on a line.
pub fn from_line(line: Str) -> (Ground, List<Cell>) { ground.read_drawing(line.replace(" ", "\n")) }

pub fn yard_of(line: Str, panels: Size = 0) -> Yard {
  (map, weeds) = from_line(line)
  Yard.new(map, weeds, panels)
}

// A map of five by five cells, with the keeper on one, and a symbol from `bag` on each other.
pub fn random_line(seed: u64, bag: Str) -> Text {
  symbols = bag.char_list()
  var rng = random.new(seed), line = ""
  keeper = rng.below(25)
  for at in 0..25 {
    line.push_char(if at == keeper { 'K' } else { symbols[rng.below(symbols.size)] })
    if at % 5 == 4 and at < 24 { line.add(" ") }
  }

  line
}

pub fn to_line(ground: Ground, weeds: [Cell]) -> Text {
  var line = ""
  for cell, tile in ground.tiles {
    if cell.x == 0 and cell.y > 0 { line.add(" ") }
    line.push_char(
      if cell == ground.keeper {
        'K'
      } else if weeds.has(cell) {
        if tile is :doorway { 'O' } else { 'o' }
      } else {
        tile.symbol
      }
    )
  }

  line
}
