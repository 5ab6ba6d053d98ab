// Drawings of small positions, for tests to start from and compare, and the moves to try on them.
import random
import ./game { Game }
import ./grid { Cell, Direction }
import ./ground { Ground }
import ./level { Level }
import ./yard { Move, Yard }

pub const every_move: List<Move> =
  Direction.all.flat_map(way => [Move.step(way), :reach(way)].map(move => move)) + [Move.wait]

// Rows are separated by spaces, so that a small map fits on a line.
pub fn from_line(line: Str) -> (Ground, List<Cell>) { ground.read_drawing(line.replace(" ", "\n")) }

pub fn yard_of(line: Str, panels: Size = 0) -> Yard {
  (map, weeds) = from_line(line)
  Yard.new(map, weeds, panels)
}

// A map of five by five cells, with the keeper on one, and a symbol from `bag` on each other.
pub fn random_line(seed: u64, bag: Str) -> Text {
  symbols = bag.char_list()
  var rng = random.new(seed), line = ""
  keeper = rng.below(25)
  for at in 0..25 {
    line.push_char(if at == keeper { 'K' } else { symbols[rng.below(symbols.size)] })
    if at % 5 == 4 and at < 24 { line.add(" ") }
  }

  line
}

// A level of any size up to these, with a doorway, and weeds from sparse to nearly everywhere.
pub fn random_level(edit rng: random.Rng, columns: Int, rows: Int, turns: Int) -> Level {
  bags = ["........oooO_!#PGg", "......ooooooooO_!!YD=PGg", "..oooooooooooo!", ".......oY"]
  symbols = bags[rng.below(bags.size)].char_list()
  (width, height) = (2 + rng.below(columns - 1), 1 + rng.below(rows))
  var cells: List<Char> = ['K', 'O']
  while cells.size < width * height { cells.push(symbols[rng.below(symbols.size)]) }
  rng.shuffle(edit cells)
  var drawing = "", winds = ""
  for at, symbol in cells {
    if at > 0 and at % width == 0 { drawing.add("\n") }
    drawing.push_char(symbol)
  }

  // A wind often keeps its way, which takes clumps far over the edge.
  var way = rng.below(4)
  for _ in 0..=rng.below(turns) {
    if rng.below(2) == 0 { way = rng.below(4) }
    winds.push_char("neswNESW".char_list()[if rng.below(6) == 0 { way + 4 } else { way }])
  }

  Level { name: "Any", lesson: "", drawing, winds, panels_in_hand: rng.below(4) }
}

pub fn random_game(edit rng: random.Rng, columns: Int, rows: Int, turns: Int) -> Game {
  random_level(edit rng, columns, rows, turns).start()
}

pub fn to_line(ground: Ground, weeds: [Cell]) -> Text {
  var line = ""
  for cell, tile in ground.tiles {
    if cell.x == 0 and cell.y > 0 { line.add(" ") }
    line.push_char(
      if cell == ground.keeper {
        'K'
      } else if weeds.has(cell) {
        if tile is :doorway { 'O' } else { 'o' }
      } else {
        tile.symbol
      }
    )
  }

  line
}
