// Drawings of small positions, for tests to start from and compare.
import ./grid { Cell }
import ./ground { Ground }
import ./yard { Yard }

// Rows are separated by spaces, so that a small map fits on a line.
pub fn from_line(line: Str) -> (Ground, List<Cell>) { ground.read_drawing(line.replace(" ", "\n")) }

pub fn yard_of(line: Str, panels: Size = 0) -> Yard {
  (map, weeds) = from_line(line)
  Yard.new(map, weeds, panels)
}

pub fn to_line(ground: Ground, weeds: [Cell]) -> Text {
  var line = ""
  for cell, tile in ground.tiles {
    if cell.x == 0 and cell.y > 0 { line.add(" ") }
    line.push_char(
      if cell == ground.keeper {
        'K'
      } else if weeds.has(cell) {
        if tile is :doorway { 'O' } else { 'o' }
      } else {
        tile.symbol
      }
    )
  }

  line
}
