// Draws a yard in the middle of a canvas.
import extra/tui { Color, Frame, Style }
import ./art { Sprite, cell_columns, cell_rows }
import ./grid { Cell }
import ./ground { Ground }
import ./yard { Yard }

const sign = "POST OFFICE"

// The screen position of the map's top left corner.
type Origin { column: Int, row: Int }

fn Origin.locate(self, cell: Cell) -> (Int, Int) {
  (@column + cell.x * cell_columns, @row + cell.y * cell_rows)
}

// The columns and rows that the map takes, with no margin.
pub fn size_of(ground: Ground) -> (Int, Int) {
  corner = ground.tiles.keys().last() else panic("a map has cells")
  ((corner.x + 1) * cell_columns, (corner.y + 1) * cell_rows)
}

pub fn draw(edit frame: Frame, yard: Yard) {
  for row in 0..frame.rows {
    frame.put(0, row, " ".repeat(frame.columns), Style { background: art.night })
  }

  (columns, rows) = size_of(yard.ground)
  origin = Origin { column: (frame.columns - columns) / 2, row: (frame.rows - rows) / 2 }
  for cell, tile in yard.ground.tiles {
    place(edit frame, origin, yard.ground, cell, art.tile_sprite(tile))
  }

  draw_sign(edit frame, origin, yard.ground)
  place(edit frame, origin, yard.ground, yard.ground.keeper, art.keeper)
  for weed in yard.weeds {
    place(edit frame, origin, yard.ground, weed, weed_sprite(yard.ground, yard.weeds, weed))
  }
}

fn place(edit frame: Frame, origin: Origin, ground: Ground, cell: Cell, sprite: Sprite) {
  (column, row) = origin.locate(cell)
  sprite.draw(edit frame, column, row, floor_color(ground, cell))
}

fn floor_color(ground: Ground, cell: Cell) -> Color {
  tile = ground.tiles.get(cell) else return art.night
  if tile is :doorway { art.mat } else { art.sand }
}

// Hooked weeds share a background, so that a clump looks like one shape. The doorway still shows
// through, and a weed that hangs over the edge is pale against the dark.
fn weed_sprite(ground: Ground, weeds: [Cell], weed: Cell) -> Sprite {
  sprite = art.weeds[(weed.x + weed.y).floor_mod(art.weeds.size)]
  tile = ground.tiles.get(weed) else return Sprite { ..sprite, color: art.dust }
  is_hooked = weeds.any(other => other.touches(weed))
  if is_hooked and tile is not :doorway {
    Sprite { ..sprite, background: art.dust }
  } else {
    sprite
  }
}

// The sign hangs on the wall above the door.
fn draw_sign(edit frame: Frame, origin: Origin, ground: Ground) {
  doors = ground.tiles.keys().filter(cell => ground.tiles[cell] == :door)
  first = doors.first() else return
  (column, row) = origin.locate(first.next(:north))
  style = Style { color: art.cream, background: art.teal, bold: true }
  frame.put(column + (doors.size * cell_columns - sign.size) / 2, row + 1, sign, style)
}
