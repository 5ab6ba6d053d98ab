// Draws a yard so that it's in the middle of a canvas, together with its margins.
import extra/tui { Color, Frame, Style }
import ./art { Sprite, cell_columns, cell_rows }
import ./grid { Cell, Margins }
import ./ground { Ground }
import ./preview { Preview }
import ./wind { Wind }
import ./yard { Yard }

const sign = "POST OFFICE"

// The screen position of the map's top left corner.
type Origin { column: Int, row: Int }

fn Origin.locate(self, cell: Cell) -> (Int, Int) {
  (@column + cell.x * cell_columns, @row + cell.y * cell_rows)
}

// The columns and rows that the map takes, with these margins.
pub fn size_of(ground: Ground, margins: Margins = Margins {}) -> (Int, Int) {
  corner = ground.tiles.keys().last() else panic("a map has cells")
  (
    (margins.left + corner.x + 1 + margins.right) * cell_columns,
    (margins.top + corner.y + 1 + margins.bottom) * cell_rows,
  )
}

pub fn draw(edit frame: Frame, yard: Yard, preview: Preview?, margins: Margins = Margins {}) {
  origin = draw_ground(edit frame, yard.ground, margins)
  for weed in yard.weeds {
    place(edit frame, origin, yard.ground, weed, weed_sprite(yard.ground, yard.weeds, weed))
  }

  if preview is some(shown) {
    light_posts(edit frame, yard, shown, margins)
    draw_preview(edit frame, origin, yard, shown)
  }
}

pub fn light_posts(edit frame: Frame, yard: Yard, preview: Preview, margins: Margins) {
  origin = origin_in(frame, yard.ground, margins)
  for post in preview.cutting_posts(yard) {
    place(edit frame, origin, yard.ground, post, art.lit_post)
  }
}

// Draws the weeds halfway to where the wind takes them, so that the eye can follow which ones roll.
pub fn draw_mid_roll(
  edit frame: Frame,
  ground: Ground,
  weeds: [Cell],
  blowing: Wind,
  margins: Margins = Margins {},
) {
  origin = draw_ground(edit frame, ground, margins)
  for at, landed in wind.roll(ground, weeds, blowing) {
    (from_column, from_row) = origin.locate(weeds[at])
    (to_column, to_row) = origin.locate(landed)
    sprite = weed_sprite(ground, weeds, weeds[at], is_rolling: landed != weeds[at])
    sprite.draw(
      edit frame,
      (from_column + to_column) / 2,
      (from_row + to_row) / 2,
      floor_color(ground, weeds[at]),
    )
  }
}

// Lays the mail on each cell of the doorway but the keeper's.
pub fn draw_delivered(edit frame: Frame, yard: Yard, margins: Margins = Margins {}) {
  draw(edit frame, yard, none, margins)
  origin = origin_in(frame, yard.ground, margins)
  for cell, tile in yard.ground.tiles {
    if tile is :doorway and cell != yard.ground.keeper {
      place(edit frame, origin, yard.ground, cell, art.letter)
    }
  }
}

fn origin_in(frame: Frame, ground: Ground, margins: Margins) -> Origin {
  // If there's room for the map and its margins, all of them are inside the frame.
  claim if size_of(ground, margins) returns needed
      and size_of(ground) returns map
      and frame.columns >= needed.0
      and frame.rows >= needed.1 {
    result.column >= margins.left * cell_columns
      and result.row >= margins.top * cell_rows
      and result.column + map.0 + margins.right * cell_columns <= frame.columns
      and result.row + map.1 + margins.bottom * cell_rows <= frame.rows
  }

  (columns, rows) = size_of(ground, margins)
  Origin {
    column: (frame.columns - columns) / 2 + margins.left * cell_columns,
    row: (frame.rows - rows) / 2 + margins.top * cell_rows,
  }
}

fn draw_ground(edit frame: Frame, ground: Ground, margins: Margins) -> Origin {
  art.fill_with_night(edit frame)
  origin = origin_in(frame, ground, margins)
  for cell, tile in ground.tiles {
    place(edit frame, origin, ground, cell, art.tile_sprite(tile))
  }

  draw_sign(edit frame, origin, ground)
  place(edit frame, origin, ground, ground.keeper, art.keeper)
  origin
}

// Lights the weeds that a post tears off, and puts arrows in each empty cell that a weed is about
// to enter.
fn draw_preview(edit frame: Frame, origin: Origin, yard: Yard, preview: Preview) {
  for weed in preview.tearing {
    place(edit frame, origin, yard.ground, weed, Sprite {
      ..weed_sprite(yard.ground, yard.weeds, weed),
      color: art.chili,
    })
  }

  arrows = art.arrow(preview.wind).repeat(2)
  for weed in preview.rolling {
    cell = weed.next(preview.wind.toward)
    if yard.weeds.has(cell) { continue }

    (column, row) = origin.locate(cell)
    color = if preview.wind.is_gust { art.chili } else { art.clay }
    style = Style { color, background: floor_color(yard.ground, cell), bold: true }
    frame.put(column + 1, if preview.wind.toward is :north { row + 1 } else { row }, arrows, style)
  }
}

fn place(edit frame: Frame, origin: Origin, ground: Ground, cell: Cell, sprite: Sprite) {
  (column, row) = origin.locate(cell)
  sprite.draw(edit frame, column, row, floor_color(ground, cell))
}

fn floor_color(ground: Ground, cell: Cell) -> Color {
  tile = ground.tiles.get(cell) else return art.night
  if tile is :doorway { art.mat } else { art.sand }
}

// Hooked weeds share a background, so that a clump looks like one shape. The doorway still shows
// through, and a weed that hangs over the edge is pale against the dark.
fn weed_sprite(ground: Ground, weeds: [Cell], weed: Cell, is_rolling: Bool = false) -> Sprite {
  sprite = art.weeds[(weed.x + weed.y).floor_mod(art.weeds.size)]
  tile = ground.tiles.get(weed) else return Sprite { ..sprite, color: art.dust }
  if tile is :doorway {
    return if is_rolling { sprite } else { art.doorway_weed }
  }

  is_hooked = weeds.any(other => other.touches(weed))
  if is_hooked { Sprite { ..sprite, background: art.dust } } else { sprite }
}

// The sign hangs on the wall above the door. It's left out if it would cover any other tile.
fn draw_sign(edit frame: Frame, origin: Origin, ground: Ground) {
  doors = ground.tiles.keys().filter(cell => ground.tiles[cell] == :door)
  first = doors.first() else return
  above = first.next(:north)
  indent = (doors.size * cell_columns - sign.size) / 2
  for at in indent..indent + sign.size {
    behind = Cell { x: above.x + at.floor_div(cell_columns), y: above.y }
    if ground.tiles.get(behind) is not none | some(:wall) { return }
  }

  (column, row) = origin.locate(above)
  style = Style { color: art.cream, background: art.teal, bold: true }
  frame.put(column + indent, row + 1, sign, style)
}
