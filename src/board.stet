// Draws a yard so that it's in the middle of a canvas, together with its margins.
import extra/tui { Color, Frame, Style }
import ./art { Sprite, cell_columns, cell_rows }
import ./grid { Cell, Margins }
import ./ground { Ground }
import ./preview { Preview }
import ./wind { Wind }
import ./yard { Yard }

const sign = "POST OFFICE"

pub type Scene =
  | at_rest
  | mid_roll(from: [Cell], blowing: Wind)  // The weeds are still on their way from these cells.
  | delivered

// The screen position of the map's top left corner.
type Origin { column: Int, row: Int }

fn Origin.locate(self, cell: Cell) -> (Int, Int) {
  (@column + cell.x * cell_columns, @row + cell.y * cell_rows)
}

// The columns and rows that the map takes, with these margins.
pub fn size_of(ground: Ground, margins: Margins) -> (Int, Int) {
  corner = ground.tiles.keys().last() else panic("a map has cells")
  (
    (margins.left + corner.x + 1 + margins.right) * cell_columns,
    (margins.top + corner.y + 1 + margins.bottom) * cell_rows,
  )
}

// `preview` is of the next wind, and is none once there's no wind left.
pub fn draw(edit frame: Frame, yard: Yard, preview: Preview?, scene: Scene, margins: Margins) {
  origin = origin_in(frame, yard.ground, margins)
  draw_ground(edit frame, origin, yard.ground)
  match scene {
    :at_rest => {
      draw_weeds(edit frame, origin, yard)
      if preview is some(shown) { draw_preview(edit frame, origin, yard, shown) }
    }
    :mid_roll(from, blowing) => draw_mid_roll(edit frame, origin, yard.ground, from, blowing)
    :delivered => {
      draw_weeds(edit frame, origin, yard)
      draw_letters(edit frame, origin, yard.ground)
    }
  }

  // A post has to be shown before it cuts, and the next key may come before the weeds are at rest.
  // So the posts are lit in every scene.
  if preview is some(shown) { light_posts(edit frame, origin, yard, shown) }
}

fn origin_in(frame: Frame, ground: Ground, margins: Margins) -> Origin {
  // If there's room for the map and its margins, all of them are inside the frame.
  claim if size_of(ground, margins) returns needed
      and size_of(ground, Margins {}) returns map
      and frame.columns >= needed.0
      and frame.rows >= needed.1 {
    result.column >= margins.left * cell_columns
      and result.row >= margins.top * cell_rows
      and result.column + map.0 + margins.right * cell_columns <= frame.columns
      and result.row + map.1 + margins.bottom * cell_rows <= frame.rows
  }

  (columns, rows) = size_of(ground, margins)
  Origin {
    column: (frame.columns - columns) / 2 + margins.left * cell_columns,
    row: (frame.rows - rows) / 2 + margins.top * cell_rows,
  }
}

fn draw_ground(edit frame: Frame, origin: Origin, ground: Ground) {
  art.fill_with_night(edit frame)
  for cell, tile in ground.tiles {
    place(edit frame, origin, ground, cell, art.tile_sprite(tile))
  }

  draw_sign(edit frame, origin, ground)
  place(edit frame, origin, ground, ground.keeper, art.keeper)
}

fn draw_weeds(edit frame: Frame, origin: Origin, yard: Yard) {
  for weed in yard.weeds {
    place(edit frame, origin, yard.ground, weed, weed_sprite(yard.ground, yard.weeds, weed))
  }
}

// Draws the weeds halfway to where the wind takes them, so that the eye can follow which ones roll.
fn draw_mid_roll(edit frame: Frame, origin: Origin, ground: Ground, weeds: [Cell], blowing: Wind) {
  for at, landed in wind.roll(ground, weeds, blowing) {
    (from_column, from_row) = origin.locate(weeds[at])
    (to_column, to_row) = origin.locate(landed)
    sprite = weed_sprite(ground, weeds, weeds[at], is_rolling: landed != weeds[at])
    sprite.draw(
      edit frame,
      (from_column + to_column) / 2,
      (from_row + to_row) / 2,
      floor_color(ground, weeds[at]),
    )
  }
}

// Lays the mail on each cell of the doorway but the keeper's.
fn draw_letters(edit frame: Frame, origin: Origin, ground: Ground) {
  for cell, tile in ground.tiles {
    if tile is :doorway and cell != ground.keeper {
      place(edit frame, origin, ground, cell, art.letter)
    }
  }
}

fn light_posts(edit frame: Frame, origin: Origin, yard: Yard, preview: Preview) {
  for post in preview.cutting_posts(yard) {
    place(edit frame, origin, yard.ground, post, art.lit_post)
  }
}

// Lights the weeds that a post tears off, and puts arrows in each empty cell that a weed is about
// to enter.
fn draw_preview(edit frame: Frame, origin: Origin, yard: Yard, preview: Preview) {
  for weed in preview.tearing {
    place(edit frame, origin, yard.ground, weed, Sprite {
      ..weed_sprite(yard.ground, yard.weeds, weed),
      color: art.chili,
    })
  }

  arrows = art.arrow(preview.wind).repeat(2)
  for weed in preview.rolling {
    cell = weed.next(preview.wind.toward)
    if yard.weeds.has(cell) { continue }

    (column, row) = origin.locate(cell)
    color = if preview.wind.is_gust { art.chili } else { art.clay }
    style = Style { color, background: floor_color(yard.ground, cell), bold: true }
    frame.put(column + 1, if preview.wind.toward is :north { row + 1 } else { row }, arrows, style)
  }
}

fn place(edit frame: Frame, origin: Origin, ground: Ground, cell: Cell, sprite: Sprite) {
  (column, row) = origin.locate(cell)
  sprite.draw(edit frame, column, row, floor_color(ground, cell))
}

fn floor_color(ground: Ground, cell: Cell) -> Color {
  tile = ground.tiles.get(cell) else return art.night
  if tile is :doorway { art.mat } else { art.sand }
}

// Hooked weeds share a background, so that a clump looks like one shape, and a weed that hangs over
// the edge is pale against the dark. The doorway shows through a weed that's in it, unless the weed
// `is_rolling` out, when it would seem to take the doorway along.
fn weed_sprite(ground: Ground, weeds: [Cell], weed: Cell, is_rolling: Bool = false) -> Sprite {
  sprite = art.weeds[(weed.x + weed.y).floor_mod(art.weeds.size)]
  tile = ground.tiles.get(weed) else return Sprite { ..sprite, color: art.dust }
  if tile is :doorway {
    return if is_rolling { sprite } else { art.doorway_weed }
  }

  is_hooked = weeds.any(other => other.touches(weed))
  if is_hooked { Sprite { ..sprite, background: art.dust } } else { sprite }
}

// The sign hangs on the wall above the door. It's left out if it would cover any other tile.
fn draw_sign(edit frame: Frame, origin: Origin, ground: Ground) {
  doors = ground.tiles.keys().filter(cell => ground.tiles[cell] == :door)
  first = doors.first() else return
  above = first.next(:north)
  indent = (doors.size * cell_columns - sign.size) / 2
  for at in indent..indent + sign.size {
    behind = Cell { x: above.x + at.floor_div(cell_columns), y: above.y }
    if ground.tiles.get(behind) is not none | some(:wall) { return }
  }

  (column, row) = origin.locate(above)
  style = Style { color: art.cream, background: art.teal, bold: true }
  frame.put(column + indent, row + 1, sign, style)
}
