import ./drawing
import ./ground { Tile }
import ./wind { Wind }

fn yard_of(line: Str) -> Yard {
  (map, weeds) = drawing.from_line(line)
  Yard.new(map, weeds, 0)
}

fn picture(yard: Yard, size: (Int, Int)) -> List<Text> {
  var frame = Frame.new(size)
  draw(edit frame, yard)
  frame.text().lines().map(line => "{line.trim_end()}")
}

test "a yard is drawn with its sign, its weeds and its keeper" {
  expect picture(yard_of("### #D# KOY"), (12, 6)) == [
    "─┬───┬───┬──",
    "─POST OFFICE",
    "─┬──┌──┐─┬──",
    "─┴─┬│ •│─┴─┬",
    "▄██▄⣰⢯⡻⣆▌▐▌▐",
    "(••)⠹⣮⣳⠏▀▜▛▀",
  ]
}

test "the part of a clump that's over the edge is drawn in the margin" {
  var yard = yard_of("Koo")
  yard.blow(Wind { toward: :east })
  expect picture(yard, (20, 2))[0] == "    ▄██▄    ⣰⢟⡽⣆⣰⢯⡻⣆"
}

test "every picture fills one cell, and no two are alike without color" {
  sprites = Tile.all.map(art.tile_sprite) + art.weeds + [art.keeper]
  expect sprites.all(
    sprite => tui.display_width(sprite.top) == cell_columns
      and tui.display_width(sprite.bottom) == cell_columns
  )
  expect Set.of(sprites.map(sprite => sprite.top + sprite.bottom)).size == sprites.size
}
