// The colors and pictures. Each picture can be told from the others without its colors.
import extra/tui { Color, Frame, Style }
import ./ground { Tile }
import ./wind { Wind }

// A cell of the map takes this much of the screen, which makes it about square.
pub const cell_columns = 4
pub const cell_rows = 2

// A terminal with 16 colors picks by hue, and takes an orange tan for the same red as chili. So
// sand and dust lean toward yellow.
pub const night: Color = :numbered(234)
pub const cream: Color = :numbered(230)
pub const sand: Color = :numbered(222)
pub const dust: Color = :numbered(144)
pub const wood: Color = :numbered(94)
pub const bark: Color = :numbered(52)
pub const adobe: Color = :numbered(173)
pub const clay: Color = :numbered(130)
pub const mat: Color = :numbered(116)
pub const teal: Color = :numbered(23)
pub const sage: Color = :numbered(28)
pub const gold: Color = :numbered(220)
pub const lime: Color = :numbered(149)
pub const coral: Color = :numbered(203)
pub const chili: Color = :numbered(160)
pub const denim: Color = :numbered(19)

// Styles of text.
pub const plain = Style { color: cream, background: night }
pub const muted = Style { ..plain, color: dust }
pub const bright = Style { ..plain, color: gold, bold: true }
pub const good = Style { ..plain, color: lime, bold: true }
pub const alarm = Style { ..plain, color: coral, bold: true }

// A picture with no background is drawn on whatever is under it.
pub data Sprite { top: Text, bottom: Text, color: Color, background: Color? = none }

pub table tile_sprite(tile: Tile) -> Sprite {
  :sand      => Sprite { top: "    ", bottom: " ˙  ", color: dust }
  :doorway   => Sprite { top: "░░░░", bottom: "░░░░", color: cream, background: mat }
  :wall      => Sprite { top: "─┬──", bottom: "─┴─┬", color: clay, background: adobe }
  :door      => Sprite { top: "┌──┐", bottom: "│ •│", color: mat, background: teal }
  :cactus    => Sprite { top: "▌▐▌▐", bottom: "▀▜▛▀", color: sage }
  :fence     => Sprite { top: "╂╂╂╂", bottom: "╂╂╂╂", color: wood }
  :post      => Sprite { top: "▄▄▄▄", bottom: " ██ ", color: bark }
  :panel     => Sprite { top: "╔╦╦╗", bottom: "╚╩╩╝", color: cream, background: denim }
  :shut_gate => Sprite { top: "┏><┓", bottom: "┗><┛", color: cream, background: wood }
  :open_gate => Sprite { top: "┏  ┓", bottom: "┗  ┛", color: wood }
}

// A post that's about to cut a clump.
pub const lit_post = Sprite { top: "▄▄▄▄", bottom: "!██!", color: cream, background: chili }

pub const letter = Sprite { top: `|\/|`, bottom: "|__|", color: chili, background: cream }

pub const keeper = Sprite { top: "▄██▄", bottom: "(••)", color: denim }

// A weed shows the next of these with each cell that it rolls.
pub const weeds: List<Sprite> = [
  Sprite { top: "⣰⢟⡽⣆", bottom: "⠹⣞⣵⠏", color: bark },
  Sprite { top: "⣰⢯⡻⣆", bottom: "⠹⣮⣳⠏", color: bark },
]

// The doorway shows through a weed that's at rest in it.
pub const doorway_weed = Sprite { top: "⣰⢟⡽⣆", bottom: "⠹░░⠏", color: bark }

pub fn Sprite.draw(self, edit frame: Frame, column: Int, row: Int, under: Color) {
  style = Style { color: @color, background: @background else under }
  frame.put(column, row, @top, style)
  frame.put(column, row + 1, @bottom, style)
}

pub fn fill_with_night(edit frame: Frame) {
  for row in 0..frame.rows { frame.put(0, row, " ".repeat(frame.columns), plain) }
}

pub fn arrow(wind: Wind) -> Str {
  (single, double) = match wind.toward {
    :north => ("↑", "⇑")
    :east => ("→", "⇒")
    :south => ("↓", "⇓")
    :west => ("←", "⇐")
  }

  if wind.is_gust { double } else { single }
}
