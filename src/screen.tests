// Reads a drawn screen as the player would, to compare it with the position that it stands for.
import colors { ColorSupport }
import extra/tui { Frame }
import ./art { Sprite }
import ./game { Game }
import ./grid { Cell }
import ./preview
import ./wind { Wind }
import ./yard { Yard }

// This is written out here, and doesn't call `art.arrow`, so that a slip there is caught.
pub table wind_of(arrow: Char) -> Wind? {
  '↑'  => Wind { toward: :north }
  '→'  => Wind { toward: :east }
  '↓'  => Wind { toward: :south }
  '←'  => Wind { toward: :west }
  '⇑'  => Wind { toward: :north, is_gust: true }
  '⇒'  => Wind { toward: :east, is_gust: true }
  '⇓'  => Wind { toward: :south, is_gust: true }
  '⇐'  => Wind { toward: :west, is_gust: true }
  else => none
}

pub fn winds_shown(screen: Str) -> List<Wind> {
  (_, after_label) = screen.cut_text("Winds")
  (arrows, _) = (after_label else "").cut_text("mail")
  arrows.char_list().filter_map(wind_of)
}

// The message under the map, at 80 by 24.
pub fn status_line(screen: Str) -> Text { screen.lines()[22].trim() }

// The words in reading order, with one space between each and the next.
pub fn words_of(screen: Str) -> Text { screen.words().list().join(" ") }

// Whether all of the text can be read, wherever its rows break.
pub fn shows_whole(screen: Str, text: Str) -> Bool {
  screen.words().list().join("").contains(text.words().list().join(""))
}

pub fn shows_map(screen: Str) -> Bool { screen.contains(art.keeper.bottom) }

// Counts the top left and the bottom right corners of weeds. The legend has a weed too, which a
// short window may cut in half.
pub fn expect_every_weed(screen: Str, game: Game) {
  expect screen.count("⣰") == game.yard.weeds.size + screen.count("Tumbleweed")
  expect screen.count("⠏") == game.yard.weeds.size + screen.count("hooks onto")
}

// Sends a frame to a terminal that has only these colors, and returns what can be read there. A
// character that comes out in the color of its background is a blank.
pub fn visible_text(frame: Frame, palette: ColorSupport) -> Text {
  var display = tui.Display.new(tui.Modes { palette })
  var terminal = tui.Pane.new(frame.columns, frame.rows, 0)
  _ = terminal.push(display.draw(frame))
  terminal.frame(0).runs().map(row => "{row.map(visible_part).join("").trim_end()}").join("\n")
}

fn visible_part(run: tui.Run) -> Text {
  is_hidden = run.style.color == run.style.background and run.style.color != :usual
  if is_hidden { " ".repeat(run.text.char_count()) } else { run.text }
}

// Checks that no terminal loses a character to its background.
pub fn expect_legible(frame: Frame) {
  for palette in [ColorSupport.ansi16, :ansi256] {
    expect visible_text(frame, palette) == visible_text(frame, :no_color)
  }
}

// A screen's characters, and where the map's top left corner is among them.
type Screen { lines: List<List<Char>>, column: Int, row: Int }

// Finds the map by its keeper. The legend has one too, but that's further right.
fn Screen.new(text: Str, keeper: Cell) -> Screen {
  lines = text.lines().map(line => line.char_list())
  var keepers = List<(Int, Int)>()
  for row, line in lines {
    for column, symbol in line {
      if symbol == '(' and line.get(column + 1) == '•' { keepers.push((column, row - 1)) }
    }
  }

  (column, row) = keepers.min() else panic("no keeper is drawn")
  Screen { lines, column: column - 4 * keeper.x, row: row - 2 * keeper.y }
}

// A cell's top four characters, and then its bottom four.
fn Screen.picture(self, cell: Cell) -> List<Char> {
  List.filled_by(8, at => {
    line = @lines.get(@row + 2 * cell.y + at / 4) else return ' '
    line.get(@column + 4 * cell.x + at % 4) else ' '
  })
}

pub fn picture_at(text: Str, yard: Yard, cell: Cell) -> List<Char> {
  Screen.new(text, yard.ground.keeper).picture(cell)
}

// Arrows are drawn over a picture, so they're let through here.
fn is_picture_of(picture: [Char], sprite: Sprite) -> Bool {
  for at, symbol in (sprite.top + sprite.bottom).char_list() {
    if picture[at] != symbol and wind_of(picture[at]) is none { return false }
  }

  true
}

fn sprites_for(yard: Yard, lit_posts: [Cell], cell: Cell) -> List<Sprite> {
  if cell == yard.ground.keeper { return [art.keeper] }
  if yard.weeds.has(cell) {
    return if yard.ground.tiles.get(cell) == :doorway { [art.doorway_weed] } else { art.weeds }
  }

  if lit_posts.has(cell) { return [art.lit_post] }
  tile = yard.ground.tiles.get(cell)
    else return [Sprite { top: "    ", bottom: "    ", color: art.night }]
  [art.tile_sprite(tile)]
}

// Checks each cell of the map, and of a margin around it: what's there, whether it's lit, and that
// it has the next wind's arrows just if a weed will newly enter it.
pub fn expect_yard(text: Str, yard: Yard, next: Wind, margin: Size = 1) {
  screen = Screen.new(text, yard.ground.keeper)
  lit_posts = preview.of(yard, next).cutting_posts(yard)
  rolled = wind.roll(yard.ground, yard.weeds, next)
  corner = yard.ground.tiles.keys().last() else panic("a map has cells")
  for y in -margin..=corner.y + margin {
    for x in -margin..=corner.x + margin {
      cell = Cell { x, y }
      picture = screen.picture(cell)
      is_entered = rolled.has(cell) and not yard.weeds.has(cell)
      expect (cell, picture.filter_map(wind_of))
        == (cell, List.filled(if is_entered { 2 } else { 0 }, next))

      // The sign covers the bottom half of the wall above the door.
      if yard.ground.tiles.get(cell) == :wall {
        expect picture[..4] == art.tile_sprite(:wall).top.char_list()
      } else {
        expect sprites_for(yard, lit_posts, cell).any(sprite => is_picture_of(picture, sprite))
      }
    }
  }
}
