import ./drawing { yard_of }
import ./ground { Tile }
import ./random_maps { random_line }
import ./screen

fn frame_of(yard: Yard, size: (Int, Int), next: Wind? = none, scene: Scene = :at_rest) -> Frame {
  var frame = Frame.new(size)
  draw(edit frame, yard, next.map(wind => preview.of(yard, wind)), scene, Margins {})
  frame
}

fn picture(yard: Yard, size: (Int, Int), next: Wind? = none) -> List<Text> {
  frame_of(yard, size, next).text().lines().map(line => "{line.trim_end()}")
}

test "a yard is drawn with its sign, its weeds and its keeper" {
  expect picture(yard_of("### #D# KOY"), (12, 6)) == [
    "─┬───┬───┬──",
    "─POST OFFICE",
    "─┬──┌──┐─┬──",
    "─┴─┬│ •│─┴─┬",
    "▄██▄⣰⢟⡽⣆▌▐▌▐",
    "(••)⠹░░⠏▀▜▛▀",
  ]
}

test "the sign is left out where it would cover anything but a wall" {
  line = each("G## #D# KO.", "#_# #D# KO.", "##P #D# KO.", "###! #DD# KO..")
  next = Wind { toward: :south }
  screen.expect_yard(picture(yard_of(line), (28, 10), next).join("\n"), yard_of(line), next)
}

test "each tile has its own picture" {
  expect picture(yard_of("K._=!PGg"), (32, 2))
    == ["▄██▄    ░░░░╂╂╂╂▄▄▄▄╔╦╦╗┏><┓┏  ┓", "(••) ˙  ░░░░╂╂╂╂ ██ ╚╩╩╝┗><┛┗  ┛"]
}

test "the part of a clump that's over the edge is drawn in the margin" {
  var yard = yard_of("Koo")
  yard.blow(Wind { toward: :east })
  expect picture(yard, (20, 2))[0] == "    ▄██▄    ⣰⢟⡽⣆⣰⢯⡻⣆"
}

test "the preview lights a post that cuts, and points where weeds will roll" {
  lines = picture(yard_of("o!. o.K"), (12, 4), Wind { toward: :east })
  expect lines[1].starts_with("⠹⣞⣵⠏!██!") and lines[2] == "⣰⢯⡻⣆ →→ ▄██▄"
}

test "two posts that cut are both lit, and one that only stops a weed isn't" {
  lines = picture(yard_of("o!. o.K o!. ... o!."), (12, 10), Wind { toward: :east })
  expect [1, 5, 9].map(row => lines[row].contains("!██!")) == [true, true, false]
}

// The wind leaves some weeds in gateways and over the edge.
fn random_yard(seed: u64, blown: Wind) -> Yard {
  var yard = yard_of(random_line(seed, "......ooooooooO_!!!#Y=PGg"))
  yard.blow(blown)
  yard
}

test "any yard is drawn as it is, with an arrow wherever a weed is about to go" (
  seed: u64,
  winds: (Wind, Wind),
) {
  yard = random_yard(seed, winds.0)
  screen.expect_yard(picture(yard, (28, 14), winds.1).join("\n"), yard, winds.1)
}

test "all that's drawn of any yard can be seen, however few colors there are" (
  seed: u64,
  winds: (Wind, Wind),
) {
  yard = random_yard(seed, winds.0)
  screen.expect_legible(frame_of(yard, (28, 14), winds.1))
  screen.expect_legible(frame_of(yard, (28, 14), scene: :mid_roll(yard.weeds, winds.1)))
  screen.expect_legible(frame_of(yard, (28, 14), scene: :delivered))
}

// The style at the top left of each weed, in reading order.
fn weed_styles(line: Str) -> List<Style> {
  yard = yard_of(line)
  frame = frame_of(yard, size_of(yard.ground, Margins {}), Wind { toward: :east })
  var styles = List<Style>()
  for row in frame.runs() {
    for run in row { styles.grow_by(run.text.count("⣰"), run.style) }
  }

  styles
}

test "a weed's background says whether it's loose, hooked or in the doorway" {
  expect weed_styles("o.oO.OK").map(style => style.background)
    == [art.sand, art.dust, art.mat, art.mat]
}

test "only the weeds that a post tears off are red" {
  expect weed_styles("oo! o.K").map(style => style.color) == [art.chili, art.bark, art.bark]
}

test "with 16 colors, a weed that a post tears off and a gust's arrows can still be seen" {
  (line, next) =
    each(("o!. o.K", Wind { toward: :east }), ("o.K", Wind { toward: :east, is_gust: true }))
  yard = yard_of(line)
  frame = frame_of(yard, size_of(yard.ground, Margins {}), next)
  seen = screen.visible_text(frame, :ansi16)
  expect (seen.count("⣰"), seen.contains("⇒⇒")) == (yard.weeds.size, next.is_gust)
}

test "a weed that rolls out of the doorway doesn't take it along" {
  yard = yard_of("KO.")
  frame = frame_of(yard, (12, 2), scene: :mid_roll(yard.weeds, Wind { toward: :east }))
  expect frame.text().lines()[1].trim_end() == "(••)░░⠹⣮⣳⠏"
}

test "a letter doesn't cover a keeper who stands in the doorway" {
  var yard = yard_of("K__")
  yard.act(:step(:east))
  expect frame_of(yard, (12, 2), scene: :delivered).text().lines()[0] == `    ▄██▄|\/|`
}

test "every picture fills one cell, and no two are alike without color" {
  sprites = Tile.all.map(art.tile_sprite)
    + art.weeds
    + [art.doorway_weed, art.keeper, art.lit_post, art.letter]
  expect sprites.all(
    sprite => tui.display_width(sprite.top) == cell_columns
      and tui.display_width(sprite.bottom) == cell_columns
  )
  expect Set.of(sprites.map(sprite => sprite.top + sprite.bottom)).size == sprites.size
}

fn is_braille(symbol: Char) -> Bool { symbol is '⠁'..='⣿' }

test "without color, a weed at rest in a doorway looks like a weed, but like none elsewhere" (
  seed: u64,
  winds: (Wind, Wind),
) {
  var yard = yard_of(random_line(seed, "....ooooOOOO_!!#Yg"))
  yard.blow(winds.0)
  still = frame_of(yard, (28, 14), winds.1)
  rolling = frame_of(yard, (28, 14), scene: :mid_roll(yard.weeds, winds.1))

  // A weed that's held is at rest even while the others roll.
  var in_doorway = Set<List<Char>>(), elsewhere = Set<List<Char>>()
  for (frame, weeds) in [
    (still, yard.weeds),
    (rolling, wind.held(yard.ground, yard.weeds, winds.1)),
  ] {
    text = screen.visible_text(frame, :no_color)
    for weed in weeds {
      seen = screen.picture_at(text, yard, weed)
      expect seen.count(is_braille) > seen.size / 2
      edit pictures = if yard.ground.tiles.get(weed) == :doorway { in_doorway } else { elsewhere }
      _ = pictures.add(seen)
    }
  }

  expect in_doorway.intersection(elsewhere).is_empty()
}
