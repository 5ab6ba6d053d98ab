import random
import ./driver {
  Driver, after, built_in, from_file, game_after, keys_for, left, render_in, right, screen_after,
}
import ./grid { Cell }
import ./levels
import ./moves { every_move, has_just_broken, random_move }
import ./preview
import ./samples { borrowed, long_tail, porch, twin }
import ./screen {
  expect_legible, expect_yard, picture_at, shows_map, status_line, winds_shown, words_of,
}
import ./solutions { LevelIndex, winning_moves }
import ./yard { Move }

test "every level fits the screen, and can be won from the keyboard" {
  index = each(0..levels.all.size)
  level = levels.all[index]
  expect screen_after(built_in(index), "").contains("POST OFFICE")
  expect words_of(screen_after(built_in(index), "")).contains(level.lesson)
  expect screen_after(built_in(index), keys_for(winning_moves(index))).contains("Delivered!")
}

test "the forecast shows every wind to come, and loses one each turn" {
  expect screen_after(built_in(8), "").contains("Winds  ↑  ↑  ↑  →  →  ⇒! ↓  mail in 7 turns")
  expect screen_after(built_in(8), "      ").contains("Winds  ↓  mail in 1 turn")
}

test "the next wind is the one that's highlighted" {
  var driver = Driver(built_in(0))
  driver.press("  ")
  expect driver.render_highlight() == "↑"
}

test "every turn shows the yard as it is, and the winds that are still to blow" (seed: u64) {
  set_time_limit(120s)  // Each run plays all the levels.
  var driver = Driver(App.new()), rng = random.new(seed)
  for index, level in levels.all {
    driver.app.open(index)
    winds = level.start().winds
    while driver.app.game.outcome() is none {
      screen = driver.render_after_roll()
      to_come = winds[driver.app.game.past.size..]
      expect winds_shown(screen) == to_come and screen.contains("mail in {to_come.size} turn")
      expect_yard(screen, driver.app.game.yard, to_come[0])
      if rng.below(8) == 0 { driver.app.undo() } else { driver.app.play(random_move(edit rng)) }
    }
  }
}

test "the preview comes back, even if a turn is undone and played again as a roll ends" {
  var driver = Driver(built_in(0))
  driver.press(" ")
  _ = driver.render()
  driver.advance(each(roll_time / 2, roll_time))
  driver.press("u ")
  expect_yard(driver.render_after_roll(), driver.app.game.yard, Wind { toward: :south })
}

test "a refused move says why, until the next key" {
  expect screen_after(built_in(1), "a").contains("Too prickly")
    and game_after(built_in(1), "a").past.is_empty()
  expect not screen_after(built_in(1), "a ").contains("Too prickly")
}

fn warns_of_a_break(screen: Str) -> Bool {
  "⇑⇒⇓⇐".char_list().any(gust => screen.contains("Winds  {gust}!"))
    or screen.contains(art.lit_post.bottom)
}

test "whatever the keeper does, and however soon, a clump breaks only at a shown gust or lit post" (
  seed: u64,
) {
  set_time_limit(120s)  // Each run plays all the levels.
  var driver = Driver(App.new()), rng = random.new(seed)
  for index in 0..levels.all.size {
    driver.app.open(index)
    while driver.app.game.outcome() is none {
      // The next key may come while the weeds are rolling, or once they're at rest.
      screens = [driver.render(), driver.render_after_roll()]
      was_warned = screens.all(screen => warns_of_a_break(screen))
      for move in every_move {
        var game = copy driver.app.game
        game.play(move) catch _ { continue }
        expect was_warned or not has_just_broken(game)
      }

      driver.app.play(random_move(edit rng))
    }
  }
}

test "a post that's about to cut is lit even while the last wind's weeds are rolling" {
  var driver = Driver(built_in(7))
  driver.press("d")
  screen = driver.render()
  expect driver.app.is_mid_roll and screen.contains(art.lit_post.bottom)
}

test "the first post and the first gust are announced, and do break a clump" {
  expect screen_after(built_in(7), "").contains("The lit post")
    and has_just_broken(game_after(built_in(7), "dd"))
  expect screen_after(built_in(8), "aw w ").contains("A gust is next")
    and has_just_broken(game_after(built_in(8), "aw w  "))
}

test "the status line follows the doorway as it clears and fills again" {
  expect status_line(screen_after(built_in(0), "")) == "Clear the doorway before the mail arrives."
  expect status_line(screen_after(built_in(0), " "))
    == "The doorway is clear. Keep it so until the mail comes."
  expect status_line(screen_after(built_in(0), "    ")).starts_with("The doorway is buried")
}

// The first words that the status line should have, worked out from the position.
fn expected_status(game: Game) -> Str {
  yard = game.yard
  is_buried = yard.weeds.any(weed => yard.ground.tiles.get(weed) == :doorway)
  next = game.forecast().first()
    else return if is_buried { "The doorway is buried" } else { "Delivered!" }
  if next.is_gust { return "A gust is next!" }
  if not preview.of(yard, next).cutting_posts(yard).is_empty() { return "The lit post will cut" }
  if is_buried { "Clear the doorway" } else { "The doorway is clear" }
}

test "the status line is true on every turn, on the way to a win or a loss" {
  index = each(0..levels.all.size)
  solution = winning_moves(index)
  moves = if each(true, false) { solution } else { List.filled(solution.size, Move.wait) }
  for turns in 0..=moves.size {
    (app, screen) = after(built_in(index), keys_for(moves[..turns]))
    expect app.game.past.size == turns
    expect status_line(screen).starts_with(expected_status(app.game))
  }
}

test "each refusal is put in its own words" {
  expect status_line(screen_after(built_in(0), "s")) == "The keeper can't leave the yard."
  expect status_line(screen_after(built_in(1), "d")) == "Something is in the way."
  expect status_line(screen_after(built_in(0), "ed"))
    == "There's no gate there, and no panel in hand."
  expect status_line(screen_after(built_in(11), "dew")) == "A panel only stands in bare sand."
}

test "the legend explains only what's in the level" {
  expect screen_after(built_in(0), "").contains("Doorway")
  expect screen_after(built_in(11), "").contains(each("Gate", "Panel", "Post"))
  expect not screen_after(built_in(0), "").contains(each("Gate", "Panel", "Post"))
  expect screen_after(built_in(each(5, 6)), "").contains("Panel")
}

test "the legend has each name beside its own picture" {
  expect screen_after(built_in(11), "").contains(
    each("▄██▄ You", "⣰⢟⡽⣆ Tumbleweed", "░░░░ Doorway", "┏><┓ Gate", "╔╦╦╗ Panel", "▄▄▄▄ Post")
  )
}

test "the legend gives way to the margin where weeds hang over the edge" {
  columns = each(77, 78)
  expect render_in((columns, 24), built_in(11)).contains("stop weeds") == (columns == 78)
}

test "the screen says when the keeper is carrying a panel" {
  expect screen_after(built_in(5), "").contains("carrying 1 panel")
  expect not screen_after(built_in(5), "ed").contains("carrying")
}

test "all of each page can be seen, however few colors there are" {
  var driver = Driver(built_in(levels.all.size - 1))
  driver.press(each("", "?", "l", "e", "h", "        "))
  expect_legible(driver.render_frame())
}

test "the keys fit on the last row" {
  expect screen_after(built_in(0), "").lines()[23].trim()
    == "←↑↓→ step  Space wait  E use  U undo  R retry  H hint  L list  ? rules  Q quit"
}

fn weed_row(screen: Str) -> Int? { screen.lines().find_where(line => line.contains("⣰")) }

test "a weed is drawn halfway, and then settles" {
  var driver = Driver(built_in(0), (50, 24))
  start = weed_row(driver.render()) else panic("no weed is drawn")
  driver.press(" ")
  expect weed_row(driver.render()) == start + 1
  driver.advance(roll_time)
  expect weed_row(driver.render()) == start + 2
}

// The row and the column of each weed's top left corner, in a window with no legend.
fn weed_corners(screen: Str) -> List<(Int, Int)> {
  var corners = List<(Int, Int)>()
  for row, line in screen.lines() {
    for column, symbol in line.char_list() {
      if symbol == '⣰' { corners.push((row, column)) }
    }
  }

  corners
}

// Returns how many rows and columns each weed has moved on the screen, partway through a turn.
fn halfway_shifts(index: LevelIndex, earlier: Str, key: Str) -> List<(Int, Int)> {
  var driver = Driver(built_in(index), (60, 24))
  driver.press(earlier)
  before = weed_corners(driver.render_after_roll())
  driver.press(key)
  halfway = weed_corners(driver.render())
  List.filled_by(before.size, at => (halfway[at].0 - before[at].0, halfway[at].1 - before[at].1))
}

test "a weed on its way is drawn in the wind that has just blown" {
  // The first wind blew south, and this one blows west. A cactus holds two of the weeds.
  expect halfway_shifts(1, "w", "d") == [(0, 0), (0, 0), (0, -2), (0, -2)]
}

test "a weed isn't drawn rolling into a keeper who has just stepped in its way" {
  expect halfway_shifts(0, " w", "d") == [(0, 0), (0, 0)]
}

test "letters land in the doorway after a win, and only then" {
  expect screen_after(built_in(0), " wd ").count(art.letter.top) == 2
  expect screen_after(built_in(0), each(" wd", "    ")).count(art.letter.top) == 0
}

test "any keys can be typed in a window of any size" (choices: List<u8>, columns: u8, rows: u8) {
  typed = ["w", "a", "s", "d", " ", "f", "e", "u", "r", "h", "l", "?", "\r", "\x1b", "x"]
  var driver = Driver(App.new(), (Int(columns) / 2, Int(rows) / 6))
  for choice in choices {
    driver.press(typed[choice % typed.size])
    _ = driver.render()
    expect driver.app.game.winds == driver.app.level().start().winds
  }
}

test "a file's level has its own count, name, lesson and hints, and can be the last stop" {
  screen = screen_after(from_file(porch), "h")
  expect screen.contains("1/1  Porch") and screen.contains("Keep it out.")
  expect status_line(screen) == "Hint: step right."
  expect status_line(screen_after(from_file(porch), "{right}{right}{right} {each("", "\r", "h")}"))
    == "Delivered! That was the last stop on the route."
}

// The row and the column at which some text first shows.
fn place_of(screen: Str, text: Str) -> (Int, Int) {
  row = screen.lines().find_where(line => line.contains(text)) else panic("{text} isn't shown")
  (row, screen.lines()[row].cut_text(text).0.char_count())
}

test "a map with a margin on one side stays in its place while weeds roll, and after a win" {
  var driver = Driver(from_file(long_tail), (80, 30))
  (row, column) = place_of(driver.render(), "┌──┐")
  for key in [" ", " ", "d", "d", "d", " "] {
    driver.press(key)
    expect place_of(driver.render(), "┌──┐") == (row, column)
    expect place_of(driver.render_after_roll(), "┌──┐") == (row, column)
  }

  expect place_of(driver.render(), art.letter.top) == (row + 2, column)
}

test "lifting a panel leaves the map and the count in sight, however wide the name" {
  file = borrowed.replace("Borrowed", "郵".repeat(24))
  screen = screen_after(from_file(file), left)
  expect shows_map(screen) and screen.contains("carrying 1 panel")
  expect screen.contains("mail in 3 turns")
  expect screen_after(from_file(file), "{left}u").contains("mail in 4 turns")
}

test "soft hyphens in a name don't push the count of panels out of sight" {
  var app = from_file(borrowed.replace("Borrowed", "\u{ad}".repeat(11)))
  app.walk(:west)
  expect render_in((each(48..=60), 30), app).contains("carrying 1 panel")
}

test "without color, the screen shows which weed is in the doorway, until it rolls out" {
  expect screen_after(from_file(twin("..Oo...")), "")
    != screen_after(from_file(twin("..oO...")), "")
  (row, door_x, sand_x) = each(("..Oo...", 2, 3), ("..oO...", 3, 2))
  on_sand = art.weeds.map(sprite => (sprite.top + sprite.bottom).char_list())
  yard = from_file(twin(row)).game.yard
  before = screen_after(from_file(twin(row)), "")
  expect not on_sand.has(picture_at(before, yard, Cell { x: door_x, y: 2 }))
  expect on_sand.has(picture_at(before, yard, Cell { x: sand_x, y: 2 }))
  rolled = screen_after(from_file(twin(row)), " ")
  expect on_sand.has(picture_at(rolled, yard, Cell { x: each(2, 3), y: 3 }))
  expect picture_at(rolled, yard, Cell { x: door_x, y: 2 }) == "░".repeat(8).char_list()
}
