import random
import ./driver { Driver, built_in, from_file, game_after, render_in, screen_after }
import ./grid { Cell }
import ./levels
import ./moves { every_move, has_just_broken, random_move }
import ./samples { long_tail, porch, twin }
import ./screen { expect_yard, picture_at, winds_shown, words_of }
import ./solutions { LevelIndex }
import ./wind { Wind }

fn warns_of_a_break(screen: Str) -> Bool {
  "⇑⇒⇓⇐".char_list().any(gust => screen.contains("Winds  {gust}!"))
    or screen.contains(art.lit_post.bottom)
}

fn weed_row(screen: Str) -> Int? { screen.lines().find_where(line => line.contains("⣰")) }

// The row and the column of each weed's top left corner, in a window with no legend.
fn weed_corners(screen: Str) -> List<(Int, Int)> {
  var corners = List<(Int, Int)>()
  for row, line in screen.lines() {
    for column, symbol in line.char_list() {
      if symbol == '⣰' { corners.push((row, column)) }
    }
  }

  corners
}

// Returns how many rows and columns each weed has moved on the screen, partway through a turn.
fn halfway_shifts(index: LevelIndex, earlier: Str, key: Str) -> List<(Int, Int)> {
  var driver = Driver(built_in(index), (60, 24))
  driver.press(earlier)
  before = weed_corners(driver.render_after_roll())
  driver.press(key)
  halfway = weed_corners(driver.render())
  List.filled_by(before.size, at => (halfway[at].0 - before[at].0, halfway[at].1 - before[at].1))
}

// The row and the column at which some text first shows.
fn place_of(screen: Str, text: Str) -> (Int, Int) {
  row = screen.lines().find_where(line => line.contains(text)) else panic("{text} isn't shown")
  (row, screen.lines()[row].cut_text(text).0.char_count())
}

// The page at rest

test "every turn shows the yard as it is, and the winds that are still to blow" (seed: u64) {
  set_time_limit(120s)  // Each run plays all the levels.
  var driver = Driver(App.new()), rng = random.new(seed)
  for index, level in levels.all {
    driver.app.open(index)
    winds = level.start().winds
    while driver.app.game.outcome() is none {
      screen = driver.render_after_roll()
      to_come = winds[driver.app.game.past.size..]
      expect winds_shown(screen) == to_come and screen.contains("mail in {to_come.size} turn")
      expect_yard(screen, driver.app.game.yard, to_come[0])
      if rng.below(8) == 0 { driver.app.undo() } else { driver.app.play(random_move(edit rng)) }
    }
  }
}

test "without color, the screen shows which weed is in the doorway, until it rolls out" {
  expect screen_after(from_file(twin("..Oo...")), "")
    != screen_after(from_file(twin("..oO...")), "")
  (row, door_x, sand_x) = each(("..Oo...", 2, 3), ("..oO...", 3, 2))
  on_sand = art.weeds.map(sprite => (sprite.top + sprite.bottom).char_list())
  yard = from_file(twin(row)).game.yard
  before = screen_after(from_file(twin(row)), "")
  expect not on_sand.has(picture_at(before, yard, Cell { x: door_x, y: 2 }))
  expect on_sand.has(picture_at(before, yard, Cell { x: sand_x, y: 2 }))
  rolled = screen_after(from_file(twin(row)), " ")
  expect on_sand.has(picture_at(rolled, yard, Cell { x: each(2, 3), y: 3 }))
  expect picture_at(rolled, yard, Cell { x: door_x, y: 2 }) == "░".repeat(8).char_list()
}

test "letters land in the doorway after a win, and only then" {
  expect screen_after(built_in(0), " wd ").count(art.letter.top) == 2
  expect screen_after(built_in(0), each(" wd", "    ")).count(art.letter.top) == 0
}

test "a lesson has two rows, and ends in an ellipsis if it needs more" {
  lesson = "Keep it out." + " Keep it out.".repeat(9)
  app = from_file(porch.replace("Keep it out.", lesson))
  expect words_of(render_in((80, 30), app)).contains(lesson)
  narrow = render_in((40, 30), app)
  rows = narrow.lines().filter(line => line.contains("Keep it out"))
  expect rows.size == 2 and rows[1].trim() == "Keep it out. Keep it out. Keep it out…"
}

test "the keys fit on the last row" {
  expect screen_after(built_in(0), "").lines()[23].trim()
    == "←↑↓→ step  Space wait  E use  U undo  R retry  H hint  L list  ? rules  Q quit"
}

// Weeds on their way

test "a weed is drawn halfway, and then settles" {
  var driver = Driver(built_in(0), (50, 24))
  start = weed_row(driver.render()) else panic("no weed is drawn")
  driver.press(" ")
  expect weed_row(driver.render()) == start + 1
  driver.advance(roll_time)
  expect weed_row(driver.render()) == start + 2
}

test "a weed on its way is drawn in the wind that has just blown" {
  // The first wind blew south, and this one blows west. A cactus holds two of the weeds.
  expect halfway_shifts(1, "w", "d") == [(0, 0), (0, 0), (0, -2), (0, -2)]
}

test "a weed isn't drawn rolling into a keeper who has just stepped in its way" {
  expect halfway_shifts(0, " w", "d") == [(0, 0), (0, 0)]
}

test "the preview comes back, even if a turn is undone and played again as a roll ends" {
  var driver = Driver(built_in(0))
  driver.press(" ")
  _ = driver.render()
  driver.advance(each(roll_time / 2, roll_time))
  driver.press("u ")
  expect_yard(driver.render_after_roll(), driver.app.game.yard, Wind { toward: :south })
}

test "a map with a margin on one side stays in its place while weeds roll, and after a win" {
  var driver = Driver(from_file(long_tail), (80, 30))
  (row, column) = place_of(driver.render(), "┌──┐")
  for key in [" ", " ", "d", "d", "d", " "] {
    driver.press(key)
    expect place_of(driver.render(), "┌──┐") == (row, column)
    expect place_of(driver.render_after_roll(), "┌──┐") == (row, column)
  }

  expect place_of(driver.render(), art.letter.top) == (row + 2, column)
}

// The warning before a clump breaks

test "the first post and the first gust are announced, and do break a clump" {
  expect screen_after(built_in(7), "").contains("The lit post")
    and has_just_broken(game_after(built_in(7), "dd"))
  expect screen_after(built_in(8), "aw w ").contains("A gust is next")
    and has_just_broken(game_after(built_in(8), "aw w  "))
}

test "a post that's about to cut is lit even while the last wind's weeds are rolling" {
  var driver = Driver(built_in(7))
  driver.press("d")
  screen = driver.render()
  expect driver.app.is_mid_roll and screen.contains(art.lit_post.bottom)
}

test "whatever the keeper does, and however soon, a clump breaks only at a shown gust or lit post" (
  seed: u64,
) {
  set_time_limit(120s)  // Each run plays all the levels.
  var driver = Driver(App.new()), rng = random.new(seed)
  for index in 0..levels.all.size {
    driver.app.open(index)
    while driver.app.game.outcome() is none {
      // The next key may come while the weeds are rolling, or once they're at rest.
      screens = [driver.render(), driver.render_after_roll()]
      was_warned = screens.all(screen => warns_of_a_break(screen))
      for move in every_move {
        var game = copy driver.app.game
        game.play(move) catch _ { continue }
        expect was_warned or not has_just_broken(game)
      }

      driver.app.play(random_move(edit rng))
    }
  }
}
