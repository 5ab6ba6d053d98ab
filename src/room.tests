// The room that a level needs, and what happens in a window that hasn't got it.
import random
import ./app { App, Mode }
import ./board
import ./driver { Driver, built_in, from_file, left, open_level, render_in, right, route_of }
import ./grid { Cell }
import ./level { Level }
import ./levels
import ./moves { random_move }
import ./random_maps { random_overhanging_level }
import ./route { Route }
import ./samples { borrowed, long_tail, porch, wide_wait }
import ./screen { expect_every_weed, expect_yard, shows_map, shows_whole, winds_shown }
import ./solutions { LevelIndex }
import ./wind { Wind }

const keys_in_play: List<Text> = ["w", "a", "s", "d", " ", "f", "e", "e", "u", "r", "h", "h"]

// Half of these are as long as a name may be.
fn any_name(edit rng: random.Rng) -> Text {
  symbols = ["郵", "Name of-", "郵a ", "🌵é\u{301}"][rng.below(4)].char_list()
  var name = "M"
  for _ in 0..min(rng.below(46), 23) { name.push_char(symbols[rng.below(symbols.size)]) }
  name
}

// Opens one of the twelve, a level of many winds, one with a panel to lift, or a very small one.
fn open_any_level(edit rng: random.Rng) -> App {
  route = match rng.below(4) {
    0 => Route.built_in()
    1 => route_of(wide_wait)
    2 => route_of(borrowed.replace("Borrowed", any_name(edit rng)))
    else =>
      Route.checked([Level { ..random_overhanging_level(edit rng), name: any_name(edit rng) }])
  }

  open_level(route, rng.below(route.stops.size))
}

// A width from the least that the level's map needs to a little over 80.
fn any_width(app: App, edit rng: random.Rng) -> Int {
  least = board.size_of(app.game.yard.ground, app.margins()).0 + 2
  least + rng.below(if rng.below(2) == 0 { 12 } else { max(84 - least, 1) })
}

// The shortest window of this width that shows the map as the game stands.
fn least_height(app: App, columns: Int) -> Int {
  var rows = board.size_of(app.game.yard.ground, app.margins()).1
  while not shows_map(render_in((columns, rows), app)) { rows += 1 }
  rows
}

// Which windows show the map

test "a window that's too small for the map says so" {
  expect render_in((30, 12), built_in(0)).contains("Make the window larger")
}

test "a window too narrow for one row of its warning still shows all of it" {
  screen = render_in((each(8..23), 24), built_in(0))
  expect ["Make", "the", "window", "larger."].all(word => screen.contains(word))
}

test "a window that just fits the map shows it" {
  expect render_in(each((46, 24), (80, 20)), built_in(levels.all.size - 1)).contains("POST OFFICE")
}

test "Porch needs the windows that README.md says" {
  app = from_file(porch)
  expect [80, 50, 30].map(columns => least_height(app, columns)) == [16, 18, 22]
  expect not shows_map(render_in((29, 60), app))
}

test "a window shows either the whole map and the whole forecast, or that it's too small" {
  app = built_in(each(0, levels.all.size - 1))
  for columns in 23..=80 {
    for rows in 1..=24 {
      screen = render_in((columns, rows), app)
      if screen.contains("Make the window larger.") { continue }
      expect (columns, rows, winds_shown(screen)) == (columns, rows, app.game.winds)
      expect screen.contains("POST OFFICE")
      expect_yard(screen, app.game.yard, app.game.winds[0], margin: 0)
    }
  }
}

// Keys in a window that's too small

test "keys don't play a turn in a window that's too small for the map" {
  var driver = Driver(built_in(7), (40, 12))
  driver.press("dd")
  expect driver.render().contains("Make the window larger.")
  expect driver.app.game.past.is_empty()
}

test "a window that's too small for the map still leads to the list and the rules, and quits" {
  var driver = Driver(built_in(7), (40, 12))
  (key, mode) = each(("l", Mode.choosing(7)), ("?", :reading_rules), ("q", :playing))
  driver.press(key)
  _ = driver.render()
  expect driver.app.mode == mode and driver.has_quit() == (key == "q")
}

test "a key that's typed ahead is played just if the level that it's for fits the window" {
  (next_level, turns) = each(("w", 1), ("s", 0))  // Level 8 fits, and level 10 doesn't.
  var driver = Driver(built_in(8), (80, 18))
  driver.press("l{next_level}\r ")
  _ = driver.render()
  expect driver.app.level_index != 8 and driver.app.game.past.size == turns
}

test "however the window is resized, a key changes the game only if the map was on the screen" (
  index: LevelIndex,
  seed: u64,
) {
  typed = ["w", "a", "s", "d", " ", "f", "e", "u", "r", "h", "?", "\r", "\x1b"]
  var driver = Driver(built_in(index)), rng = random.new(seed)
  for _ in 0..40 {
    if rng.below(3) == 0 { driver.resize((30 + rng.below(51), 12 + rng.below(13))) }
    is_map_shown = driver.render().contains("POST OFFICE")
    before = driver.app.game
    key = typed[rng.below(typed.size)]
    is_a_wait = key == " " and driver.app.mode is :playing and before.outcome() is none
    driver.press(key)
    _ = driver.render()
    if not is_map_shown {
      expect driver.app.game == before
    } else if is_a_wait {
      expect driver.app.game.past.size == before.past.size + 1
    }
  }
}

// Room for weeds beyond the edge

test "a file's level waits for a window with room for every weed that may go over the edge" {
  (size, fits) = each(((80, 20), false), ((80, 25), false), ((80, 26), true), ((80, 40), true))
  var driver = Driver(from_file(long_tail), size)
  driver.press("  {right}")
  screen = driver.render_after_roll()
  expect screen.contains("Make the window larger.") == not fits
  expect driver.app.game.past.size == if fits { 3 } else { 0 }
  if fits {
    expect every y in 6..=9 { driver.app.game.yard.weeds.has(Cell { x: 6, y }) }
    expect_every_weed(screen, driver.app.game)
  }

  // Only this window has room for three cells on every side.
  if size.1 == 40 {
    expect_yard(screen, driver.app.game.yard, Wind { toward: :north }, margin: 3)
  }
}

test "in any window where a file's level can be played, every weed is in sight" (seed: u64) {
  set_time_limit(120s)
  var rng = random.new(seed)
  var driver = Driver(open_level(Route.checked([random_overhanging_level(edit rng)]), 0))
  for _ in 0..8 {
    // The window is about as small as the level needs, or about as small as the legend does.
    (map_columns, _) = board.size_of(driver.app.game.yard.ground, driver.app.margins())
    columns = max(map_columns + 1 + rng.below(3) + 32 * rng.below(2), 24)
    driver.resize(
      (columns, least_height(driver.app, max(columns, map_columns + 2)) - 1 + rng.below(4))
    )
    screen = driver.render_after_roll()
    if not screen.contains("Make the window larger.") { expect_every_weed(screen, driver.app.game) }

    driver.app.play(random_move(edit rng))
  }
}

// Room for the message

test "a narrow window shows the whole of an ending and of a hint, with the map" {
  (file, columns, turns) = each((wide_wait, 38, 16), (porch, 30, 4))
  var driver = Driver(App.new(route_of(file)), (columns, 24))
  for (typed, message) in [
    (" ", "Clear the doorway before the mail arrives."),
    ("f", "The doorway is buried, and the mail rides on. U undoes, and R tries again."),
    ("h", "Hint: this try can't be won. Undo {turns} turns."),
  ] {
    driver.press(typed)
    screen = driver.render_after_roll()
    expect shows_map(screen) and shows_whole(screen, message)
  }
}

test "a window that shows the map shows all that a wide one has on its status line" (seed: u64) {
  set_time_limit(120s)
  var rng = random.new(seed), wide = Driver(open_any_level(edit rng), (200, 60))
  columns = any_width(wide.app, edit rng)
  least = least_height(wide.app, columns)
  for _ in 0..20 {
    wide.press(keys_in_play[rng.below(keys_in_play.size)])
    message = wide.render().lines()[58]
    screen = render_in((columns, least + rng.below(3)), wide.app)
    expect not message.is_blank()
    if shows_map(screen) { expect shows_whole(screen, message) }
  }
}

// The same room from the first turn to the last

test "at 50 columns, a level is in sight throughout, or not from the start" {
  rows = each(12..=30)
  var driver = Driver(App.new(route_of(borrowed)), (50, rows))
  driver.press(" ")
  fits = shows_map(driver.render())
  expect fits or rows < 30
  for key in [left, "f", "h", "r"] {
    driver.press(key)
    screen = driver.render_after_roll()
    expect (shows_map(screen), screen.contains("Make the window larger.")) == (fits, not fits)
    if fits and key == left { expect screen.contains("carrying 1 panel") }
  }
}

test "a window has room for a level once the mail has come just if it has at the start" {
  size = (50, each(12..=30))
  var driver = Driver(from_file(wide_wait))
  fits = shows_map(render_in(size, driver.app))
  driver.press("f")
  expect driver.render().contains("The mail is here.")
  driver.resize(size)
  expect shows_map(driver.render()) == fits
}

test "however a level is played, it needs the same room, and shows its winds and panels" (
  seed: u64,
) {
  set_time_limit(120s)
  var rng = random.new(seed)
  start = open_any_level(edit rng)
  columns = if rng.below(4) == 0 { 80 + rng.below(20) } else { any_width(start, edit rng) }
  rows = least_height(start, columns)
  if columns >= 80 {
    expect rows == board.size_of(start.game.yard.ground, start.margins()).1 + 6
  }

  var driver = Driver(start, (columns, rows))
  for _ in 0..20 {
    driver.press(keys_in_play[rng.below(keys_in_play.size)])
    screen = driver.render_after_roll()
    expect shows_map(screen) and not shows_map(render_in((columns, rows - 1), driver.app))
    expect_every_weed(screen, driver.app.game)
    expect shows_whole(screen, driver.app.level().name) or columns >= 80
    expect winds_shown(screen) == driver.app.game.forecast()
    panels = driver.app.game.yard.panels_in_hand
    if panels > 0 { expect shows_whole(screen, "carrying {panels} panel") }
  }
}
