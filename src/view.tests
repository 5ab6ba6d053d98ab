// A Session runs the view with no terminal.
import random
import ./app { Mode }
import ./grid { Cell }
import ./level { Level }
import ./levels
import ./moves { every_move, random_move }
import ./preview
import ./random_maps { random_overhanging_level }
import ./route { Route }
import ./route_file
import ./samples {
  anchor_chain, borrowed, long_tail, long_wait, porch, sawmill, slow, twin, wide_wait,
}
import ./screen as reader
import ./sight { time_to_see }
import ./solutions { LevelIndex, winning_moves }
import ./wind { Wind }
import ./yard { Move }

const up = "\x1b[A"
const down = "\x1b[B"
const right = "\x1b[C"
const left = "\x1b[D"

fn render(edit session: ui.Session, edit app: App) -> Text {
  session.render((edit provider) => with ui.View = edit provider { show(edit app) }).text()
}

fn render_settled(edit session: ui.Session, edit app: App) -> Text {
  _ = render(edit session, edit app)
  session.advance(roll_time)
  render(edit session, edit app)
}

// Lets time pass as the event loop does, with a frame at each timer, and returns the last screen.
fn render_for(edit session: ui.Session, edit app: App, time: Duration) -> Text {
  var remaining = time
  loop {
    screen = render(edit session, edit app)
    if remaining == 0ms { return screen }
    step = min(session.next_timeout() else remaining, remaining)
    session.advance(step)
    remaining -= step
  }
}

// Opens a level, types the keys, and returns the state and the screen.
fn after(index: LevelIndex, typed: Str) -> (App, Text) {
  var app = App.new(), session = ui.Session.new((80, 24))
  app.open(index)
  session.send_keys(typed, uses_alt: false)
  screen = render_settled(edit session, edit app)
  (app, screen)
}

fn screen_after(index: LevelIndex, typed: Str) -> Text { after(index, typed).1 }

fn game_after(index: LevelIndex, typed: Str) -> Game { after(index, typed).0.game }

fn status_line(screen: Str) -> Text { screen.lines()[22].trim() }

fn keys_for(moves: [Move]) -> Text {
  letters = ["w", "d", "s", "a"]
  moves
    .map(move => match move {
      :wait => " "
      :step(toward) => "{letters[Int(toward)]}"
      :reach(toward) => "e{letters[Int(toward)]}"
    })
    .join("")
}

test "every level fits the screen, and can be won from the keyboard" {
  index = each(0..levels.all.size)
  level = levels.all[index]
  expect screen_after(index, "").contains("POST OFFICE")
  expect screen_after(index, "").words().list().join(" ").contains(level.lesson)
  expect screen_after(index, keys_for(winning_moves(index))).contains("Delivered!")
}

test "the forecast shows every wind to come, and loses one each turn" {
  expect screen_after(8, "").contains("Winds  ↑  ↑  ↑  →  →  ⇒! ↓  mail in 7 turns")
  expect screen_after(8, "      ").contains("Winds  ↓  mail in 1 turn")
}

fn winds_shown(screen: Str) -> List<Wind> {
  (_, after_label) = screen.cut_text("Winds")
  (arrows, _) = (after_label else "").cut_text("mail")
  arrows.char_list().filter_map(reader.wind_of)
}

test "the next wind is the one that's highlighted" {
  var app = App.new(), session = ui.Session.new((80, 24))
  app.open(0)
  session.send_keys("  ")
  frame = session.render((edit provider) => with ui.View = edit provider { show(edit app) })
  expect ui.highlighted_text(frame).trim() == "↑"
}

test "every turn shows the yard as it is, and the winds that are still to blow" (seed: u64) {
  set_time_limit(120s)  // Each run plays all the levels.
  var app = App.new(), session = ui.Session.new((80, 24)), rng = random.new(seed)
  for index, level in levels.all {
    app.open(index)
    winds = level.start().winds
    while app.game.outcome() is none {
      screen = render_settled(edit session, edit app)
      to_come = winds[app.game.past.size..]
      expect winds_shown(screen) == to_come and screen.contains("mail in {to_come.size} turn")
      reader.expect_yard(screen, app.game.yard, to_come[0])
      if rng.below(8) == 0 { app.undo() } else { app.play(random_move(edit rng)) }
    }
  }
}

test "the preview comes back, even if a turn is undone and played again as a roll ends" {
  var app = App.new(), session = ui.Session.new((80, 24))
  app.open(0)
  session.send_keys(" ")
  _ = render(edit session, edit app)
  session.advance(each(roll_time / 2, roll_time))
  session.send_keys("u ")
  reader.expect_yard(render_settled(edit session, edit app), app.game.yard, Wind { toward: :south })
}

test "arrows, letters and capitals all step" {
  expect game_after(1, each(up + right, "wd", "WD")).past.map(turn => turn.move)
    == [:step(:north), :step(:east)]
}

test "each arrow and letter steps its own way, and reaches that way after E" {
  (keys, dx, dy) = each(
    ([up, "w", "W"], 0, -1),
    ([down, "s", "S"], 0, 1),
    ([left, "a", "A"], -1, 0),
    ([right, "d", "D"], 1, 0),
  )
  key = keys[each(0..3)]

  // After this step, the keeper has a panel in hand and bare sand on every side.
  start = game_after(5, "a").yard.ground.keeper
  target = Cell { x: start.x + dx, y: start.y + dy }
  expect game_after(5, "a{key}").yard.ground.keeper == target
  expect game_after(5, "ae{key}").yard.ground.tiles[target] == :panel
}

test "Space and the full stop wait, and U, Z and Backspace undo" {
  expect game_after(0, each(" ", ".")).past.map(turn => turn.move) == [:wait]
  expect game_after(0, "d " + each("u", "z", "\x7f")) == game_after(0, "d")
}

test "Backspace undoes on a terminal that sends it as Ctrl-H" {
  expect game_after(0, "d \x08") == game_after(0, "d")
}

test "a key does the same on every page, in whichever form the terminal sends it" {
  (usual, other) =
    each((up, "\x1bOA"), (down, "\x1bOB"), (right, "\x1bOC"), (left, "\x1bOD"), ("\x7f", "\x08"))
  page = each("", "e", "l", "?")
  expect after(5, "a{page}{other}") == after(5, "a{page}{usual}")
}

test "R restarts the level that's open" { expect game_after(5, "ed r") == levels.all[5].start() }

test "a key with no use, or with Ctrl, changes nothing" {
  expect after(0, "d" + each("x", "\t", "\x04", "\x15")).0 == after(0, "d").0
}

test "Q quits from every page" {
  var app = App.new(), session = ui.Session.new((80, 24))
  session.send_keys(each("", " ", " e", " l"))
  _ = render(edit session, edit app)
  expect not session.has_quit()
  session.send_keys("q")
  _ = render(edit session, edit app)
  expect session.has_quit()
}

test "a refused move says why, until the next key" {
  expect screen_after(1, "a").contains("Too prickly") and game_after(1, "a").past.is_empty()
  expect not screen_after(1, "a ").contains("Too prickly")
}

test "walking into a shut gate opens it, and into a panel lifts it" {
  expect game_after(3, "aaas").yard.ground.tiles[Cell { x: 4, y: 4 }] == :open_gate
  expect game_after(6, "d").yard.panels_in_hand == 1
}

test "E asks for a direction, and any other key calls it off" {
  expect screen_after(5, "e").contains("Use which way?")
  expect game_after(5, "ed").yard.ground.tiles[Cell { x: 5, y: 3 }] == :panel
  expect game_after(5, "e d") == game_after(5, "d")
}

test "after a loss nothing moves, Enter doesn't go on, and U and R go back" {
  expect screen_after(0, "    ").contains("the mail rides on")
  expect game_after(0, "    wea \r") == game_after(0, "    ")
  expect screen_after(0, "    e") == screen_after(0, "    ")
  expect game_after(0, "    u") == game_after(0, "   ")
  expect game_after(0, "    r") == game_after(0, "")
}

test "Enter goes on after a win, except from the last level" {
  expect game_after(0, " wd \r") == game_after(1, "")
  last = levels.all.size - 1
  expect screen_after(last, keys_for(winning_moves(last)) + "\r").contains("last stop")
}

test "a window that's too small for the map says so" {
  var app = App.new(), session = ui.Session.new((30, 12))
  app.open(0)
  expect render(edit session, edit app).contains("Make the window larger")
}

test "a window that just fits the map shows it" {
  var app = App.new(), session = ui.Session.new(each((46, 24), (80, 20)))
  app.open(levels.all.size - 1)
  expect render(edit session, edit app).contains("POST OFFICE")
}

test "a window shows either the whole map and the whole forecast, or that it's too small" {
  var app = App.new()
  app.open(each(0, levels.all.size - 1))
  for columns in 23..=80 {
    for rows in 1..=24 {
      var session = ui.Session.new((columns, rows))
      screen = render(edit session, edit app)
      if screen.contains("Make the window larger.") { continue }
      expect (columns, rows, winds_shown(screen)) == (columns, rows, app.game.winds)
      expect screen.contains("POST OFFICE")
      reader.expect_yard(screen, app.game.yard, app.game.winds[0], margin: 0)
    }
  }
}

// Whether two weeds that touched have come apart in the last turn.
fn has_just_broken(game: Game) -> Bool {
  turn = game.past.last() else return false
  before = turn.before.weeds
  rolled = wind.roll(game.yard.ground, before, game.winds[game.past.size - 1])
  for a, weed in before {
    for b, other in before {
      if weed.touches(other) and not rolled[a].touches(rolled[b]) { return true }
    }
  }

  false
}

fn warns_of_a_break(screen: Str) -> Bool {
  "⇑⇒⇓⇐".char_list().any(gust => screen.contains("Winds  {gust}!"))
    or screen.contains(art.lit_post.bottom)
}

test "whatever the keeper does, and however soon, a clump breaks only at a shown gust or lit post" (
  seed: u64,
) {
  set_time_limit(120s)  // Each run plays all the levels.
  var app = App.new(), session = ui.Session.new((80, 24)), rng = random.new(seed)
  for index in 0..levels.all.size {
    app.open(index)
    while app.game.outcome() is none {
      // The next key may come while the weeds are rolling, or once they're at rest.
      screens = [render(edit session, edit app), render_settled(edit session, edit app)]
      was_warned = screens.all(screen => warns_of_a_break(screen))
      for move in every_move {
        var game = copy app.game
        game.play(move) catch _ { continue }
        expect was_warned or not has_just_broken(game)
      }

      app.play(random_move(edit rng))
    }
  }
}

test "however the window is resized, a key changes the game only if the map was on the screen" (
  index: LevelIndex,
  seed: u64,
) {
  typed = ["w", "a", "s", "d", " ", "f", "e", "u", "r", "h", "?", "\r", "\x1b"]
  var app = App.new(), session = ui.Session.new((80, 24)), rng = random.new(seed)
  app.open(index)
  for _ in 0..40 {
    if rng.below(3) == 0 { session.resize((30 + rng.below(51), 12 + rng.below(13))) }
    is_map_shown = render(edit session, edit app).contains("POST OFFICE")
    before = app.game
    key = typed[rng.below(typed.size)]
    is_a_wait = key == " " and app.mode is :playing and before.outcome() is none
    session.send_keys(key, uses_alt: false)
    _ = render(edit session, edit app)
    if not is_map_shown {
      expect app.game == before
    } else if is_a_wait {
      expect app.game.past.size == before.past.size + 1
    }
  }
}

test "keys don't play a turn in a window that's too small for the map" {
  var app = App.new(), session = ui.Session.new((40, 12))
  app.open(7)
  session.send_keys("dd")
  expect render(edit session, edit app).contains("Make the window larger.")
  expect app.game.past.is_empty()
}

test "a window that's too small for the map still leads to the list and the rules, and quits" {
  var app = App.new(), session = ui.Session.new((40, 12))
  app.open(7)
  (key, mode) = each(("l", Mode.choosing(7)), ("?", :reading_rules), ("q", :playing))
  session.send_keys(key)
  _ = render(edit session, edit app)
  expect app.mode == mode and session.has_quit() == (key == "q")
}

test "a key that's typed ahead is played just if the level that it's for fits the window" {
  (next_level, turns) = each(("w", 1), ("s", 0))  // Level 8 fits, and level 10 doesn't.
  var app = App.new(), session = ui.Session.new((80, 18))
  app.open(8)
  session.send_keys("l{next_level}\r ")
  _ = render(edit session, edit app)
  expect app.level_index != 8 and app.game.past.size == turns
}

test "a post that's about to cut is lit even while the last wind's weeds are rolling" {
  var app = App.new(), session = ui.Session.new((80, 24))
  app.open(7)
  session.send_keys("d")
  screen = render(edit session, edit app)
  expect app.is_mid_roll and screen.contains(art.lit_post.bottom)
}

test "the first post and the first gust are announced, and do break a clump" {
  expect screen_after(7, "").contains("The lit post") and has_just_broken(game_after(7, "dd"))
  expect screen_after(8, "aw w ").contains("A gust is next")
    and has_just_broken(game_after(8, "aw w  "))
}

test "the status line follows the doorway as it clears and fills again" {
  expect status_line(screen_after(0, "")) == "Clear the doorway before the mail arrives."
  expect status_line(screen_after(0, " "))
    == "The doorway is clear. Keep it so until the mail comes."
  expect status_line(screen_after(0, "    ")).starts_with("The doorway is buried")
}

// The first words that the status line should have, worked out from the position.
fn expected_status(game: Game) -> Str {
  yard = game.yard
  is_buried = yard.weeds.any(weed => yard.ground.tiles.get(weed) == :doorway)
  next = game.forecast().first()
    else return if is_buried { "The doorway is buried" } else { "Delivered!" }
  if next.is_gust { return "A gust is next!" }
  if not preview.of(yard, next).cutting_posts(yard).is_empty() { return "The lit post will cut" }
  if is_buried { "Clear the doorway" } else { "The doorway is clear" }
}

test "the status line is true on every turn, on the way to a win or a loss" {
  index = each(0..levels.all.size)
  solution = winning_moves(index)
  moves = if each(true, false) { solution } else { List.filled(solution.size, Move.wait) }
  for turns in 0..=moves.size {
    (app, screen) = after(index, keys_for(moves[..turns]))
    expect app.game.past.size == turns
    expect status_line(screen).starts_with(expected_status(app.game))
  }
}

test "each refusal is put in its own words" {
  expect status_line(screen_after(0, "s")) == "The keeper can't leave the yard."
  expect status_line(screen_after(1, "d")) == "Something is in the way."
  expect status_line(screen_after(0, "ed")) == "There's no gate there, and no panel in hand."
  expect status_line(screen_after(11, "dew")) == "A panel only stands in bare sand."
}

test "the legend explains only what's in the level" {
  expect screen_after(0, "").contains("Doorway")
  expect screen_after(11, "").contains(each("Gate", "Panel", "Post"))
  expect not screen_after(0, "").contains(each("Gate", "Panel", "Post"))
  expect screen_after(each(5, 6), "").contains("Panel")
}

test "the legend has each name beside its own picture" {
  expect screen_after(11, "").contains(
    each("▄██▄ You", "⣰⢟⡽⣆ Tumbleweed", "░░░░ Doorway", "┏><┓ Gate", "╔╦╦╗ Panel", "▄▄▄▄ Post")
  )
}

test "the legend gives way to the margin where weeds hang over the edge" {
  columns = each(77, 78)
  var app = App.new(), session = ui.Session.new((columns, 24))
  app.open(11)
  expect render(edit session, edit app).contains("stop weeds") == (columns == 78)
}

test "the screen says when the keeper is carrying a panel" {
  expect screen_after(5, "").contains("carrying 1 panel")
  expect not screen_after(5, "ed").contains("carrying")
}

test "the program opens on the rules, and the key that leaves them isn't a move" {
  var app = App.new(), session = ui.Session.new((80, 24))
  expect render(edit session, edit app).contains("Each takes a turn.")
  session.send_keys("d")
  expect render(edit session, edit app).contains("mail in 4 turns")
  expect game_after(0, "d? ") == game_after(0, "d")
}

test "the list opens any level, and stops at its ends" {
  expect game_after(0, "lss" + each("\r", " ")) == game_after(2, "")
  expect game_after(0, "l{up}\r") == game_after(0, "")
  expect game_after(10, "lsss\r") == game_after(11, "")
}

test "leaving the list keeps the game as it was" {
  expect game_after(0, "dls{each("\x1b", "l")} ") == game_after(0, "d ")
}

test "choosing the open level goes back to the try, and starts again once its mail has come" {
  var typed = ""
  for (more, shown) in [
    (" {up}{right}l\r", "mail in 1 turn"),
    ("l{down}{up} ", "mail in 1 turn"),
    ("u", "mail in 2 turns"),
    ("{right} ", "Delivered!"),
    ("l\r", "mail in 4 turns"),
    ("l", "delivered"),
  ] {
    typed.add(more)
    expect screen_after(0, typed).contains(shown)
  }
}

test "a lost level starts again from the list, and so does one that was left for another" {
  expect game_after(0, each("    l\r", " ls\rlw\r")) == levels.all[0].start()
}

test "the list highlights the level that Enter opens" {
  var app = App.new(), session = ui.Session.new((80, 24))
  app.open(3)
  session.send_keys("l{down}{down}{up}{left}")
  frame = session.render((edit provider) => with ui.View = edit provider { show(edit app) })
  expect ui.highlighted_text(frame).trim() == "5  The Long Way Round"
  session.send_keys("\r")
  expect render(edit session, edit app).contains("5/12  The Long Way Round")
}

test "the list marks the levels that were won, and no others" {
  expect screen_after(0, " wd \rl").count("delivered") == 1
  expect screen_after(0, "    l").count("delivered") == 0
  expect screen_after(1, "wd d  l")
      .lines()
      .filter(line => line.contains("delivered"))
      .map(line => line.words().list().join(" "))
    == ["2 Hooked delivered"]
}

test "H gives a hint, which costs no turn" {
  expect screen_after(0, " h").contains("Hint: step up.")
    and game_after(0, " h") == game_after(0, " ")
  expect screen_after(3, " aaa h").contains("Hint: press E, and then down.")
  expect screen_after(0, "    h").contains("Hint: this try can't be won. Undo 3 turns.")
  expect screen_after(0, " wd h").contains("Delivered!")
}

test "a hint is for the position that the player is in" {
  expect status_line(screen_after(0, "{up}h")) == "Hint: wait."
  typed = "{up}hr   h"
  expect status_line(screen_after(0, typed)) == "Hint: this try can't be won. Undo 2 turns."
  expect status_line(screen_after(0, "{typed} h")) == "Hint: this try can't be won. Undo 3 turns."
  expect status_line(screen_after(0, "{typed} huuh")) == "Hint: this try can't be won. Undo 1 turn."
  expect status_line(screen_after(0, "{typed} huuuh")) == "Hint: step up."
}

test "a hint stays if H is pressed again, and takes the place of a refusal" {
  expect status_line(screen_after(0, each("hh", "sh"))) == "Hint: wait."
}

// Returns the keys that a player would press on reading this hint.
fn keys_for_hint(hint: Str) -> Text {
  if hint == "Hint: wait." { return " " }
  for (word, arrow) in [("up", up), ("down", down), ("left", left), ("right", right)] {
    if hint == "Hint: step {word}." { return arrow }
    if hint == "Hint: press E, and then {word}." { return "e{arrow}" }
  }

  turns = hint.strip_prefix("Hint: this try can't be won. Undo ") else panic("not a hint: {hint}")
  (count, _) = turns.cut(' ')
  "u".repeat(count.to_int() else panic("{count} isn't a number"))
}

test "doing what the hints say, with the arrow keys, wins every level" {
  var app = App.new(), session = ui.Session.new((80, 24))
  app.open(each(0..levels.all.size))
  turns = app.game.winds.size

  // The player starts afresh, or from a loss, which takes one more hint.
  session.send_keys(" ".repeat(each(0, turns)))
  for _ in 0..=turns {
    session.send_keys("h")
    line = status_line(render(edit session, edit app))
    if line.starts_with("Hint") { session.send_keys(keys_for_hint(line)) }
  }

  expect status_line(render(edit session, edit app)).starts_with("Delivered!")
}

test "all of each page can be seen, however few colors there are" {
  var app = App.new(), session = ui.Session.new((80, 24))
  app.open(levels.all.size - 1)
  session.send_keys(each("", "?", "l", "e", "h", "        "))
  reader.expect_legible(session.render((edit provider) => with ui.View = edit provider {
    show(edit app)
  }))
}

test "the keys fit on the last row" {
  expect screen_after(0, "").lines()[23].trim()
    == "←↑↓→ step  Space wait  E use  U undo  R retry  H hint  L list  ? rules  Q quit"
}

fn weed_row(screen: Str) -> Int? { screen.lines().find_where(line => line.contains("⣰")) }

test "a weed is drawn halfway, and then settles" {
  var app = App.new(), session = ui.Session.new((50, 24))
  app.open(0)
  start = weed_row(render(edit session, edit app)) else panic("no weed is drawn")
  session.send_keys(" ")
  expect weed_row(render(edit session, edit app)) == start + 1
  session.advance(roll_time)
  expect weed_row(render(edit session, edit app)) == start + 2
}

// The row and the column of each weed's top left corner, in a window with no legend.
fn weed_corners(screen: Str) -> List<(Int, Int)> {
  var corners = List<(Int, Int)>()
  for row, line in screen.lines() {
    for column, symbol in line.char_list() {
      if symbol == '⣰' { corners.push((row, column)) }
    }
  }

  corners
}

// Returns how many rows and columns each weed has moved on the screen, partway through a turn.
fn halfway_shifts(index: LevelIndex, earlier: Str, key: Str) -> List<(Int, Int)> {
  var app = App.new(), session = ui.Session.new((60, 24))
  app.open(index)
  session.send_keys(earlier)
  before = weed_corners(render_settled(edit session, edit app))
  session.send_keys(key)
  halfway = weed_corners(render(edit session, edit app))
  List.filled_by(before.size, at => (halfway[at].0 - before[at].0, halfway[at].1 - before[at].1))
}

test "a weed on its way is drawn in the wind that has just blown" {
  // The first wind blew south, and this one blows west. A cactus holds two of the weeds.
  expect halfway_shifts(1, "w", "d") == [(0, 0), (0, 0), (0, -2), (0, -2)]
}

test "a weed isn't drawn rolling into a keeper who has just stepped in its way" {
  expect halfway_shifts(0, " w", "d") == [(0, 0), (0, 0)]
}

test "undo shows the earlier position at once, and drops the last message" {
  var app = App.new(), session = ui.Session.new((80, 24))
  app.open(0)
  session.send_keys("  hu")
  expect render(edit session, edit app) == screen_after(0, " ")
}

test "letters land in the doorway after a win, and only then" {
  expect screen_after(0, " wd ").count(art.letter.top) == 2
  expect screen_after(0, each(" wd", "    ")).count(art.letter.top) == 0
}

test "any keys can be typed in a window of any size" (choices: List<u8>, columns: u8, rows: u8) {
  typed = ["w", "a", "s", "d", " ", "f", "e", "u", "r", "h", "l", "?", "\r", "\x1b", "x"]
  var app = App.new(), session = ui.Session.new((Int(columns) / 2, Int(rows) / 6))
  for choice in choices {
    session.send_keys(typed[choice % typed.size], uses_alt: false)
    _ = render(edit session, edit app)
    expect app.game.winds == app.level().start().winds
  }
}

fn app_for(file: Str) -> App { App.new(Route.checked(route_file.read_levels(file))) }

// Leaves the rules, types the keys, and returns the screen.
fn file_screen_after(file: Str, typed: Str) -> Text {
  var app = app_for(file), session = ui.Session.new((80, 24))
  session.send_keys(" {typed}")
  render_settled(edit session, edit app)
}

test "a file's level has its own count, name, lesson and hints, and can be the last stop" {
  screen = file_screen_after(porch, "h")
  expect screen.contains("1/1  Porch") and screen.contains("Keep it out.")
  expect status_line(screen) == "Hint: step right."
  expect status_line(file_screen_after(porch, "{right}{right}{right} {each("", "\r", "h")}"))
    == "Delivered! That was the last stop on the route."
}

test "Enter and the list reach each of a file's levels, and no others" {
  file = porch + samples.porch_as("Stoop", "ssnn")
  expect status_line(file_screen_after(file, "ddd ")) == "Delivered! Press Enter for the next stop."
  expect file_screen_after(file, each("ddd \r", "lsss\r")).contains("2/2  Stoop")
  expect file_screen_after(file, "ddd l")
    .words()
    .list()
    .join(" ")
    .starts_with("THE MAIL ROUTE 1 Porch delivered 2 Stoop ↑↓ choose")
}

test "the list scrolls to the last of 30 levels, and opens it" {
  var app = app_for(porch.repeat(30)), session = ui.Session.new((80, 24))
  session.send_keys(" l{down.repeat(29)}")
  frame = session.render((edit provider) => with ui.View = edit provider { show(edit app) })
  expect ui.highlighted_text(frame).trim() == "30  Porch"
  session.send_keys("\r")
  expect render(edit session, edit app).contains("30/30  Porch")
}

test "the chosen level is in sight all the way down and up the longest list, which stays full" {
  rows = each(6, 7, 16, 24, 55, 60)
  var app = app_for(porch.repeat(50)), session = ui.Session.new((80, rows))
  session.send_keys(" l")
  for step in 0..99 {
    frame = session.render((edit provider) => with ui.View = edit provider { show(edit app) })
    expect ui.highlighted_text(frame).trim() == "{50 - (49 - step).abs()}  Porch"
    expect frame.text().count("Porch") == min(rows - 5, 50)
    session.send_keys(if step < 49 { down } else { up })
  }
}

// Counts the top left and the bottom right corners of weeds. The legend has a weed too, which a
// short window may cut in half.
fn expect_every_weed(screen: Str, game: Game) {
  expect screen.count("⣰") == game.yard.weeds.size + screen.count("Tumbleweed")
  expect screen.count("⠏") == game.yard.weeds.size + screen.count("hooks onto")
}

test "a file's level waits for a window with room for every weed that may go over the edge" {
  (size, fits) = each(((80, 20), false), ((80, 25), false), ((80, 26), true), ((80, 40), true))
  var app = app_for(long_tail), session = ui.Session.new(size)
  app.open(0)
  session.send_keys("  {right}")
  screen = render_settled(edit session, edit app)
  expect screen.contains("Make the window larger.") == not fits
  expect app.game.past.size == if fits { 3 } else { 0 }
  if fits {
    expect every y in 6..=9 { app.game.yard.weeds.has(Cell { x: 6, y }) }
    expect_every_weed(screen, app.game)
  }

  // Only this window has room for three cells on every side.
  if size.1 == 40 {
    reader.expect_yard(screen, app.game.yard, Wind { toward: :north }, margin: 3)
  }
}

test "in any window where a file's level can be played, every weed is in sight" (seed: u64) {
  set_time_limit(120s)
  var rng = random.new(seed), app = App.new(Route.checked([random_overhanging_level(edit rng)]))
  var session = ui.Session.new((80, 24))
  app.open(0)
  for _ in 0..8 {
    // The window is about as small as the level needs, or about as small as the legend does.
    (map_columns, _) = board.size_of(app.game.yard.ground, app.margins())
    columns = max(map_columns + 1 + rng.below(3) + 32 * rng.below(2), 24)
    session.resize((columns, least_height(app, max(columns, map_columns + 2)) - 1 + rng.below(4)))
    screen = render_settled(edit session, edit app)
    if not screen.contains("Make the window larger.") { expect_every_weed(screen, app.game) }

    app.play(random_move(edit rng))
  }
}

// The row and the column at which some text first shows.
fn place_of(screen: Str, text: Str) -> (Int, Int) {
  row = screen.lines().find_where(line => line.contains(text)) else panic("{text} isn't shown")
  (row, screen.lines()[row].cut_text(text).0.char_count())
}

test "a map with a margin on one side stays in its place while weeds roll, and after a win" {
  var app = app_for(long_tail), session = ui.Session.new((80, 30))
  app.open(0)
  (row, column) = place_of(render(edit session, edit app), "┌──┐")
  for key in [" ", " ", "d", "d", "d", " "] {
    session.send_keys(key)
    expect place_of(render(edit session, edit app), "┌──┐") == (row, column)
    expect place_of(render_settled(edit session, edit app), "┌──┐") == (row, column)
  }

  expect place_of(render(edit session, edit app), art.letter.top) == (row + 2, column)
}

test "F waits until the mail comes, and a hint counts its turns one by one" {
  screen = screen_after(0, "f")
  expect screen.contains("The mail is here.")
  expect status_line(screen)
    == "The doorway is buried, and the mail rides on. U undoes, and R tries again."
  expect status_line(screen_after(0, "fh")) == "Hint: this try can't be won. Undo 3 turns."
}

test "a win by F is marked in the list, and Enter goes on" {
  won = "{up}{right}{right}f"
  expect status_line(screen_after(1, won)) == "Delivered! Press Enter for the next stop."
  expect after(1, "{won}f") == after(1, won)
  expect screen_after(1, "{won}fl").words().list().join(" ").contains("2 Hooked delivered")
  expect screen_after(1, "{won}fl\x1b\r").contains("3/12  Bad Company")
}

test "U takes back one of F's turns, and a capital F waits too" {
  steps = "{up}{right}{right}"
  expect screen_after(1, "{steps}fu").contains("mail in 1 turn")
  expect screen_after(1, "{steps}fuuu").contains("mail in 3 turns")
  expect game_after(1, "{steps}fuuu") == game_after(1, steps)
  expect status_line(screen_after(1, "{steps}fuuuF")) == "Delivered! Press Enter for the next stop."
}

test "once the mail has come, F does nothing, and leaves a hint on the screen" {
  typed = each("f", "fh", " wd ")
  expect after(0, "{typed}f") == after(0, typed)
}

test "F only calls off a reach or leaves the rules, and does nothing in the list" {
  (app, screen) = after(0, each("ef", "?f", "lf\x1b"))
  expect screen.contains("mail in 4 turns") and not screen.contains("which way")
  expect app == after(0, "").0
  expect after(0, "lf") == after(0, "l")
}

test "F waits out a file's sixteen winds, and each wait takes its own U" {
  steps = right.repeat(3)
  expect status_line(file_screen_after(long_wait, "{steps}f"))
    == "Delivered! That was the last stop on the route."
  screen = file_screen_after(long_wait, "{steps}f{"u".repeat(13)}")
  expect screen.contains("mail in 13 turns") and screen == file_screen_after(long_wait, steps)
}

test "F plays no turn in a window that's too small for the level" {
  var app = app_for(long_wait), session = ui.Session.new((80, 12))
  session.send_keys(" f")
  expect render_settled(edit session, edit app).contains("Make the window larger.")
  session.resize((80, 24))
  expect render_settled(edit session, edit app).contains("mail in 16 turns")
}

// Lets enough time pass for F to pause before each wind that's left.
fn render_at_rest(edit session: ui.Session, edit app: App) -> Text {
  render_for(edit session, edit app, time_to_see * (app.game.winds.size + 1))
}

// After 8 Spaces, the pause comes before F's first turn.
fn pause_at_post(edit session: ui.Session, edit app: App, spaces: Size = 0) {
  app.open(anchor_chain)
  expect not render(edit session, edit app).contains(art.lit_post.bottom)
  session.send_keys("{" ".repeat(spaces)}f")
  expect render(edit session, edit app).contains(art.lit_post.bottom) and app.game.past.size == 8
  _ = render_for(edit session, edit app, 1ms)  // The pause counts from the next frame.
}

test "F shows a lit post for a moment, even if it's pressed again, and then goes on to the mail" {
  var app = App.new(), session = ui.Session.new((80, 24))
  pause_at_post(edit session, edit app, each(0, 8))
  session.send_keys(each("", "ff", "x", "\r"))
  session.advance(time_to_see - 1ms)
  expect status_line(render(edit session, edit app)).starts_with("The lit post will cut")
  session.advance(1ms)
  expect render(edit session, edit app).contains("The mail is here.")
}

test "a key in F's pause does what it would after as many Spaces, and F goes no further" {
  var app = App.new(), session = ui.Session.new((80, 24))
  pause_at_post(edit session, edit app, each(0, 8))
  typed = each(" ", "a", "e", "u", "r", "h", "l", "ll", "? ")
  session.send_keys(typed)
  screen = render_at_rest(edit session, edit app)
  expect (app, screen) == after(anchor_chain, " ".repeat(8) + typed)
}

test "F reaches the mail, even if it's undone and pressed again as its pause ends" {
  var app = App.new(), session = ui.Session.new((80, 24))
  pause_at_post(edit session, edit app)
  session.advance(each(time_to_see / 2, time_to_see))
  session.send_keys(each("uf", "rf"))
  expect render_at_rest(edit session, edit app).contains("The mail is here.")
}

test "F plays no turn while the window is too small, and shows the post again before it goes on" {
  var app = App.new(), session = ui.Session.new((80, 24))
  pause_at_post(edit session, edit app)
  session.resize((80, 12))
  expect render_at_rest(edit session, edit app).contains("Make the window larger.")
  session.resize((80, 24))
  expect render_settled(edit session, edit app).contains(art.lit_post.bottom)
  expect app.game.past.size == 8
  expect render_at_rest(edit session, edit app).contains("The mail is here.")
}

// Checks that the post stays lit for 0.12 s, and that the mail then comes with no further key.
fn expect_pause_then_mail(edit session: ui.Session, edit app: App, forecast: Str) {
  screen = render_for(edit session, edit app, 119ms)
  expect screen.contains(forecast) and screen.contains("The lit post will cut")
  expect screen.contains(art.lit_post.bottom)
  expect render_for(edit session, edit app, 2ms).contains("The mail is here.")
}

test "F's pause is whole, however long the keys that came with it took" {
  set_time_limit(120s)  // The level is checked, and its hint is slow.
  (typed, time_taken) = each(("hf", 200ms), ("f", 0ms))
  var app = app_for(slow), session = ui.Session.new((120, 60))
  session.send_keys(" {typed}")
  _ = render(edit session, edit app)

  // The frame is on the screen only once its keys have been played.
  session.advance(time_taken)
  expect_pause_then_mail(edit session, edit app, "mail in 10 turns")
}

test "F pauses before its first turn at a post that has just lit up, but not at one I've seen" {
  var app = App.new(), session = ui.Session.new((80, 24))
  app.open(anchor_chain)
  session.send_keys(" ".repeat(7))
  _ = render_for(edit session, edit app, 1s)
  session.send_keys(" f")
  expect_pause_then_mail(edit session, edit app, "mail in 3 turns")
  session.send_keys("uuu")
  expect render_for(edit session, edit app, 1s).contains(art.lit_post.bottom)
  session.send_keys("f")
  expect render(edit session, edit app).contains("The mail is here.")
}

test "F goes on at once from a post that I've seen, whatever I've looked at since" {
  var app = App.new(), session = ui.Session.new((80, 24))
  app.open(anchor_chain)
  session.send_keys(" ".repeat(8))
  _ = render_for(edit session, edit app, 121ms)
  (earlier, with_f) = each(("h", ""), ("", "h"), ("e", "x"), ("l", "l"), ("?", " "), ("", "u "))
  session.send_keys(earlier)
  _ = render(edit session, edit app)
  session.send_keys("{with_f}f")
  expect render(edit session, edit app).contains("The mail is here.")
}

test "time on another page, or with no room for the map, isn't time to see a post" {
  var app = App.new(), session = ui.Session.new((80, 24))
  app.open(anchor_chain)
  session.send_keys(" ".repeat(8))
  _ = render_for(edit session, edit app, each(0ms, 100ms))
  (away, rows, back) = each(("l", 24, "l"), ("?", 24, " "), ("", 12, ""))
  session.send_keys(away)
  session.resize((80, rows))
  _ = render_for(edit session, edit app, 1s)
  session.resize((80, 24))
  session.send_keys("{back}{each("", "h")}f")
  expect_pause_then_mail(edit session, edit app, "mail in 3 turns")
}

// Presses F after a few random moves, and follows it frame by frame with presses of Space.
fn compare_f_with_spaces(take start: App, edit rng: random.Rng) {
  for _ in 0..rng.below(4) { start.play(random_move(edit rng)) }
  if start.game.outcome() is not none { start.undo() }
  var app = copy start, session = ui.Session.new((80, 40))
  var by_hand = copy start, hand_session = ui.Session.new((80, 40))
  var screen = render_for(edit session, edit app, 1s)
  session.send_keys("f")
  while app.game.outcome() is none {
    shown_turn = app.game.past.size
    was_lit = screen.contains(art.lit_post.bottom)
    screen = render(edit session, edit app)
    expect app.game.past.size > shown_turn
    for turn in shown_turn..app.game.past.size {
      hand_session.send_keys(" ")
      _ = render(edit hand_session, edit by_hand)
      if has_just_broken(by_hand.game) and not app.game.winds[turn].is_gust {
        expect was_lit and turn == shown_turn
      }
    }

    expect app.game == by_hand.game
    _ = render_for(edit session, edit app, 1ms)  // The pause counts from the next frame.
    session.advance(time_to_see)
  }

  expect app == by_hand
}

test "in the twelve, F ends where Spaces would, and no post cuts unless it's lit on the screen" (
  index: LevelIndex,
  seed: u64,
) {
  var app = App.new(), rng = random.new(seed)
  app.open(index)
  compare_f_with_spaces(app, edit rng)
}

test "in a file's level, F shows a post before each of its cuts" (seed: u64) {
  var app = app_for(sawmill), rng = random.new(seed)
  app.open(0)
  compare_f_with_spaces(app, edit rng)
}

// A player who notes the last position that was in sight, and how long it has had a post lit.
type Watcher {
  session: ui.Session,
  app: App,
  screen: Text = "",
  drawn: Game,
  shown: Game,
  lit_for: Duration = 0ms,
}

// Plays the keys, which takes some time, and only then puts the new frame on the screen.
fn Watcher.play(edit self, typed: Str, time_taken: Duration) {
  @session.send_keys(typed, uses_alt: false)
  screen = render(edit @session, edit @app)
  @wait(time_taken)
  (@screen, @drawn) = (screen, @app.game)

  // F is never left waiting for another key.
  if shows_map(@screen) and @app.is_waiting_for_mail { expect @session.next_timeout() is not none }
}

fn Watcher.wait(edit self, time: Duration) {
  @session.advance(time)
  if time == 0ms or not shows_map(@screen) { return }
  if @drawn != @shown { (@shown, @lit_for) = (@drawn, 0ms) }
  if @screen.contains(art.lit_post.bottom) { @lit_for += time }
}

// The game as it would be after these keys, and any timers that are due.
fn Watcher.game_after(self, typed: Str) -> Game {
  var trial = copy self
  trial.play(typed, 0ms)
  trial.app.game
}

// Checks the turns by which F has got from one game to the other.
fn Watcher.expect_posts_seen(self, from: Game, to: Game) {
  var game = copy from
  for _ in from.past.size..to.past.size {
    if game.has_lit_post() { expect game == @shown and @lit_for >= 120ms }
    game.play(:wait)
  }
}

test "whatever keys come with F, and however slowly, it plays no lit post that I haven't seen" (
  seed: u64,
) {
  set_time_limit(120s)
  keys = [" ", " ", " ", "a", "d", "e", "u", "u", "r", "h", "l", "ll", "?", "x", "\x1b"]
  times = [0ms, 0ms, 1ms, 60ms, 119ms, 200ms]
  var rng = random.new(seed), app = if rng.below(2) == 0 { app_for(sawmill) } else { App.new() }
  app.open(if app.route.has(anchor_chain) { [7, anchor_chain][rng.below(2)] } else { 0 })
  var watcher = Watcher { session: ui.Session.new((80, 40)), app, drawn: app.game, shown: app.game }
  for _ in 0..40 {
    if rng.below(8) == 0 { watcher.session.resize((80, [12, 40, 41][rng.below(3)])) }
    watcher.expect_posts_seen(watcher.app.game, watcher.game_after(""))
    var typed = ""
    if rng.below(2) == 0 {
      for _ in 0..rng.below(4) { typed.add(keys[rng.below(keys.size)]) }
      if rng.below(3) > 0 {
        watcher.expect_posts_seen(watcher.game_after(typed), watcher.game_after("{typed}f"))
        typed.add("f")
      }
    }

    watcher.play(typed, times[rng.below(times.size)])
    watcher.wait(times[rng.below(times.size)])
  }
}

test "the rules tell of F, and still fit" {
  var app = App.new(), session = ui.Session.new((80, each(23, 24)))
  screen = render(edit session, edit app)
  expect screen.words().list().join(" ").contains("F waits for the mail.")
  expect screen.contains("Each takes a turn.") and not screen.contains("…")
}

fn shows_map(screen: Str) -> Bool { screen.contains(art.keeper.bottom) }

// Whether all of the text can be read, wherever its rows break.
fn shows_whole(screen: Str, text: Str) -> Bool {
  screen.words().list().join("").contains(text.words().list().join(""))
}

test "a narrow window shows the whole of an ending and of a hint, with the map" {
  (file, columns, turns) = each((wide_wait, 38, 16), (porch, 30, 4))
  var app = app_for(file), session = ui.Session.new((columns, 24))
  for (typed, message) in [
    (" ", "Clear the doorway before the mail arrives."),
    ("f", "The doorway is buried, and the mail rides on. U undoes, and R tries again."),
    ("h", "Hint: this try can't be won. Undo {turns} turns."),
  ] {
    session.send_keys(typed)
    screen = render_settled(edit session, edit app)
    expect shows_map(screen) and shows_whole(screen, message)
  }
}

// Half of these are as long as a name may be.
fn any_name(edit rng: random.Rng) -> Text {
  symbols = ["郵", "Name of-", "郵a ", "🌵é\u{301}"][rng.below(4)].char_list()
  var name = "M"
  for _ in 0..min(rng.below(46), 23) { name.push_char(symbols[rng.below(symbols.size)]) }
  name
}

// Opens one of the twelve, a level of many winds, one with a panel to lift, or a very small one.
fn open_any_level(edit rng: random.Rng) -> App {
  var app = match rng.below(4) {
    0 => App.new()
    1 => app_for(wide_wait)
    2 => app_for(borrowed.replace("Borrowed", any_name(edit rng)))
    else => App.new(Route.checked([
      Level { ..random_overhanging_level(edit rng), name: any_name(edit rng) },
    ]))
  }

  app.open(rng.below(app.route.stops.size))
  app
}

// A width from the least that the level's map needs to a little over 80.
fn any_width(app: App, edit rng: random.Rng) -> Int {
  least = board.size_of(app.game.yard.ground, app.margins()).0 + 2
  least + rng.below(if rng.below(2) == 0 { 12 } else { max(84 - least, 1) })
}

fn render_in(size: (Int, Int), take app: App) -> Text {
  var session = ui.Session.new(size)
  render(edit session, edit app)
}

// The shortest window of this width that shows the map as the game stands.
fn least_height(app: App, columns: Int) -> Int {
  var rows = board.size_of(app.game.yard.ground, app.margins()).1
  while not shows_map(render_in((columns, rows), app)) { rows += 1 }
  rows
}

const keys_in_play: List<Text> = ["w", "a", "s", "d", " ", "f", "e", "e", "u", "r", "h", "h"]

test "a window that shows the map shows all that a wide one has on its status line" (seed: u64) {
  set_time_limit(120s)
  var rng = random.new(seed), app = open_any_level(edit rng), wide = ui.Session.new((200, 60))
  columns = any_width(app, edit rng)
  least = least_height(app, columns)
  for _ in 0..20 {
    wide.send_keys(keys_in_play[rng.below(keys_in_play.size)])
    message = render(edit wide, edit app).lines()[58]
    screen = render_in((columns, least + rng.below(3)), app)
    expect not message.is_blank()
    if shows_map(screen) { expect shows_whole(screen, message) }
  }
}

test "a window too narrow for one row of its warning still shows all of it" {
  var app = App.new()
  app.open(0)
  screen = render_in((each(8..23), 24), app)
  expect ["Make", "the", "window", "larger."].all(word => screen.contains(word))
}

test "lifting a panel leaves the map and the count in sight, however wide the name" {
  file = borrowed.replace("Borrowed", "郵".repeat(24))
  screen = file_screen_after(file, left)
  expect shows_map(screen) and screen.contains("carrying 1 panel")
  expect screen.contains("mail in 3 turns")
  expect file_screen_after(file, "{left}u").contains("mail in 4 turns")
}

test "soft hyphens in a name don't push the count of panels out of sight" {
  var app = app_for(borrowed.replace("Borrowed", "\u{ad}".repeat(11)))
  app.open(0)
  app.walk(:west)
  expect render_in((each(48..=60), 30), app).contains("carrying 1 panel")
}

test "at 50 columns, a level is in sight throughout, or not from the start" {
  rows = each(12..=30)
  var app = app_for(borrowed), session = ui.Session.new((50, rows))
  session.send_keys(" ")
  fits = shows_map(render(edit session, edit app))
  expect fits or rows < 30
  for key in [left, "f", "h", "r"] {
    session.send_keys(key)
    screen = render_settled(edit session, edit app)
    expect (shows_map(screen), screen.contains("Make the window larger.")) == (fits, not fits)
    if fits and key == left { expect screen.contains("carrying 1 panel") }
  }
}

test "a window has room for a level once the mail has come just if it has at the start" {
  size = (50, each(12..=30))
  var app = app_for(wide_wait), session = ui.Session.new((80, 24))
  app.open(0)
  fits = shows_map(render_in(size, app))
  session.send_keys("f")
  expect render(edit session, edit app).contains("The mail is here.")
  session.resize(size)
  expect shows_map(render(edit session, edit app)) == fits
}

test "however a level is played, it needs the same room, and shows its winds and panels" (
  seed: u64,
) {
  set_time_limit(120s)
  var rng = random.new(seed), app = open_any_level(edit rng)
  columns = if rng.below(4) == 0 { 80 + rng.below(20) } else { any_width(app, edit rng) }
  rows = least_height(app, columns)
  if columns >= 80 {
    expect rows == board.size_of(app.game.yard.ground, app.margins()).1 + 6
  }

  var session = ui.Session.new((columns, rows))
  for _ in 0..20 {
    session.send_keys(keys_in_play[rng.below(keys_in_play.size)])
    screen = render_settled(edit session, edit app)
    expect shows_map(screen) and not shows_map(render_in((columns, rows - 1), app))
    expect_every_weed(screen, app.game)
    expect shows_whole(screen, app.level().name) or columns >= 80
    expect winds_shown(screen) == app.game.forecast()
    panels = app.game.yard.panels_in_hand
    if panels > 0 { expect shows_whole(screen, "carrying {panels} panel") }
  }
}

test "Porch needs the windows that README.md says" {
  var app = app_for(porch)
  app.open(0)
  expect [80, 50, 30].map(columns => least_height(app, columns)) == [16, 18, 22]
  expect not shows_map(render_in((29, 60), app))
}

test "without color, the screen shows which weed is in the doorway, until it rolls out" {
  expect file_screen_after(twin("..Oo..."), "") != file_screen_after(twin("..oO..."), "")
  (row, door_x, sand_x) = each(("..Oo...", 2, 3), ("..oO...", 3, 2))
  on_sand = art.weeds.map(sprite => (sprite.top + sprite.bottom).char_list())
  yard = app_for(twin(row)).game.yard
  before = file_screen_after(twin(row), "")
  expect not on_sand.has(reader.picture_at(before, yard, Cell { x: door_x, y: 2 }))
  expect on_sand.has(reader.picture_at(before, yard, Cell { x: sand_x, y: 2 }))
  rolled = file_screen_after(twin(row), " ")
  expect on_sand.has(reader.picture_at(rolled, yard, Cell { x: each(2, 3), y: 3 }))
  expect reader.picture_at(rolled, yard, Cell { x: door_x, y: 2 }) == "░".repeat(8).char_list()
}
