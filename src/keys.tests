// What the keys do in play. src/hint_key.tests has H, and src/wait_for_mail.tests has F.
import ./driver {
  Driver, after, built_in, down, game_after, keys_for, left, right, screen_after, up,
}
import ./grid { Cell }
import ./levels
import ./solutions { winning_moves }

test "arrows, letters and capitals all step" {
  expect game_after(built_in(1), each(up + right, "wd", "WD")).past.map(turn => turn.move)
    == [:step(:north), :step(:east)]
}

test "each arrow and letter steps its own way, and reaches that way after E" {
  (keys, dx, dy) = each(
    ([up, "w", "W"], 0, -1),
    ([down, "s", "S"], 0, 1),
    ([left, "a", "A"], -1, 0),
    ([right, "d", "D"], 1, 0),
  )
  key = keys[each(0..3)]

  // After this step, the keeper has a panel in hand and bare sand on every side.
  start = game_after(built_in(5), "a").yard.ground.keeper
  target = Cell { x: start.x + dx, y: start.y + dy }
  expect game_after(built_in(5), "a{key}").yard.ground.keeper == target
  expect game_after(built_in(5), "ae{key}").yard.ground.tiles[target] == :panel
}

test "walking into a shut gate opens it, and into a panel lifts it" {
  expect game_after(built_in(3), "aaas").yard.ground.tiles[Cell { x: 4, y: 4 }] == :open_gate
  expect game_after(built_in(6), "d").yard.panels_in_hand == 1
}

test "E asks for a direction, and any other key calls it off" {
  expect screen_after(built_in(5), "e").contains("Use which way?")
  expect game_after(built_in(5), "ed").yard.ground.tiles[Cell { x: 5, y: 3 }] == :panel
  expect game_after(built_in(5), "e d") == game_after(built_in(5), "d")
}

test "Space and the full stop wait, and U, Z and Backspace undo" {
  expect game_after(built_in(0), each(" ", ".")).past.map(turn => turn.move) == [:wait]
  expect game_after(built_in(0), "d " + each("u", "z", "\x7f")) == game_after(built_in(0), "d")
}

test "Backspace undoes on a terminal that sends it as Ctrl-H" {
  expect game_after(built_in(0), "d \x08") == game_after(built_in(0), "d")
}

test "undo shows the earlier position at once, and drops the last message" {
  var driver = Driver(built_in(0))
  driver.press("  hu")
  expect driver.render() == screen_after(built_in(0), " ")
}

test "R restarts the level that's open" {
  expect game_after(built_in(5), "ed r") == levels.all[5].start()
}

test "after a loss nothing moves, Enter doesn't go on, and U and R go back" {
  expect screen_after(built_in(0), "    ").contains("the mail rides on")
  expect game_after(built_in(0), "    wea \r") == game_after(built_in(0), "    ")
  expect screen_after(built_in(0), "    e") == screen_after(built_in(0), "    ")
  expect game_after(built_in(0), "    u") == game_after(built_in(0), "   ")
  expect game_after(built_in(0), "    r") == game_after(built_in(0), "")
}

test "Enter goes on after a win, except from the last level" {
  expect game_after(built_in(0), " wd \r") == game_after(built_in(1), "")
  last = levels.all.size - 1
  expect screen_after(built_in(last), keys_for(winning_moves(last)) + "\r").contains("last stop")
}

test "Q quits from every page" {
  var driver = Driver(App.new())
  driver.press(each("", " ", " e", " l"))
  _ = driver.render()
  expect not driver.has_quit()
  driver.press("q")
  _ = driver.render()
  expect driver.has_quit()
}

test "a key does the same on every page, in whichever form the terminal sends it" {
  (usual, other) =
    each((up, "\x1bOA"), (down, "\x1bOB"), (right, "\x1bOC"), (left, "\x1bOD"), ("\x7f", "\x08"))
  page = each("", "e", "l", "?")
  expect after(built_in(5), "a{page}{other}") == after(built_in(5), "a{page}{usual}")
}

test "a key with no use, or with Ctrl, changes nothing" {
  expect after(built_in(0), "d" + each("x", "\t", "\x04", "\x15")).0 == after(built_in(0), "d").0
}
