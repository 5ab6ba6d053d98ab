// H, and the hints as the player reads them. src/hint.tests checks how they're worked out.
import ./driver { Driver, built_in, down, game_after, left, right, screen_after, up }
import ./levels
import ./screen { status_line }

// Returns the keys that a player would press on reading this hint.
fn keys_for_hint(hint: Str) -> Text {
  if hint == "Hint: wait." { return " " }
  for (word, arrow) in [("up", up), ("down", down), ("left", left), ("right", right)] {
    if hint == "Hint: step {word}." { return arrow }
    if hint == "Hint: press E, and then {word}." { return "e{arrow}" }
  }

  turns = hint.strip_prefix("Hint: this try can't be won. Undo ") else panic("not a hint: {hint}")
  (count, _) = turns.cut(' ')
  "u".repeat(count.to_int() else panic("{count} isn't a number"))
}

test "H gives a hint, which costs no turn" {
  expect screen_after(built_in(0), " h").contains("Hint: step up.")
    and game_after(built_in(0), " h") == game_after(built_in(0), " ")
  expect screen_after(built_in(3), " aaa h").contains("Hint: press E, and then down.")
  expect screen_after(built_in(0), "    h").contains("Hint: this try can't be won. Undo 3 turns.")
  expect screen_after(built_in(0), " wd h").contains("Delivered!")
}

test "a hint is for the position that the player is in" {
  expect status_line(screen_after(built_in(0), "{up}h")) == "Hint: wait."
  typed = "{up}hr   h"
  expect status_line(screen_after(built_in(0), typed))
    == "Hint: this try can't be won. Undo 2 turns."
  expect status_line(screen_after(built_in(0), "{typed} h"))
    == "Hint: this try can't be won. Undo 3 turns."
  expect status_line(screen_after(built_in(0), "{typed} huuh"))
    == "Hint: this try can't be won. Undo 1 turn."
  expect status_line(screen_after(built_in(0), "{typed} huuuh")) == "Hint: step up."
}

test "a hint stays if H is pressed again, and takes the place of a refusal" {
  expect status_line(screen_after(built_in(0), each("hh", "sh"))) == "Hint: wait."
}

test "doing what the hints say, with the arrow keys, wins every level" {
  var driver = Driver(built_in(each(0..levels.all.size)))
  turns = driver.app.game.winds.size

  // The player starts afresh, or from a loss, which takes one more hint.
  driver.press(" ".repeat(each(0, turns)))
  for _ in 0..=turns {
    driver.press("h")
    line = status_line(driver.render())
    if line.starts_with("Hint") { driver.press(keys_for_hint(line)) }
  }

  expect status_line(driver.render()).starts_with("Delivered!")
}
