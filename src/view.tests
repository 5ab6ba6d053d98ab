// The screen as a whole. Each of its pages and lines has its own file of tests.
import ./driver { Driver, built_in, from_file, keys_for, right, screen_after }
import ./levels
import ./samples { porch }
import ./screen { expect_legible, status_line, words_of }
import ./solutions { winning_moves }

test "every level fits the screen, and can be won from the keyboard" {
  index = each(0..levels.all.size)
  level = levels.all[index]
  expect screen_after(built_in(index), "").contains("POST OFFICE")
  expect words_of(screen_after(built_in(index), "")).contains(level.lesson)
  expect screen_after(built_in(index), keys_for(winning_moves(index))).contains("Delivered!")
}

test "all of each page can be seen, however few colors there are" {
  var driver = Driver(built_in(levels.all.size - 1))
  driver.press(each("", "?", "l", "e", "h", "        "))
  expect_legible(driver.render_frame())
}

test "any keys can be typed in a window of any size" (choices: List<u8>, columns: u8, rows: u8) {
  typed = ["w", "a", "s", "d", " ", "f", "e", "u", "r", "h", "l", "?", "\r", "\x1b", "x"]
  var driver = Driver(App.new(), (Int(columns) / 2, Int(rows) / 6))
  for choice in choices {
    driver.press(typed[choice % typed.size])
    _ = driver.render()
    expect driver.app.game.winds == driver.app.level().start().winds
  }
}

test "a file's level has its own count, name, lesson and hints, and can be the last stop" {
  screen = screen_after(from_file(porch), "h")
  expect screen.contains("1/1  Porch") and screen.contains("Keep it out.")
  expect status_line(screen) == "Hint: step right."
  expect status_line(screen_after(from_file(porch), "{right}{right}{right} {each("", "\r", "h")}"))
    == "Delivered! That was the last stop on the route."
}
