import ./app { App }
import ./driver { Driver, built_in, game_after }
import ./screen { words_of }

test "the program opens on the rules, and the key that leaves them isn't a move" {
  var driver = Driver(App.new())
  expect driver.render().contains("Each takes a turn.")
  driver.press("d")
  expect driver.render().contains("mail in 4 turns")
  expect game_after(built_in(0), "d? ") == game_after(built_in(0), "d")
}

test "the rules tell of F, and still fit" {
  var driver = Driver(App.new(), (80, each(23, 24)))
  screen = driver.render()
  expect words_of(screen).contains("F waits for the mail.")
  expect screen.contains("Each takes a turn.") and not screen.contains("…")
}
