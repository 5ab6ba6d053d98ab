import ./driver { Driver, built_in, screen_after }

test "the forecast shows every wind to come, and loses one each turn" {
  expect screen_after(built_in(8), "").contains("Winds  ↑  ↑  ↑  →  →  ⇒! ↓  mail in 7 turns")
  expect screen_after(built_in(8), "      ").contains("Winds  ↓  mail in 1 turn")
}

test "the next wind is the one that's highlighted" {
  var driver = Driver(built_in(0))
  driver.press("  ")
  expect driver.render_highlight() == "↑"
}
