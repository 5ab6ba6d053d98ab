import ./driver { built_in, from_file, left, render_in, screen_after }
import ./samples { borrowed }
import ./screen { shows_map }

test "the screen says when the keeper is carrying a panel" {
  expect screen_after(built_in(5), "").contains("carrying 1 panel")
  expect not screen_after(built_in(5), "ed").contains("carrying")
}

test "lifting a panel leaves the map and the count in sight, however wide the name" {
  file = borrowed.replace("Borrowed", "郵".repeat(24))
  screen = screen_after(from_file(file), left)
  expect shows_map(screen) and screen.contains("carrying 1 panel")
  expect screen.contains("mail in 3 turns")
  expect screen_after(from_file(file), "{left}u").contains("mail in 4 turns")
}

test "soft hyphens in a name don't push the count of panels out of sight" {
  var app = from_file(borrowed.replace("Borrowed", "\u{ad}".repeat(11)))
  app.walk(:west)
  expect render_in((each(48..=60), 30), app).contains("carrying 1 panel")
}
