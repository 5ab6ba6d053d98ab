import ./driver { built_in, down, from_file, left, render_in, screen_after }
import ./samples { borrowed, porch_with_panel }
import ./screen { shows_map }

test "the screen says when the keeper is carrying a panel" {
  expect screen_after(built_in(5), "").contains("carrying 1 panel")
  expect not screen_after(built_in(5), "ed").contains("carrying")
}

test "lifting a panel leaves the map and the count in sight, however wide the name" {
  file = borrowed.replace("Borrowed", "郵".repeat(24))
  screen = screen_after(from_file(file), left)
  expect shows_map(screen) and screen.contains("carrying 1 panel")
  expect screen.contains("mail in 3 turns")
  expect screen_after(from_file(file), "{left}u").contains("mail in 4 turns")
}

test "soft hyphens in a name don't push the count of panels out of sight" {
  var app = from_file(borrowed.replace("Borrowed", "\u{ad}".repeat(11)))
  app.walk(:west)
  expect render_in((each(48..=60), 30), app).contains("carrying 1 panel")
}

test "the count of panels goes past the three that a level can start with" {
  start = from_file(porch_with_panel.replace("ssnn\n", "ssnn\npanels: 3\n"))
  (typed, panels) = each(("", 3), (left, 4), ("{left}e{down}", 3), ("{left}e{down}u", 4))
  expect screen_after(start, typed).lines()[0].contains("carrying {panels} panels")
}

test "a wide name gives way to the count of panels, but only while there is one" {
  start = from_file(porch_with_panel.replace("Porch", "郵".repeat(24)))
  (typed, shown) = each(
    ("", "郵".repeat(24)),
    (left, "{"郵".repeat(15)}…   carrying 1 panel"),
    ("{left}u", "郵".repeat(24)),
  )
  expect screen_after(start, typed).lines()[0].trim() == "TUMBLEWEED DELIVERY   1/1  {shown}"
}
