import ./driver {
  Driver, built_in, down, from_file, game_after, left, right, route_of, screen_after, up,
}
import ./levels
import ./samples { porch, porch_as }
import ./screen { status_line, words_of }

test "the list opens any level, and stops at its ends" {
  expect game_after(built_in(0), "lss" + each("\r", " ")) == game_after(built_in(2), "")
  expect game_after(built_in(0), "l{up}\r") == game_after(built_in(0), "")
  expect game_after(built_in(10), "lsss\r") == game_after(built_in(11), "")
}

test "the list highlights the level that Enter opens" {
  var driver = Driver(built_in(3))
  driver.press("l{down}{down}{up}{left}")
  expect driver.render_highlight() == "5  The Long Way Round"
  driver.press("\r")
  expect driver.render().contains("5/12  The Long Way Round")
}

test "the list marks the levels that were won, and no others" {
  expect screen_after(built_in(0), " wd \rl").count("delivered") == 1
  expect screen_after(built_in(0), "    l").count("delivered") == 0
  expect screen_after(built_in(1), "wd d  l")
      .lines()
      .filter(line => line.contains("delivered"))
      .map(line => words_of(line))
    == ["2 Hooked delivered"]
}

test "leaving the list keeps the game as it was" {
  expect game_after(built_in(0), "dls{each("\x1b", "l")} ") == game_after(built_in(0), "d ")
}

test "choosing the open level goes back to the try, and starts again once its mail has come" {
  var typed = ""
  for (more, shown) in [
    (" {up}{right}l\r", "mail in 1 turn"),
    ("l{down}{up} ", "mail in 1 turn"),
    ("u", "mail in 2 turns"),
    ("{right} ", "Delivered!"),
    ("l\r", "mail in 4 turns"),
    ("l", "delivered"),
  ] {
    typed.add(more)
    expect screen_after(built_in(0), typed).contains(shown)
  }
}

test "a lost level starts again from the list, and so does one that was left for another" {
  expect game_after(built_in(0), each("    l\r", " ls\rlw\r")) == levels.all[0].start()
}

test "Enter and the list reach each of a file's levels, and no others" {
  file = porch + porch_as("Stoop", "ssnn")
  expect status_line(screen_after(from_file(file), "ddd "))
    == "Delivered! Press Enter for the next stop."
  expect screen_after(from_file(file), each("ddd \r", "lsss\r")).contains("2/2  Stoop")
  expect words_of(screen_after(from_file(file), "ddd l"))
    .starts_with("THE MAIL ROUTE 1 Porch delivered 2 Stoop ↑↓ choose")
}

test "the list scrolls to the last of 30 levels, and opens it" {
  var driver = Driver(App.new(route_of(porch.repeat(30))))
  driver.press(" l{down.repeat(29)}")
  expect driver.render_highlight() == "30  Porch"
  driver.press("\r")
  expect driver.render().contains("30/30  Porch")
}

test "the chosen level is in sight all the way down and up the longest list, which stays full" {
  rows = each(6, 7, 16, 24, 55, 60)
  var driver = Driver(App.new(route_of(porch.repeat(50))), (80, rows))
  driver.press(" l")
  for step in 0..99 {
    expect driver.render_highlight() == "{50 - (49 - step).abs()}  Porch"
    expect driver.render().count("Porch") == min(rows - 5, 50)
    driver.press(if step < 49 { down } else { up })
  }
}
