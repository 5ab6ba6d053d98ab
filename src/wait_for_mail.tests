// F, which waits until the mail comes. src/pause.tests has the timing of its pause at a lit post.
import random
import ./app { App }
import ./art
import ./driver {
  Driver, after, built_in, from_file, game_after, right, route_of, screen_after, up,
}
import ./moves { has_just_broken, random_move }
import ./pause { time_to_see }
import ./samples { long_wait, sawmill }
import ./screen { status_line, words_of }
import ./solutions { LevelIndex }

// Presses F after a few random moves, and follows it frame by frame with presses of Space.
fn compare_f_with_spaces(take start: App, edit rng: random.Rng) {
  for _ in 0..rng.below(4) { start.play(random_move(edit rng)) }
  if start.game.outcome() is not none { start.undo() }
  var driver = Driver(start, (80, 40)), by_hand = Driver(start, (80, 40))
  var screen = driver.render_for(1s)
  driver.press("f")
  while driver.app.game.outcome() is none {
    shown_turn = driver.app.game.past.size
    was_lit = screen.contains(art.lit_post.bottom)
    screen = driver.render()
    expect driver.app.game.past.size > shown_turn
    for turn in shown_turn..driver.app.game.past.size {
      by_hand.press(" ")
      _ = by_hand.render()
      if has_just_broken(by_hand.app.game) and not driver.app.game.winds[turn].is_gust {
        expect was_lit and turn == shown_turn
      }
    }

    expect driver.app.game == by_hand.app.game
    _ = driver.render_for(1ms)  // The pause counts from the next frame.
    driver.advance(time_to_see)
  }

  expect driver.app == by_hand.app
}

test "F waits until the mail comes, and a hint counts its turns one by one" {
  screen = screen_after(built_in(0), "f")
  expect screen.contains("The mail is here.")
  expect status_line(screen)
    == "The doorway is buried, and the mail rides on. U undoes, and R tries again."
  expect status_line(screen_after(built_in(0), "fh"))
    == "Hint: this try can't be won. Undo 3 turns."
}

test "a win by F is marked in the list, and Enter goes on" {
  won = "{up}{right}{right}f"
  expect status_line(screen_after(built_in(1), won)) == "Delivered! Press Enter for the next stop."
  expect after(built_in(1), "{won}f") == after(built_in(1), won)
  expect words_of(screen_after(built_in(1), "{won}fl")).contains("2 Hooked delivered")
  expect screen_after(built_in(1), "{won}fl\x1b\r").contains("3/12  Bad Company")
}

test "U takes back one of F's turns, and a capital F waits too" {
  steps = "{up}{right}{right}"
  expect screen_after(built_in(1), "{steps}fu").contains("mail in 1 turn")
  expect screen_after(built_in(1), "{steps}fuuu").contains("mail in 3 turns")
  expect game_after(built_in(1), "{steps}fuuu") == game_after(built_in(1), steps)
  expect status_line(screen_after(built_in(1), "{steps}fuuuF"))
    == "Delivered! Press Enter for the next stop."
}

test "once the mail has come, F does nothing, and leaves a hint on the screen" {
  typed = each("f", "fh", " wd ")
  expect after(built_in(0), "{typed}f") == after(built_in(0), typed)
}

test "F only calls off a reach or leaves the rules, and does nothing in the list" {
  (app, screen) = after(built_in(0), each("ef", "?f", "lf\x1b"))
  expect screen.contains("mail in 4 turns") and not screen.contains("which way")
  expect app == after(built_in(0), "").0
  expect after(built_in(0), "lf") == after(built_in(0), "l")
}

test "F waits out a file's sixteen winds, and each wait takes its own U" {
  steps = right.repeat(3)
  expect status_line(screen_after(from_file(long_wait), "{steps}f"))
    == "Delivered! That was the last stop on the route."
  screen = screen_after(from_file(long_wait), "{steps}f{"u".repeat(13)}")
  expect screen.contains("mail in 13 turns") and screen == screen_after(from_file(long_wait), steps)
}

test "F plays no turn in a window that's too small for the level" {
  var driver = Driver(App.new(route_of(long_wait)), (80, 12))
  driver.press(" f")
  expect driver.render_after_roll().contains("Make the window larger.")
  driver.resize((80, 24))
  expect driver.render_after_roll().contains("mail in 16 turns")
}

test "in the twelve, F ends where Spaces would, and no post cuts unless it's lit on the screen" (
  index: LevelIndex,
  seed: u64,
) {
  var rng = random.new(seed)
  compare_f_with_spaces(built_in(index), edit rng)
}

test "in a file's level, F shows a post before each of its cuts" (seed: u64) {
  var rng = random.new(seed)
  compare_f_with_spaces(from_file(sawmill), edit rng)
}
