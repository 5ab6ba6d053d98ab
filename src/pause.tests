import random
import ./art
import ./driver { Driver, after, built_in, from_file, route_of }
import ./game { Game }
import ./grid { Cell }
import ./samples { anchor_chain, sawmill, slow, stuck }
import ./screen { shows_map, status_line }

// F's pause at a lit post.

// Presses F, and returns as its pause begins. After 8 Spaces, that's before F's first turn.
fn paused_at_post(spaces: Size = 0) -> Driver {
  var driver = Driver(built_in(anchor_chain))
  expect not driver.render().contains(art.lit_post.bottom)
  driver.press("{" ".repeat(spaces)}f")
  expect driver.render().contains(art.lit_post.bottom) and driver.app.game.past.size == 8
  _ = driver.render_for(1ms)  // The pause counts from the next frame.
  driver
}

// Checks that the post stays lit for 0.12 s, and that the mail then comes with no further key.
fn expect_pause_then_mail(edit driver: Driver, forecast: Str) {
  screen = driver.render_for(119ms)
  expect screen.contains(forecast) and screen.contains("The lit post will cut")
  expect screen.contains(art.lit_post.bottom)
  expect driver.render_for(2ms).contains("The mail is here.")
}

// A player who notes the last position that was in sight, and how long it has had a post lit.
type Watcher {
  driver: Driver,
  screen: Text = "",
  drawn: Game,
  shown: Game,
  lit_for: Duration = 0ms,
}

// Plays the keys, which takes some time, and only then puts the new frame on the screen.
fn Watcher.play(edit self, typed: Str, time_taken: Duration) {
  @driver.press(typed)
  screen = @driver.render()
  @wait(time_taken)
  (@screen, @drawn) = (screen, @driver.app.game)

  // F is never left waiting for another key.
  if shows_map(@screen) and @driver.app.is_waiting_for_mail { expect @driver.has_timer() }
}

fn Watcher.wait(edit self, time: Duration) {
  @driver.advance(time)
  if time == 0ms or not shows_map(@screen) { return }
  if @drawn != @shown { (@shown, @lit_for) = (@drawn, 0ms) }
  if @screen.contains(art.lit_post.bottom) { @lit_for += time }
}

// The game as it would be after these keys, and any timers that are due.
fn Watcher.game_after(self, typed: Str) -> Game {
  var trial = copy self
  trial.play(typed, 0ms)
  trial.driver.app.game
}

// Checks the turns by which F has got from one game to the other.
fn Watcher.expect_posts_seen(self, from: Game, to: Game) {
  var game = copy from
  for _ in from.past.size..to.past.size {
    if game.has_lit_post() { expect game == @shown and @lit_for >= 120ms }
    game.play(:wait)
  }
}

test "F shows a lit post for a moment, even if it's pressed again, and then goes on to the mail" {
  var driver = paused_at_post(each(0, 8))
  driver.press(each("", "ff", "x", "\r"))
  driver.advance(time_to_see - 1ms)
  expect status_line(driver.render()).starts_with("The lit post will cut")
  driver.advance(1ms)
  expect driver.render().contains("The mail is here.")
}

test "a key in F's pause does what it would after as many Spaces, and F goes no further" {
  var driver = paused_at_post(each(0, 8))
  typed = each(" ", "a", "e", "u", "r", "h", "l", "ll", "? ")
  driver.press(typed)
  screen = driver.render_after_pauses()
  expect (driver.app, screen) == after(built_in(anchor_chain), " ".repeat(8) + typed)
}

test "F reaches the mail, even if it's undone and pressed again as its pause ends" {
  var driver = paused_at_post()
  driver.advance(each(time_to_see / 2, time_to_see))
  driver.press(each("uf", "rf"))
  expect driver.render_after_pauses().contains("The mail is here.")
}

test "F plays no turn while the window is too small, and shows the post again before it goes on" {
  var driver = paused_at_post()
  driver.resize((80, 12))
  expect driver.render_after_pauses().contains("Make the window larger.")
  driver.resize((80, 24))
  expect driver.render_after_roll().contains(art.lit_post.bottom)
  expect driver.app.game.past.size == 8
  expect driver.render_after_pauses().contains("The mail is here.")
}

test "F's pause is whole, however long the keys that came with it took" {
  set_time_limit(120s)  // The level is checked, and its hint is slow.
  (typed, time_taken) = each(("hf", 200ms), ("f", 0ms))
  var driver = Driver(App.new(route_of(slow)), (120, 60))
  driver.press(" {typed}")
  _ = driver.render()

  // The frame is on the screen only once its keys have been played.
  driver.advance(time_taken)
  expect_pause_then_mail(edit driver, "mail in 10 turns")
}

test "F pauses before its first turn at a post that has just lit up, but not at one I've seen" {
  var driver = Driver(built_in(anchor_chain))
  driver.press(" ".repeat(7))
  _ = driver.render_for(1s)
  driver.press(" f")
  expect_pause_then_mail(edit driver, "mail in 3 turns")
  driver.press("uuu")
  expect driver.render_for(1s).contains(art.lit_post.bottom)
  driver.press("f")
  expect driver.render().contains("The mail is here.")
}

test "F goes on at once from a post that I've seen, whatever I've looked at since" {
  var driver = Driver(built_in(anchor_chain))
  driver.press(" ".repeat(8))
  _ = driver.render_for(121ms)
  (earlier, with_f) = each(("h", ""), ("", "h"), ("e", "x"), ("l", "l"), ("?", " "), ("", "u "))
  driver.press(earlier)
  _ = driver.render()
  driver.press("{with_f}f")
  expect driver.render().contains("The mail is here.")
}

test "time on another page, or with no room for the map, isn't time to see a post" {
  var driver = Driver(built_in(anchor_chain))
  driver.press(" ".repeat(8))
  _ = driver.render_for(each(0ms, 100ms))
  (away, rows, back) = each(("l", 24, "l"), ("?", 24, " "), ("", 12, ""))
  driver.press(away)
  driver.resize((80, rows))
  _ = driver.render_for(1s)
  driver.resize((80, 24))
  driver.press("{back}{each("", "h")}f")
  expect_pause_then_mail(edit driver, "mail in 3 turns")
}

test "F pauses on every turn at a lit post that can't cut, and still reaches the mail" {
  var driver = Driver(from_file(stuck))
  _ = driver.render_for(1s)
  driver.press("f")
  for turns in reverse 5..=15 {
    for screen in [driver.render(), driver.render_for(120ms)] {
      expect screen.contains("mail in {turns} turns") and screen.contains(art.lit_post.bottom)
    }

    driver.advance(1ms)
  }

  expect driver.render().contains("The mail is here.")
  expect [7, 8].all(x => driver.app.game.yard.weeds.has(Cell { x, y: 2 }))
}

test "whatever keys come with F, and however slowly, it plays no lit post that I haven't seen" (
  seed: u64,
) {
  set_time_limit(120s)
  keys = [" ", " ", " ", "a", "d", "e", "u", "u", "r", "h", "l", "ll", "?", "x", "\x1b"]
  times = [0ms, 0ms, 1ms, 60ms, 119ms, 200ms]
  var rng = random.new(seed)
  start = if rng.below(2) == 0 {
    from_file(sawmill)
  } else {
    built_in([7, anchor_chain][rng.below(2)])
  }

  var watcher = Watcher { driver: Driver(start, (80, 40)), drawn: start.game, shown: start.game }
  for _ in 0..40 {
    if rng.below(8) == 0 { watcher.driver.resize((80, [12, 40, 41][rng.below(3)])) }
    watcher.expect_posts_seen(watcher.driver.app.game, watcher.game_after(""))
    var typed = ""
    if rng.below(2) == 0 {
      for _ in 0..rng.below(4) { typed.add(keys[rng.below(keys.size)]) }
      if rng.below(3) > 0 {
        watcher.expect_posts_seen(watcher.game_after(typed), watcher.game_after("{typed}f"))
        typed.add("f")
      }
    }

    watcher.play(typed, times[rng.below(times.size)])
    watcher.wait(times[rng.below(times.size)])
  }
}
