// The one way that tests drive the screen. It needs no terminal, and its time is simulated.
import extra/term_ui as ui
import extra/tui { Frame }
import ./app { App }
import ./game { Game }
import ./pause { time_to_see }
import ./play_page { roll_time }
import ./route { Route }
import ./route_file
import ./solutions { LevelIndex }
import ./view
import ./yard { Move }

// What a terminal sends for the arrow keys.
pub const up = "\x1b[A"
pub const down = "\x1b[B"
pub const right = "\x1b[C"
pub const left = "\x1b[D"

pub fn keys_for(moves: [Move]) -> Text {
  letters = ["w", "d", "s", "a"]
  moves
    .map(move => match move {
      :wait => " "
      :step(toward) => "{letters[Int(toward)]}"
      :reach(toward) => "e{letters[Int(toward)]}"
    })
    .join("")
}

pub fn route_of(file: Str) -> Route { Route.checked(route_file.read_levels(file)) }

// A sitting that has left the rules, and is at the start of this level.
pub fn open_level(take route: Route, index: Size) -> App {
  var app = App.new(route)
  app.open(index)
  app
}

pub fn built_in(index: LevelIndex) -> App { open_level(Route.built_in(), index) }

pub fn from_file(file: Str) -> App { open_level(route_of(file), 0) }

pub type Driver { pub app: App, session: ui.Session }

pub fn Driver.new(take app: App, size: (Int, Int) = (80, 24)) -> Driver {
  Driver { app, session: ui.Session.new(size) }
}

// The keys arrive together, and are played at the next render.
pub fn Driver.press(edit self, keys: Str) { @session.send_keys(keys, uses_alt: false) }

pub fn Driver.resize(edit self, size: (Int, Int)) { @session.resize(size) }

// Lets time pass with no frame, as it does while the program is busy.
pub fn Driver.advance(edit self, time: Duration) { @session.advance(time) }

pub fn Driver.has_quit(self) -> Bool { @session.has_quit() }

pub fn Driver.has_timer(self) -> Bool { @session.next_timeout() is not none }

// Plays the keys and the timers that are due, and draws the result.
pub fn Driver.render_frame(edit self) -> Frame {
  @session.render((edit provider) => with ui.View = edit provider { view.show(edit @app) })
}

pub fn Driver.render(edit self) -> Text { @render_frame().text() }

// Returns just the text that's highlighted.
pub fn Driver.render_highlight(edit self) -> Text { ui.highlighted_text(@render_frame()).trim() }

// Returns the screen once the weeds have stopped rolling, which is before a pause of F's is over.
pub fn Driver.render_after_roll(edit self) -> Text {
  _ = @render()
  @advance(roll_time)
  @render()
}

// Lets time pass as the event loop does, with a frame at each timer, and returns the last screen.
pub fn Driver.render_for(edit self, time: Duration) -> Text {
  var remaining = time
  loop {
    screen = @render()
    if remaining == 0ms { return screen }
    step = min(@session.next_timeout() else remaining, remaining)
    @advance(step)
    remaining -= step
  }
}

// Returns the screen once F has had time to pause before every wind.
pub fn Driver.render_after_pauses(edit self) -> Text {
  @render_for(time_to_see * (@app.game.winds.size + 1))
}

// Types the keys at 80 by 24, and returns the state and the screen after the roll.
pub fn after(take start: App, typed: Str) -> (App, Text) {
  var driver = Driver(start)
  driver.press(typed)
  screen = driver.render_after_roll()
  (driver.app, screen)
}

pub fn screen_after(take start: App, typed: Str) -> Text { after(start, typed).1 }

pub fn game_after(take start: App, typed: Str) -> Game { after(start, typed).0.game }

// The screen as it would be in a window of this size.
pub fn render_in(size: (Int, Int), take app: App) -> Text {
  var driver = Driver(app, size)
  driver.render()
}
