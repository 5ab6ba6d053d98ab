// Runs the built program on a terminal of its own, for a script to type at and read.
import exec
import io
import settings
import tasks
import extra/tui

// `screen` is a terminal emulator, which the program's output is played on.
pub type Player { child: exec.Child, screen: tui.Pane }

// Starts the program on the twelve, at 80 by 24.
pub fn Player.on_built_in() -> Player { Player.start(program(), 80, 24) }

// Starts the program on a route file with these contents, at 120 by 60.
pub fn Player.on_route(contents: [u8]) -> Player {
  io.save("route.txt", contents)
  Player.start("{program()} route.txt", 120, 60)
}

fn program() -> Command { settings.program("PROGRAM") else panic("PROGRAM isn't set") }

fn Player.start(command: Command, columns: Size, rows: Size) -> Player {
  options = exec.Start {
    input: :terminal,
    output: :terminal,
    rows,
    columns,
    input_permit: exec.any_input(),
  }

  :started(child) = exec.start(command, options) else panic("it didn't start")
  Player { child, screen: tui.Pane.new(columns, rows, 0) }
}

pub fn Player.press(self, keys: Str) {
  terminal = Exec.stream(@child, :input) else panic("it has no terminal")
  terminal.add(keys.bytes)
}

// It panics if the program stays silent for as long as `patience`.
pub fn Player.wait_for(edit self, text: Str, patience: Duration = 10s) {
  terminal = Exec.stream(@child, :input) else panic("it has no terminal")
  while not @screen.frame(0).text().contains(text) {
    output = tasks.limit_waits(patience, () => terminal.next()) catch _ { none }
    _ = @screen.push(output else panic("it didn't show {text}, but {@screen.frame(0).text()}"))
  }
}

pub fn Player.leave_rules(edit self) {
  @wait_for("Any key")
  @press(" ")
}

// Makes ten tries at the open level. Each runs `set_up` and then `timed`, and gives the time that
// `timed` took.
pub fn Player.time_tries<E>(
  edit self,
  set_up: fn(edit Player) fails E,
  timed: fn(edit Player) fails E,
) -> List<Duration> {
  var times = List<Duration>()
  for _ in 0..10 {
    set_up(edit self)
    start = Clock.monotonic()
    timed(edit self)
    times.push(Clock.monotonic() - start)
    @press("r")
  }

  times
}

pub fn Player.quit(self) {
  @press("q")

  // Read to the end, since it can't end while the terminal's buffer is full.
  terminal = Exec.stream(@child, :input) else panic("it has no terminal")
  while tasks.limit_waits(10s, () => terminal.next()) is not none {}
  if not exec.wait_for_end(@child) is :exited(0) { panic("it didn't end cleanly") }
}
