// tumbleweed [--check] [FILE]
//
// Plays Tumbleweed Delivery on the terminal until the player quits, or checks a route's levels.
import cli
import io
import screen_io { ScreenIo }
import terminal
import extra/term_ui as ui
import ./app { App }
import ./level { Level }
import ./levels
import ./route { Route }
import ./route_file
import ./verdict
import ./view

// Tumbleweed Delivery: clear the post office's doorway before the mail arrives.
data Options {
  file: cli.File?,  // a route to use in place of the twelve levels
  check: Bool,      // say whether each level is fit to be played, and don't play
}

Options is cli.Cli { file as "FILE" }

// How long the program has to finish after a signal such as SIGTERM.
const time_to_stop = 5s

// Takes over the terminal, runs the view until it ends, and then puts the terminal back.
fn run_on_screen(edit app: App) -> ui.Ending {
  // Without Alt, a key that comes right after Esc isn't lost.
  options = ui.Options { uses_mouse: false, uses_alt: false }
  (ending, received) = terminal.full_screen(time_to_stop, screen => with ScreenIo = screen.io() {
    ui.run(edit app, options, (edit draft, edit provider) => with ui.View = edit provider {
      view.show(edit draft)
    })
  })

  // If a signal stopped the program, it exits by that signal once main has returned.
  if received is some(signal) { Signals.exit_with_signal(signal) }
  ending
}

fn play(route: Route) -> u8 {
  var app = App.new(route)
  ending = run_on_screen(edit app) catch e {
    return io.report(1, "tumbleweed: can't use the terminal: {e}")
  }

  match ending {
    :quit => 0
    :interrupted => 130  // as a shell reports Ctrl-C
  }
}

fn check(listed: [Level]) -> u8 {
  var code: u8 = 0
  for index, level in listed {
    found = verdict.of(level.start())
    Console.print(found.line(index, level.name))
    if found is not :ok(_, _) { code = 1 }
  }

  code
}

// Says what's wrong with the file, and returns none, if it doesn't hold a route.
fn read_file(file: cli.File) -> List<Level>? {
  route_file.read_levels(io.read(file.path())) catch e {
    io.print_error(match e {
      io.Error(error) => "{file.text()}: {error.reason}"
      route_file.Fault { line: none, reason } => "{file.text()}: {reason}"
      route_file.Fault { line: some(line), reason } => "{file.text()}:{line}: {reason}"
    })

    return none
  }
}

fn main() -> u8 {
  options = cli.read<Options>("tumbleweed") catch e { return cli.report(e) }
  file = options.file
    else return if options.check { check(levels.all) } else { play(Route.built_in()) }
  listed = read_file(file) else return 2
  if options.check { return check(listed) }
  play(Route.checked(listed) catch unfit {
    io.print_error(unfit.lines.join("\n"))
    return 1
  })
}
