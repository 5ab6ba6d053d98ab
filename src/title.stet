// The title over the map: which level is open, and how many panels the keeper is carrying.
import extra/tui { Run }
import ./app { App }
import ./art { bright, good, muted, plain }
import ./widgets { steady_text }

// What a window of 80 columns has inside its padding.
const full_columns = 78

pub fn show(app: App, columns: Size) {
  forms = every_form(app, columns)
  steady_text(forms[app.game.yard.panels_in_hand], forms, columns)
}

// The title for each number of panels that she could carry in this level, from none up.
fn every_form(app: App, columns: Size) -> List<List<Run>> {
  List.filled_by(app.level().panel_count() + 1, panels => form(app, panels, columns))
}

fn form(app: App, panels: Size, columns: Size) -> List<Run> {
  heading: List<Run> = [
    Run { text: "TUMBLEWEED DELIVERY", style: bright },
    Run { text: "   {app.level_index + 1}/{app.route.stops.size}  ", style: muted },
  ]
  name = Run { text: app.level().name, style: plain }
  count = Run {
    text: if panels > 0 { "   carrying {panels.with_noun("panel", "panels")}" } else { "" },
    style: good,
  }

  if columns >= full_columns {
    on_one_row(heading, name, count, columns)
  } else {
    wrapped(heading + [name], count, columns)
  }
}

// The name gives way, and ends in an ellipsis.
fn on_one_row(take heading: List<Run>, name: Run, take count: Run, columns: Size) -> List<Run> {
  room = columns - tui.row_width(heading + [count])
  heading + [Run { ..name, text: tui.truncate(name.text, room) }, count]
}

// The name is shown whole. The count is kept together, on a new row if it doesn't fit on the last.
// That row is measured as it's drawn, because wrapping allows no column for a soft hyphen in the
// name, but drawing does.
fn wrapped(take named: List<Run>, take count: Run, columns: Size) -> List<Run> {
  if count.text.is_empty() { return named }
  last_row = tui.wrap(named, columns).last() else panic("a title has a row")
  fits = tui.row_width(last_row + [count]) <= columns
  named + [if fits { count } else { Run { ..count, text: "\n{count.text.trim_start()}" } }]
}
