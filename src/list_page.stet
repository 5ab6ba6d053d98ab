// The list of levels.
import extra/term_ui as ui
import extra/tui { Style }
import ./app { App }
import ./art { bright, good, plain }
import ./widgets { key_line }

pub fn show(app: App, selected: Size) {
  ui.column(height: :fill, padding: (2, 1), () => {
    ui.label("THE MAIL ROUTE", style: bright)
    ui.label("")
    ui.with_size((_, rows) => {
      count = app.route.stops.size
      first = first_listed(selected, count, rows)
      for index in first..min(first + rows, count) { level_line(app, index, index == selected) }
    })
  })

  key_line([("↑↓", "choose"), ("Enter", "play"), ("Esc", "back"), ("Q", "quit")])
}

// Scrolls the list so that the chosen level is in the middle, or as near to it as the ends allow.
fn first_listed(selected: Size, count: Size, rows: Size) -> Size {
  claim if selected < count and rows > 0 { result <= selected < result + rows }
  claim result == 0 or result + rows <= count

  max(min(selected - rows / 2, count - rows), 0)
}

fn level_line(app: App, index: Size, is_selected: Bool) {
  name = app.route.stops[index].level.name
  mark = if app.delivered.has(index) { "delivered" } else { "" }
  line = "{"{index + 1}".pad_start(3)}  {name.pad_end(26)}{mark.pad_end(10)}"
  ui.label(line, style: Style {
    ..if app.delivered.has(index) { good } else { plain },
    reverse: is_selected,
  })
}
