// The pieces that the pages share.
import extra/term_ui as ui
import extra/tui { Run }
import ./art { bright, muted }

// Shows text that changes in play. It always takes the rows that the longest of its `forms` needs,
// so that it's never cut short and never takes room from the map.
pub fn steady_text(take runs: List<Run>, forms: [List<Run>], columns: Size) {
  rows = forms.map(form => tui.wrap(form, columns).size).max() else panic("a text has a form")
  ui.column(height: :fixed(rows), () => ui.styled_text(runs))
}

// Lists keys, each with what it does.
pub fn key_line(entries: [(Str, Str)]) {
  var runs = List<Run>()
  for (key, action) in entries {
    runs.push(Run { text: key, style: bright })
    runs.push(Run { text: " {action}  ", style: muted })
  }

  ui.styled_text(runs)
}
