// The screen as a whole. It shows the page that's open, and listens for keys.
import extra/term_ui as ui
import ./app { App }
import ./art { plain }
import ./keys
import ./list_page
import ./pause
import ./play_page
import ./rules_page

// This runs again after every key or timer, so it changes the state only inside a handler.
pub fn show(edit app: App) {
  play_page.settle_after_roll(edit app)
  var is_map_shown = false
  ui.column(height: :fill, padding: (1, 0), style: plain, () => match app.mode {
    :playing | :reaching =>
      ui.with_size((columns, _) => is_map_shown = play_page.show(app, columns))
    :reading_rules => rules_page.show()
    :choosing(index) => list_page.show(app, index)
  })

  sight = pause.watch_map(app, is_map_shown)
  pause.end_once_seen(edit app, sight)
  keys.listen(edit app, sight)
}
