// What the screen shows.
import extra/term_ui as ui
import ./app { App }
import ./art { plain }
import ./keys
import ./list_page
import ./pause
import ./play_page
import ./rules_page

// How long the weeds are drawn halfway between two cells.
pub const roll_time = 70ms

// This runs again after every key or timer, so it changes the state only inside a handler.
pub fn show(edit app: App) {
  if app.is_mid_roll and ui.after("roll {app.game.past.size}", roll_time) { app.settle() }
  var is_map_shown = false
  ui.column(height: :fill, padding: (1, 0), style: plain, () => match app.mode {
    :playing | :reaching =>
      ui.with_size((columns, _) => is_map_shown = play_page.show(app, columns))
    :reading_rules => rules_page.show()
    :choosing(index) => list_page.show(app, index)
  })

  sight = pause.watch_map(app, is_map_shown)
  pause.end_once_seen(edit app, sight)
  keys.listen(edit app, sight)
}
