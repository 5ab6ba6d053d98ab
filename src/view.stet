// What the screen shows.
import extra/term_ui as ui
import ./app { App }
import ./art { plain }
import ./keys
import ./list_page
import ./play_page
import ./rules_page
import ./sight

// How long the weeds are drawn halfway between two cells.
pub const roll_time = 70ms

// This runs again after every key or timer, so it changes the state only inside a handler.
pub fn show(edit app: App) {
  if app.is_mid_roll and ui.after("roll {app.game.past.size}", roll_time) { app.settle() }
  var is_map_shown = false
  ui.column(height: :fill, padding: (1, 0), style: plain, () => match app.mode {
    :playing | :reaching =>
      ui.with_size((columns, _) => is_map_shown = play_page.show(app, columns))
    :reading_rules => rules_page.show()
    :choosing(index) => list_page.show(app, index)
  })

  is_seen = sight.is_seen(position_name(app), is_map_shown)
  if app.is_waiting_for_mail and is_map_shown and is_seen and ui.after("go on", 0ms) {
    app.wait_for_mail(is_seen)
  }

  keys.listen(edit app, is_map_shown, is_seen)
}

// No two positions have the same name.
fn position_name(app: App) -> Text { "{app.level_index} {app.game.past.map(turn => turn.move)}" }
