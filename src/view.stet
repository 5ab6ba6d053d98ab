// What the screen shows.
import extra/term_ui as ui
import ./app { App }
import ./art { alarm, muted, plain }
import ./board { Scene }
import ./forecast
import ./keys
import ./legend
import ./list_page
import ./rules_page
import ./sight
import ./status
import ./title
import ./widgets { key_line }

// How long the weeds are drawn halfway between two cells.
pub const roll_time = 70ms

// This runs again after every key or timer, so it changes the state only inside a handler.
pub fn show(edit app: App) {
  if app.is_mid_roll and ui.after("roll {app.game.past.size}", roll_time) { app.settle() }
  var is_map_shown = false
  ui.column(height: :fill, padding: (1, 0), style: plain, () => match app.mode {
    :playing | :reaching => ui.with_size((columns, _) => is_map_shown = play_page(app, columns))
    :reading_rules => rules_page.show()
    :choosing(index) => list_page.show(app, index)
  })

  is_seen = sight.is_seen(position_name(app), is_map_shown)
  if app.is_waiting_for_mail and is_map_shown and is_seen and ui.after("go on", 0ms) {
    app.wait_for_mail(is_seen)
  }

  keys.listen(edit app, is_map_shown, is_seen)
}

// No two positions have the same name.
fn position_name(app: App) -> Text { "{app.level_index} {app.game.past.map(turn => turn.move)}" }

// Returns whether there was room for the map. The rows that the other lines leave it depend only on
// the level and the window.
fn play_page(app: App, columns: Size) -> Bool {
  title.show(app, columns)
  forecast.show(app.game, columns)
  is_map_shown = board_and_legend(app)
  ui.column(height: :fixed(2), () => ui.text(app.level().lesson, style: muted))
  status.show(app, columns)
  key_line([
    ("←↑↓→", "step"),
    ("Space", "wait"),
    ("E", "use"),
    ("U", "undo"),
    ("R", "retry"),
    ("H", "hint"),
    ("L", "list"),
    ("?", "rules"),
    ("Q", "quit"),
  ])

  is_map_shown
}

// Returns whether the map fits, with the margins that its level needs. The legend gives way if
// there wouldn't be a cell to spare on each side.
fn board_and_legend(app: App) -> Bool {
  (map_columns, map_rows) = board.size_of(app.game.yard.ground, app.margins())
  var fits = false
  ui.with_size((columns, rows) => ui.row(height: :fill, () => {
    fits = columns >= map_columns and rows >= map_rows
    if not fits {
      // It floats, because the lines above and below the map may have taken every row.
      return ui.overlay(:center, () => ui.text("Make the window larger.", style: alarm))
    }

    ui.canvas(
      (edit frame) => board.draw(
        edit frame,
        app.game.yard,
        app.game.preview(),
        scene_of(app),
        app.margins(),
      )
    )
    if columns >= map_columns + 2 * art.cell_columns + legend.columns {
      ui.canvas(
        width: :fixed(legend.columns),
        (edit frame) => legend.draw(edit frame, app.game.yard),
      )
    }
  }))

  fits
}

fn scene_of(app: App) -> Scene {
  game = app.game
  if app.is_mid_roll and game.past.last() is some(turn) {
    return :mid_roll(turn.before.weeds, game.winds[game.past.size - 1])
  }

  if game.outcome() == :delivered { :delivered } else { :at_rest }
}
