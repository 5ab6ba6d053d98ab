// The page of play: the map and its legend, with the lines above and below them.
import extra/term_ui as ui
import ./app { App }
import ./art { alarm, muted }
import ./board { Scene }
import ./forecast
import ./legend
import ./status
import ./title
import ./widgets { key_line }

// How long the weeds are drawn halfway between two cells.
pub const roll_time = 70ms

pub fn settle_after_roll(edit app: App) {
  if app.is_mid_roll and ui.after("roll {app.game.past.size}", roll_time) { app.settle() }
}

// Returns whether there was room for the map. The rows that the other lines leave it depend only on
// the level and the window.
pub fn show(app: App, columns: Size) -> Bool {
  title.show(app, columns)
  forecast.show(app.game, columns)
  is_map_shown = board_and_legend(app)
  ui.column(height: :fixed(2), () => ui.text(app.level().lesson, style: muted))
  status.show(app, columns)
  key_line([
    ("←↑↓→", "step"),
    ("Space", "wait"),
    ("E", "use"),
    ("U", "undo"),
    ("R", "retry"),
    ("H", "hint"),
    ("L", "list"),
    ("?", "rules"),
    ("Q", "quit"),
  ])

  is_map_shown
}

// Returns whether the map fits, with the margins that its level needs. The legend gives way if
// there wouldn't be a cell to spare on each side.
fn board_and_legend(app: App) -> Bool {
  (map_columns, map_rows) = board.size_of(app.game.yard.ground, app.margins())
  var fits = false
  ui.with_size((columns, rows) => ui.row(height: :fill, () => {
    fits = columns >= map_columns and rows >= map_rows
    if not fits {
      // It floats, because the lines above and below the map may have taken every row.
      return ui.overlay(:center, () => ui.text("Make the window larger.", style: alarm))
    }

    ui.canvas(
      (edit frame) => board.draw(
        edit frame,
        app.game.yard,
        app.game.preview(),
        scene_of(app),
        app.margins(),
      )
    )
    if columns >= map_columns + 2 * art.cell_columns + legend.columns {
      ui.canvas(
        width: :fixed(legend.columns),
        (edit frame) => legend.draw(edit frame, app.game.yard),
      )
    }
  }))

  fits
}

fn scene_of(app: App) -> Scene {
  game = app.game
  if app.is_mid_roll and game.past.last() is some(turn) {
    return :mid_roll(turn.before.weeds, game.winds[game.past.size - 1])
  }

  if game.outcome() == :delivered { :delivered } else { :at_rest }
}
