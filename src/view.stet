// What the screen shows.
import extra/term_ui as ui
import extra/tui { Frame, Run, Style }
import ./app { App }
import ./art { alarm, bright, good, muted, plain }
import ./board { Scene }
import ./game { Game }
import ./keys
import ./legend
import ./list_page
import ./rules_page
import ./sight
import ./status
import ./widgets { key_line, steady_text }
import ./wind { Wind }

// How long the weeds are drawn halfway between two cells.
pub const roll_time = 70ms

// What a window of 80 columns has inside its padding.
const full_columns = 78

// This runs again after every key or timer, so it changes the state only inside a handler.
pub fn show(edit app: App) {
  if app.is_mid_roll and ui.after("roll {app.game.past.size}", roll_time) { app.settle() }
  var is_map_shown = false
  ui.column(height: :fill, padding: (1, 0), style: plain, () => match app.mode {
    :playing | :reaching => ui.with_size((columns, _) => is_map_shown = play_page(app, columns))
    :reading_rules => rules_page.show()
    :choosing(index) => list_page.show(app, index)
  })

  is_seen = sight.is_seen(position_name(app), is_map_shown)
  if app.is_waiting_for_mail and is_map_shown and is_seen and ui.after("go on", 0ms) {
    app.wait_for_mail(is_seen)
  }

  keys.listen(edit app, is_map_shown, is_seen)
}

// No two positions have the same name.
fn position_name(app: App) -> Text { "{app.level_index} {app.game.past.map(turn => turn.move)}" }

// Returns whether there was room for the map. The rows that the other lines leave it depend only on
// the level and the window.
fn play_page(app: App, columns: Size) -> Bool {
  (game, winds) = (app.game, app.game.winds)
  titles = List.filled_by(app.level().panel_count() + 1, panels => title(app, panels, columns))
  steady_text(titles[game.yard.panels_in_hand], titles, columns)
  forecasts = List.filled_by(winds.size + 1, turn => forecast(winds[turn..]))
  steady_text(forecast(game.forecast()), forecasts, columns)
  is_map_shown = board_and_legend(app)
  ui.column(height: :fixed(2), () => ui.text(app.level().lesson, style: muted))
  messages: List<List<Run>> = status.every_message(winds.size).map(text => [Run { text }])
  steady_text([status.of(app)], messages, columns)
  key_line([
    ("←↑↓→", "step"),
    ("Space", "wait"),
    ("E", "use"),
    ("U", "undo"),
    ("R", "retry"),
    ("H", "hint"),
    ("L", "list"),
    ("?", "rules"),
    ("Q", "quit"),
  ])

  is_map_shown
}

// In a window of full width, the name gives way so that the title has one row. In a narrower one
// the title wraps, with the count of panels kept together.
fn title(app: App, panels: Size, columns: Size) -> List<Run> {
  heading: List<Run> = [
    Run { text: "TUMBLEWEED DELIVERY", style: bright },
    Run { text: "   {app.level_index + 1}/{app.route.stops.size}  ", style: muted },
  ]
  name = Run { text: app.level().name, style: plain }
  count = Run {
    text: if panels > 0 { "   carrying {panels.with_noun("panel", "panels")}" } else { "" },
    style: good,
  }

  if columns >= full_columns {
    room = columns - tui.row_width(heading + [count])
    return heading + [Run { ..name, text: tui.truncate(name.text, room) }, count]
  }

  // The row is measured as it's drawn, since wrapping allows no column for a soft hyphen.
  named = heading + [name]
  last_row = tui.wrap(named, columns).last() else panic("a title has a row")
  if panels == 0 or tui.row_width(last_row + [count]) <= columns { return named + [count] }
  named + [Run { ..count, text: "\n{count.text.trim_start()}" }]
}

// Every wind that's still to blow, and then the mail.
fn forecast(winds: [Wind]) -> List<Run> {
  if winds.is_empty() { return [Run { text: "The mail is here.", style: plain }] }

  var runs: List<Run> = [Run { text: "Winds ", style: muted }]
  for at, wind in winds {
    style = Style { ..if wind.is_gust { alarm } else { bright }, reverse: at == 0 }
    runs.push(Run { text: " {art.arrow(wind)}{if wind.is_gust { "!" } else { " " }}", style })
  }

  runs.push(Run { text: " mail in {winds.size.with_noun("turn", "turns")}", style: plain })
  runs
}

// Returns whether the map fits, with the margins that its level needs. The legend gives way if
// there wouldn't be a cell to spare on each side.
fn board_and_legend(app: App) -> Bool {
  (map_columns, map_rows) = board.size_of(app.game.yard.ground, app.margins())
  var fits = false
  ui.with_size((columns, rows) => ui.row(height: :fill, () => {
    fits = columns >= map_columns and rows >= map_rows
    if not fits {
      // It floats, because the lines above and below the map may have taken every row.
      return ui.overlay(:center, () => ui.text("Make the window larger.", style: alarm))
    }

    ui.canvas(
      (edit frame) => board.draw(
        edit frame,
        app.game.yard,
        app.game.preview(),
        scene_of(app),
        app.margins(),
      )
    )
    if columns >= map_columns + 2 * art.cell_columns + legend.columns {
      ui.canvas(
        width: :fixed(legend.columns),
        (edit frame) => legend.draw(edit frame, app.game.yard),
      )
    }
  }))

  fits
}

fn scene_of(app: App) -> Scene {
  game = app.game
  if app.is_mid_roll and game.past.last() is some(turn) {
    return :mid_roll(turn.before.weeds, game.winds[game.past.size - 1])
  }

  if game.outcome() == :delivered { :delivered } else { :at_rest }
}
