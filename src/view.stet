// What the screen shows.
import extra/term_ui as ui
import extra/tui { Frame, Run, Style }
import ./app { App }
import ./art { alarm, bright, good, muted, plain }
import ./board { Scene }
import ./game { Game }
import ./keys
import ./legend
import ./sight
import ./status
import ./wind { Wind }

// How long the weeds are drawn halfway between two cells.
pub const roll_time = 70ms

// What a window of 80 columns has inside its padding.
const full_columns = 78

const rules: List<(Text, Text)> = [
  (
    "Wind",
    "Weeds are too prickly to push. After each of your turns, the wind rolls every "
      + "loose one a cell. The forecast never changes, and arrows on "
      + "the sand show what will roll if you wait.",
  ),
  (
    "Clumps",
    "Weeds that touch side by side hook into a clump, which moves only if all of it "
      + "can. It's gone once all of it is over the edge.",
  ),
  (
    "Breaks",
    "In a gust (⇒!) no hook holds. A post keeps the line of weeds that blows into "
      + "it, and lets the rest tear away.",
  ),
  (
    "You",
    "Step with the arrows or WASD. Space waits a turn, and F waits for "
      + "the mail. Weeds stop against you, walls, shut gates and panels.",
  ),
  (
    "Hands",
    "Walk into a gate to open it, or a panel to lift it. E and then a direction "
      + "shuts a gate or sets a panel down. Each takes a turn.",
  ),
]

// This runs again after every key or timer, so it changes the state only inside a handler.
pub fn show(edit app: App) {
  if app.is_mid_roll and ui.after("roll {app.game.past.size}", roll_time) { app.settle() }
  var is_map_shown = false
  ui.column(height: :fill, padding: (1, 0), style: plain, () => match app.mode {
    :playing | :reaching => ui.with_size((columns, _) => is_map_shown = play_page(app, columns))
    :reading_rules => rules_page()
    :choosing(index) => levels_page(app, index)
  })

  is_seen = sight.is_seen(position_name(app), is_map_shown)
  if app.is_waiting_for_mail and is_map_shown and is_seen and ui.after("go on", 0ms) {
    app.wait_for_mail(is_seen)
  }

  keys.listen(edit app, is_map_shown, is_seen)
}

// No two positions have the same name.
fn position_name(app: App) -> Text { "{app.level_index} {app.game.past.map(turn => turn.move)}" }

fn rules_page() {
  ui.column(height: :fill, gap: 1, padding: (2, 1), () => {
    ui.label("TUMBLEWEED DELIVERY", style: bright)
    ui.text(
      "You keep a desert post office, and its only door is buried in tumbleweeds. The "
        + "doorway has to be clear when the mail arrives, after the last wind."
    )
    for (topic, rule) in rules {
      ui.row(() => {
        ui.label(topic, style: good, width: :fixed(8))
        ui.text(rule, style: muted, width: :fill)
      })
    }
  })

  key_line([("Any key", "play"), ("Q", "quit")])
}

fn levels_page(app: App, selected: Size) {
  ui.column(height: :fill, padding: (2, 1), () => {
    ui.label("THE MAIL ROUTE", style: bright)
    ui.label("")
    ui.with_size((_, rows) => {
      count = app.route.stops.size
      first = first_listed(selected, count, rows)
      for index in first..min(first + rows, count) { level_line(app, index, index == selected) }
    })
  })

  key_line([("↑↓", "choose"), ("Enter", "play"), ("Esc", "back"), ("Q", "quit")])
}

// Scrolls the list so that the chosen level is in the middle, or as near to it as the ends allow.
fn first_listed(selected: Size, count: Size, rows: Size) -> Size {
  claim if selected < count and rows > 0 { result <= selected < result + rows }
  claim result == 0 or result + rows <= count

  max(min(selected - rows / 2, count - rows), 0)
}

fn level_line(app: App, index: Size, is_selected: Bool) {
  name = app.route.stops[index].level.name
  mark = if app.delivered.has(index) { "delivered" } else { "" }
  line = "{"{index + 1}".pad_start(3)}  {name.pad_end(26)}{mark.pad_end(10)}"
  ui.label(line, style: Style {
    ..if app.delivered.has(index) { good } else { plain },
    reverse: is_selected,
  })
}

// Returns whether there was room for the map. The rows that the other lines leave it depend only on
// the level and the window.
fn play_page(app: App, columns: Size) -> Bool {
  (game, winds) = (app.game, app.game.winds)
  titles = List.filled_by(app.level().panel_count() + 1, panels => title(app, panels, columns))
  steady_text(titles[game.yard.panels_in_hand], titles, columns)
  forecasts = List.filled_by(winds.size + 1, turn => forecast(winds[turn..]))
  steady_text(forecast(game.forecast()), forecasts, columns)
  is_map_shown = board_and_legend(app)
  ui.column(height: :fixed(2), () => ui.text(app.level().lesson, style: muted))
  messages: List<List<Run>> = status.every_message(winds.size).map(text => [Run { text }])
  steady_text([status.of(app)], messages, columns)
  key_line([
    ("←↑↓→", "step"),
    ("Space", "wait"),
    ("E", "use"),
    ("U", "undo"),
    ("R", "retry"),
    ("H", "hint"),
    ("L", "list"),
    ("?", "rules"),
    ("Q", "quit"),
  ])

  is_map_shown
}

// Shows text that changes in play. It always takes the rows that the longest of its `forms` needs,
// so that it's never cut short and never takes room from the map.
fn steady_text(take runs: List<Run>, forms: [List<Run>], columns: Size) {
  rows = forms.map(form => tui.wrap(form, columns).size).max() else panic("a text has a form")
  ui.column(height: :fixed(rows), () => ui.styled_text(runs))
}

// In a window of full width, the name gives way so that the title has one row. In a narrower one
// the title wraps, with the count of panels kept together.
fn title(app: App, panels: Size, columns: Size) -> List<Run> {
  heading: List<Run> = [
    Run { text: "TUMBLEWEED DELIVERY", style: bright },
    Run { text: "   {app.level_index + 1}/{app.route.stops.size}  ", style: muted },
  ]
  name = Run { text: app.level().name, style: plain }
  count = Run {
    text: if panels > 0 { "   carrying {panels.with_noun("panel", "panels")}" } else { "" },
    style: good,
  }

  if columns >= full_columns {
    room = columns - tui.row_width(heading + [count])
    return heading + [Run { ..name, text: tui.truncate(name.text, room) }, count]
  }

  // The row is measured as it's drawn, since wrapping allows no column for a soft hyphen.
  named = heading + [name]
  last_row = tui.wrap(named, columns).last() else panic("a title has a row")
  if panels == 0 or tui.row_width(last_row + [count]) <= columns { return named + [count] }
  named + [Run { ..count, text: "\n{count.text.trim_start()}" }]
}

// Every wind that's still to blow, and then the mail.
fn forecast(winds: [Wind]) -> List<Run> {
  if winds.is_empty() { return [Run { text: "The mail is here.", style: plain }] }

  var runs: List<Run> = [Run { text: "Winds ", style: muted }]
  for at, wind in winds {
    style = Style { ..if wind.is_gust { alarm } else { bright }, reverse: at == 0 }
    runs.push(Run { text: " {art.arrow(wind)}{if wind.is_gust { "!" } else { " " }}", style })
  }

  runs.push(Run { text: " mail in {winds.size.with_noun("turn", "turns")}", style: plain })
  runs
}

// Returns whether the map fits, with the margins that its level needs. The legend gives way if
// there wouldn't be a cell to spare on each side.
fn board_and_legend(app: App) -> Bool {
  (map_columns, map_rows) = board.size_of(app.game.yard.ground, app.margins())
  var fits = false
  ui.with_size((columns, rows) => ui.row(height: :fill, () => {
    fits = columns >= map_columns and rows >= map_rows
    if not fits {
      // It floats, because the lines above and below the map may have taken every row.
      return ui.overlay(:center, () => ui.text("Make the window larger.", style: alarm))
    }

    ui.canvas(
      (edit frame) => board.draw(
        edit frame,
        app.game.yard,
        app.game.preview(),
        scene_of(app),
        app.margins(),
      )
    )
    if columns >= map_columns + 2 * art.cell_columns + legend.columns {
      ui.canvas(
        width: :fixed(legend.columns),
        (edit frame) => legend.draw(edit frame, app.game.yard),
      )
    }
  }))

  fits
}

fn scene_of(app: App) -> Scene {
  game = app.game
  if app.is_mid_roll and game.past.last() is some(turn) {
    return :mid_roll(turn.before.weeds, game.winds[game.past.size - 1])
  }

  if game.outcome() == :delivered { :delivered } else { :at_rest }
}

fn key_line(entries: [(Str, Str)]) {
  var runs = List<Run>()
  for (key, action) in entries {
    runs.push(Run { text: key, style: bright })
    runs.push(Run { text: " {action}  ", style: muted })
  }

  ui.styled_text(runs)
}
