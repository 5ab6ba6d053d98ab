// What the screen shows.
import extra/term_ui as ui
import extra/tui { Frame, Run, Style }
import ./app { App }
import ./art
import ./board
import ./game { Game }
import ./keys
import ./levels

const plain = Style { color: art.cream, background: art.night }
const muted = Style { ..plain, color: art.dust }
const bright = Style { ..plain, color: art.gold, bold: true }
const good = Style { ..plain, color: art.lime, bold: true }
const alarm = Style { ..plain, color: art.coral, bold: true }

// This runs again after every key or timer, so it changes the state only inside a handler.
pub fn show(edit app: App) {
  keys.listen(edit app)
  ui.column(height: :fill, padding: (1, 0), style: plain, () => {
    title(app)
    forecast(app.game)
    ui.canvas((edit frame) => draw_board(edit frame, app))
    ui.column(height: :fixed(2), () => ui.text(app.level().lesson, style: muted))
    (message, style) = status(app)
    ui.label(message, style: style)
    key_line([
      ("←↑↓→", "step"),
      ("Space", "wait"),
      ("E", "use"),
      ("U", "undo"),
      ("R", "restart"),
      ("Q", "quit"),
    ])
  })
}

fn title(app: App) {
  ui.styled_text([
    Run { text: "TUMBLEWEED DELIVERY", style: bright },
    Run { text: "   {app.level_index + 1}/{levels.all.size}  ", style: muted },
    Run { text: app.level().name, style: plain },
  ])
}

// Every wind that's still to blow, and then the mail.
fn forecast(game: Game) {
  winds = game.forecast()
  if winds.is_empty() { return ui.label("The mail is here.") }

  var runs: List<Run> = [Run { text: "Winds ", style: muted }]
  for at, wind in winds {
    style = Style { ..if wind.is_gust { alarm } else { bright }, reverse: at == 0 }
    runs.push(Run { text: " {art.arrow(wind)}{if wind.is_gust { "!" } else { " " }}", style })
  }

  runs.push(Run { text: " mail in {winds.size.with_noun("turn", "turns")}", style: plain })
  ui.styled_text(runs)
}

fn draw_board(edit frame: Frame, app: App) {
  (columns, rows) = board.size_of(app.game.yard.ground)
  if frame.columns < columns or frame.rows < rows {
    return frame.put(0, 0, "Make the window larger.", alarm)
  }

  board.draw(edit frame, app.game.yard, app.game.preview())
}

fn status(app: App) -> (Text, Style) {
  if app.notice is some(notice) { return (notice, bright) }
  if app.mode is :reaching {
    return ("Use which way? A direction swings a gate, or lifts or sets a panel.", bright)
  }

  if app.game.preview() is some(preview) {
    if preview.wind.is_gust { return ("A gust is next! No hook will hold.", alarm) }
    if not preview.tearing.is_empty() {
      return ("The lit post will cut the clump if the rest of it can roll.", alarm)
    }
  }

  match app.game.outcome() {
    some(:delivered) if app.level_index == levels.all.size - 1 =>
      ("Delivered! That was the last stop on the route.", good)
    some(:delivered) => ("Delivered! Press Enter for the next stop.", good)
    some(:buried) =>
      ("The doorway is buried, and the mail rides on. U undoes, and R restarts.", alarm)
    none if app.game.yard.is_doorway_clear() =>
      ("The doorway is clear. Keep it so until the mail comes.", good)
    none => ("Clear the doorway before the mail arrives.", plain)
  }
}

fn key_line(entries: [(Str, Str)]) {
  var runs = List<Run>()
  for (key, action) in entries {
    runs.push(Run { text: key, style: bright })
    runs.push(Run { text: " {action}  ", style: muted })
  }

  ui.styled_text(runs)
}
