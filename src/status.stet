// The message under the map.
import extra/tui { Run, Style }
import ./app { App }
import ./art { alarm, bright, good, plain }
import ./hint
import ./widgets { steady_text }
import ./yard { Refusal }

// What's said when there's no hint or refusal to show.
table Remark | style: Style | text: Str {
  which_way  | bright       | "Use which way? A direction swings a gate, or lifts or sets a panel."
  gust       | alarm        | "A gust is next! No hook will hold."
  lit_post   | alarm        | "The lit post will cut the clump if the rest of it can roll."
  last_stop  | good         | "Delivered! That was the last stop on the route."
  delivered  | good         | "Delivered! Press Enter for the next stop."
  buried     | alarm        | "The doorway is buried, and the mail rides on. U undoes, and R tries again."
  clear      | good         | "The doorway is clear. Keep it so until the mail comes."
  blocked    | plain        | "Clear the doorway before the mail arrives."
}

pub fn show(app: App, columns: Size) { steady_text([message(app)], every_form(app), columns) }

// All that `message` can say in this level.
fn every_form(app: App) -> List<List<Run>> {
  texts = hint.all(app.game.winds.size).map(given => given.message())
    + Refusal.all.map(refusal => "{refusal.message}")
    + Remark.all.map(remark => "{remark.text}")
  texts.map(text => [Run { text }])
}

fn message(app: App) -> Run {
  match app.notice {
    some(:hint(given)) => Run { text: given.message(), style: bright }
    some(:refusal(refusal)) => Run { text: refusal.message, style: bright }
    none => {
      remark = remark_on(app)
      Run { text: remark.text, style: remark.style }
    }
  }
}

fn remark_on(app: App) -> Remark {
  if app.mode is :reaching { return :which_way }
  if app.game.forecast().first() is some(next) and next.is_gust { return :gust }
  if app.game.has_lit_post() { return :lit_post }

  match app.game.outcome() {
    some(:delivered) if app.level_index == app.route.stops.size - 1 => :last_stop
    some(:delivered) => :delivered
    some(:buried) => :buried
    none if app.game.yard.is_doorway_clear() => :clear
    none => :blocked
  }
}
