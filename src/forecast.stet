// The forecast over the map: every wind that's still to blow, and then the mail.
import extra/tui { Run, Style }
import ./art { alarm, bright, muted, plain }
import ./game { Game }
import ./widgets { steady_text }
import ./wind { Wind }

pub fn show(game: Game, columns: Size) {
  steady_text(form(game.forecast()), every_form(game), columns)
}

// The forecast before each turn, and after the last.
fn every_form(game: Game) -> List<List<Run>> {
  List.filled_by(game.winds.size + 1, turn => form(game.winds[turn..]))
}

fn form(winds: [Wind]) -> List<Run> {
  if winds.is_empty() { return [Run { text: "The mail is here.", style: plain }] }

  var runs: List<Run> = [Run { text: "Winds ", style: muted }]
  for at, wind in winds {
    style = Style { ..if wind.is_gust { alarm } else { bright }, reverse: at == 0 }
    runs.push(Run { text: " {art.arrow(wind)}{if wind.is_gust { "!" } else { " " }}", style })
  }

  runs.push(Run { text: " mail in {winds.size.with_noun("turn", "turns")}", style: plain })
  runs
}
