import ./driver { after, built_in, game_after, keys_for, screen_after }
import ./game { Game }
import ./levels
import ./preview
import ./screen { status_line }
import ./solutions { winning_moves }
import ./yard { Move }

// The first words that the status line should have, worked out from the position.
fn expected_status(game: Game) -> Str {
  yard = game.yard
  is_buried = yard.weeds.any(weed => yard.ground.tiles.get(weed) == :doorway)
  next = game.forecast().first()
    else return if is_buried { "The doorway is buried" } else { "Delivered!" }
  if next.is_gust { return "A gust is next!" }
  if not preview.of(yard, next).cutting_posts(yard).is_empty() { return "The lit post will cut" }
  if is_buried { "Clear the doorway" } else { "The doorway is clear" }
}

test "the status line follows the doorway as it clears and fills again" {
  expect status_line(screen_after(built_in(0), "")) == "Clear the doorway before the mail arrives."
  expect status_line(screen_after(built_in(0), " "))
    == "The doorway is clear. Keep it so until the mail comes."
  expect status_line(screen_after(built_in(0), "    ")).starts_with("The doorway is buried")
}

test "the status line is true on every turn, on the way to a win or a loss" {
  index = each(0..levels.all.size)
  solution = winning_moves(index)
  moves = if each(true, false) { solution } else { List.filled(solution.size, Move.wait) }
  for turns in 0..=moves.size {
    (app, screen) = after(built_in(index), keys_for(moves[..turns]))
    expect app.game.past.size == turns
    expect status_line(screen).starts_with(expected_status(app.game))
  }
}

test "a refused move says why, until the next key" {
  expect screen_after(built_in(1), "a").contains("Too prickly")
    and game_after(built_in(1), "a").past.is_empty()
  expect not screen_after(built_in(1), "a ").contains("Too prickly")
}

test "each refusal is put in its own words" {
  expect status_line(screen_after(built_in(0), "s")) == "The keeper can't leave the yard."
  expect status_line(screen_after(built_in(1), "d")) == "Something is in the way."
  expect status_line(screen_after(built_in(0), "ed"))
    == "There's no gate there, and no panel in hand."
  expect status_line(screen_after(built_in(11), "dew")) == "A panel only stands in bare sand."
}
