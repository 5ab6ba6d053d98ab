import ./drawing

// The weed leaves the doorway on the first wind, and comes back on the second unless it's stopped.
fn there_and_back() -> Game {
  Game.new(drawing.yard_of("O.. K.."), [Wind { toward: :east }, Wind { toward: :west }])
}

test "a doorway that has filled again when the mail arrives is a loss" {
  var game = there_and_back()
  game.play(:wait)
  expect game.yard.is_doorway_clear() and game.outcome() is none
  game.play(:wait)
  expect game.outcome() == :buried
}

test "the keeper moves before the wind, so she can step into a weed's way" {
  var game = there_and_back()
  game.play(:wait)
  game.play(:step(:north))
  expect game.outcome() == :delivered
}

test "a refused move costs no turn" {
  var game = there_and_back()
  expect game.play(:step(:north)) fails :prickly
  expect game == there_and_back()
}

test "undo goes back a turn at a time, even from the end, and stops at the start" {
  var game = there_and_back()
  game.play(:step(:east))
  halfway = game
  game.play(:wait)
  game.undo()
  expect game == halfway
  game.undo()
  game.undo()
  expect game == there_and_back()
}

test "moves win only if each is allowed, they take every turn and the doorway ends up clear" {
  game = there_and_back()
  expect game.is_won_by([:wait, :step(:north)])
  expect not game.is_won_by([:wait, :wait])
  expect not game.is_won_by([:step(:north), :step(:north)])
  expect not game.is_won_by([:wait]) and not game.is_won_by([:wait, :step(:north), :wait])
}
