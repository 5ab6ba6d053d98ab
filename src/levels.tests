test "every level starts with its whole doorway buried" {
  yard = all[each(0..all.size)].start().yard
  doorway = yard.ground.tiles.keys().filter(cell => yard.ground.tiles[cell] == :doorway)
  expect not doorway.is_empty() and doorway.all(cell => yard.weeds.has(cell))
}

// A short row would be a hole in the map, which weeds vanish through.
test "every level's map is a rectangle" {
  rows = all[each(0..all.size)].drawing.lines()
  expect rows.all(row => row.size == rows[0].size)
}

test "every level is won by its solution" {
  level = all[each(0..all.size)]
  var game = level.start()
  for move in level.winning_moves() { game.play(move) }
  expect game.outcome() == :delivered
}

test "no level is won by standing still" {
  var game = all[each(0..all.size)].start()
  while game.outcome() is none { game.play(:wait) }
  expect game.outcome() == :buried
}
