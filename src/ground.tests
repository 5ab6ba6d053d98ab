test "a drawing gives the tiles, the keeper and the weeds" {
  (ground, weeds) = read_drawing("#D\noO\nK!")
  expect ground.tiles.values() == [:wall, :door, :sand, :doorway, :sand, :post]
  expect ground.keeper == Cell { x: 0, y: 2 }
  expect weeds == [Cell { x: 0, y: 1 }, Cell { x: 1, y: 1 }]
}

test "the keeper and everything built or grown stops weeds, except an open gate" {
  (ground, _) = read_drawing("K#DY=!PGg._")
  for x in -1..12 {
    expect ground.stops_weeds(Cell { x, y: 0 }) == (0 <= x <= 7)
    expect ground.is_on_map(Cell { x, y: 0 }) == (0 <= x <= 10)
  }
}
