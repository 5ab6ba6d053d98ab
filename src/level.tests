test "a level's letters give its winds and its moves" {
  level = Level { name: "", lesson: "", drawing: "K", winds: "neswNESW", solution: "neswNESW." }
  ways: List<Direction> = [:north, :east, :south, :west]
  expect level.start().forecast()
    == ways.map(toward => Wind { toward }) + ways.map(toward => Wind { toward, is_gust: true })
  expect level.winning_moves()
    == ways.map(way => Move.step(way)) + ways.map(way => Move.reach(way)) + [Move.wait]
}
