test "a level's letters give its winds" {
  level = Level { name: "", lesson: "", drawing: "K", winds: "neswNESW" }
  ways: List<Direction> = [:north, :east, :south, :west]
  expect level.start().forecast()
    == ways.map(toward => Wind { toward }) + ways.map(toward => Wind { toward, is_gust: true })
}
