import ./drawing { yard_of }

// Returns the drawing and the panels in hand after these moves, with no wind.
fn after(line: Str, panels: Size, moves: [Move]) -> (Text, Size) {
  var yard = yard_of(line, panels)
  for move in moves { yard.act(move) }
  (drawing.to_line(yard.ground, yard.weeds), yard.panels_in_hand)
}

test "the keeper walks over sand, the doorway and open gates" {
  expect after("K_g.", 0, [:step(:east), :step(:east), :wait, :step(:east)]) == ("._gK", 0)
}

test "she can't step on a weed, into anything solid or off the map" {
  expect after("Ko.", 0, [:step(:east)]) fails :prickly
  expect after("K" + each("#", "D", "Y", "=", "!", "P", "G"), 0, [:step(:east)]) fails :in_the_way
  expect after("K", 0, [:step(each(Direction.all))]) fails :off_map
}

test "a gate opens and shuts, but not on a weed" {
  expect after("KG", 1, [:reach(:east)]) == ("Kg", 1)
  expect after("Kg", 1, [:reach(:east)]) == ("KG", 1)

  var yard = yard_of("og .K")
  yard.blow(Wind { toward: :east })
  expect yard.act(:reach(:north)) fails :prickly
}

test "a panel is lifted, and set down only on bare sand" {
  expect after(".KP", 0, [:reach(:east)]) == (".K.", 1)
  expect after(".KP", 0, [:reach(:east), :reach(:west)]) == ("PK.", 0)
  expect after("K.", 0, [:reach(:east)]) fails :no_panel
  expect after("K" + each("_", "=", "!"), 1, [:reach(:east)]) fails :not_sand
  expect after("Ko", 1, [:reach(:east)]) fails :prickly
  expect after("K", 1, [:reach(:east)]) fails :off_map
}

test "the keeper, a panel and a shut gate stop a weed, and an open gate doesn't" {
  var yard = yard_of("o.o.o.o K.P.G.g")
  yard.blow(Wind { toward: :south })
  expect drawing.to_line(yard.ground, yard.weeds) == "o.o.o.. K.P.G.o"
}

test "the doorway is clear once no weed is on any cell of it" {
  var yard = yard_of("OO.. K...")
  yard.blow(Wind { toward: :east })
  expect not yard.is_doorway_clear()
  yard.blow(Wind { toward: :east })
  expect yard.is_doorway_clear()
}
