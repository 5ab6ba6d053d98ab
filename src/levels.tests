import ./grid { Cell }
import ./ground { Tile }
import ./moves { every_move }
import ./solutions
import ./wind { Wind }
import ./yard { Yard }

test "every level starts with its whole doorway buried" {
  yard = all[each(0..all.size)].start().yard
  doorway = yard.ground.tiles.keys().filter(cell => yard.ground.tiles[cell] == :doorway)
  expect not doorway.is_empty() and doorway.all(cell => yard.weeds.has(cell))
}

// A short row would be a hole in the map, which weeds vanish through.
test "every level's map is a rectangle" {
  rows = all[each(0..all.size)].drawing.lines()
  expect rows.all(row => row.size == rows[0].size)
}

test "every level is won by its solution" {
  index = each(0..all.size)
  var game = all[index].start()
  for move in solutions.winning_moves(index) { game.play(move) }
  expect game.outcome() == :delivered
}

test "no level is won by standing still" {
  var game = all[each(0..all.size)].start()
  while game.outcome() is none { game.play(:wait) }
  expect game.outcome() == :buried
}

// Returns each position that some move and then this wind lead to, once.
fn next_positions(yards: [Yard], blowing: Wind) -> List<Yard> {
  var seen = Set<(Cell, List<Cell>, List<Tile>)>(), found = List<Yard>()
  for before in yards {
    for move in every_move {
      var yard = copy before
      yard.act(move) catch _ { continue }
      yard.blow(blowing)
      if seen.add((yard.ground.keeper, yard.weeds, yard.ground.tiles.values())) { found.push(yard) }
    }
  }

  found
}

// At 80 by 24, the screen may have room for only one cell beyond the edge.
test "however a level is played, no weed is more than one cell beyond the edge" {
  set_time_limit(120s)  // It visits every position.
  game = all[each(0..all.size)].start()
  corner = game.yard.ground.tiles.keys().last() else panic("a map has cells")
  var yards: List<Yard> = [game.yard]
  for blowing in game.winds {
    yards = next_positions(yards, blowing)
    for yard in yards {
      expect yard.weeds.all(weed => -1 <= weed.x <= corner.x + 1 and -1 <= weed.y <= corner.y + 1)
    }
  }

  expect yards.any(yard => yard.is_doorway_clear())
}
