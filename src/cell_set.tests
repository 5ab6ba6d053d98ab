import random

// A patch of seven by seven cells, in one of the corners of the room that a set has.
fn random_cells(edit rng: random.Rng, corner: (Bool, Bool)) -> List<Cell> {
  left = if corner.0 { width - 7 } else { 0 }
  top = if corner.1 { height - 7 } else { 0 }
  tenths = rng.below(10)
  var cells = List<Cell>()
  for y in top..top + 7 {
    for x in left..left + 7 {
      if rng.below(10) < tenths { cells.push(Cell { x, y }) }
    }
  }

  cells
}

test "a set has just the cells that it's made of" (seed: u64, corner: (Bool, Bool)) {
  var rng = random.new(seed)
  cells = random_cells(edit rng, corner)
  set = CellSet.of(cells)
  expect set.cells() == cells and set.is_empty() == cells.is_empty()
  for (x, y) in [(-1, 0), (0, -1), (width, height - 1), (width - 1, height)] {
    expect not set.has(Cell { x, y })
  }
}

test "toggling a cell adds it, and then takes it away" {
  cell = Cell { x: each(0, width - 1), y: each(0, height - 1) }
  var set = CellSet {}
  set.toggle(cell)
  expect set.cells() == [cell]
  set.toggle(cell)
  expect set.is_empty()
}

test "sets combine, move and spread as lists of cells do" (
  seed: u64,
  corner: (Bool, Bool),
  toward: Direction,
) {
  var rng = random.new(seed)
  these = random_cells(edit rng, corner)
  those = random_cells(edit rng, corner)
  (a, b) = (CellSet.of(these), CellSet.of(those))
  expect a.union(b) == CellSet.of(these + those)
  expect a.intersection(b).cells() == these.filter(cell => those.has(cell))
  expect a.difference(b).cells() == these.filter(cell => not those.has(cell))
  expect a.shifted(toward).cells() == these
    .map(cell => cell.next(toward))
    .filter(cell => 0 <= cell.x < width and 0 <= cell.y < height)

  lines = grid.spread(
    these,
    cell => those.has(cell.next(toward)),
    (front, cell) => cell.next(toward) == front,
  )
  expect a.lined_up(toward, b) == CellSet.of(lines)

  sources = those.last_items(2)
  joined = grid.spread(these, cell => sources.has(cell), (from, to) => from.touches(to))
  expect a.joined_to(CellSet.of(sources)) == CellSet.of(joined)
}
