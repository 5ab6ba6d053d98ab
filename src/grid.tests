fn at(x: Int, y: Int) -> Cell { Cell { x, y } }

test "north is up the screen, and east is to the right" {
  expect Direction.all.map(way => at(5, 5).next(way)) == [at(5, 4), at(6, 5), at(5, 6), at(4, 5)]
}

test "cells touch at their sides only" {
  expect at(0, 0).touches(at(-1, 0)) and at(0, 0).touches(at(0, 1))
  expect not at(0, 0).touches(each(at(0, 0), at(1, 1), at(2, 0)))
}

test "a spread follows links in any order, and leaves out what it can't reach" {
  cells = [at(2, 0), at(5, 5), at(1, 0), at(5, 6), at(0, 0)]
  expect spread(cells, cell => cell.x == 0, (a, b) => a.touches(b))
    == [at(0, 0), at(1, 0), at(2, 0)]
  expect spread(cells, _ => false, (a, b) => a.touches(b)).is_empty()
}
