// Cells of the map, and the four ways between them.

pub table Direction | dx: Int | dy: Int | on_screen: Str {
  north             | 0       | -1      | "up"
  east              | 1       | 0       | "right"
  south             | 0       | 1       | "down"
  west              | -1      | 0       | "left"
}

pub fn Direction.opposite(self) -> Direction {
  claim result.dx == -@dx and result.dy == -@dy

  match self {
    :north => :south
    :east => :west
    :south => :north
    :west => :east
  }
}

// The map's top left cell is (0, 0). A cell may lie beyond the map's edge.
pub data Cell { x: Int, y: Int }

// How many cells lie beyond each edge of the map.
pub data Margins { left: Size = 0, top: Size = 0, right: Size = 0, bottom: Size = 0 }

pub fn Cell.next(self, toward: Direction) -> Cell {
  claim match toward {
    :north => result.x == @x and result.y == @y - 1
    :east => result.x == @x + 1 and result.y == @y
    :south => result.x == @x and result.y == @y + 1
    :west => result.x == @x - 1 and result.y == @y
  }

  Cell { x: @x + toward.dx, y: @y + toward.dy }
}

// How far a cell lies toward one direction, and which of the lines that run that way it's on.
pub spec fn Cell.progress(self, toward: Direction) -> Int {
  match toward {
    :north => -@y
    :east => @x
    :south => @y
    :west => -@x
  }
}

pub spec fn Cell.lane(self, toward: Direction) -> Int {
  if toward is :north | :south { @x } else { @y }
}

// Cells touch along a side, and not at a corner.
pub fn Cell.touches(self, other: Cell) -> Bool {
  claim result == ((@x - other.x).abs() + (@y - other.y).abs() == 1)

  (@x == other.x and are_consecutive(@y, other.y))
    or (@y == other.y and are_consecutive(@x, other.x))
}

fn are_consecutive(a: Int, b: Int) -> Bool {
  if a < b { a + 1 == b } else { b < a and b + 1 == a }
}

// Returns the cells that are sources, and all that a chain of links leads to from one.
pub fn spread(
  cells: [Cell],
  is_source: fn(Cell) -> Bool,
  is_linked: fn(Cell, Cell) -> Bool,
) -> List<Cell> {
  claim result.all_distinct(cell => cell)
  claim every cell in result { cells.has(cell) }
  claim every cell in cells {
    if is_source(cell) { result.has(cell) }
  }

  claim every from in result {
    every to in cells {
      if is_linked(from, to) { result.has(to) }
    }
  }

  // Each link is from an earlier cell, so a ring of cells can't vouch for itself.
  claim every at, cell in result {
    is_source(cell) or any earlier in 0..at { is_linked(result[earlier], cell) }
  }

  var reached = List<Cell>()
  while cells.first_where(
    cell => not reached.has(cell)
      and (is_source(cell) or reached.any(from => is_linked(from, cell)))
  ) is some(found) {
    reached.push(found)
  }

  reached
}
