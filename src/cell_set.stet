// A set of cells with a bit for each, so that a whole row of weeds can be moved at once.
import ./grid { Cell, Direction }

// There's room for the largest map, of 16 by 10 cells, and for as far as 16 winds can blow a weed.
const width = 32
const height = 26

// Bit x of row y stands for the cell (x, y).
pub type CellSet { rows: [u32; height] = [0; height] }

pub fn CellSet.of(cells: [Cell]) -> CellSet {
  var set = CellSet {}
  for cell in cells { set.rows[cell.y] |= u32(1) << cell.x }
  set
}

pub fn CellSet.has(self, cell: Cell) -> Bool {
  0 <= cell.x < width and 0 <= cell.y < height and ((@rows[cell.y] >> cell.x) & 1) == 1
}

// Returns the cells in reading order.
pub fn CellSet.cells(self) -> List<Cell> {
  List
    .filled_by(width * height, at => Cell { x: at % width, y: at / width })
    .filter(cell => @has(cell))
}

pub fn CellSet.is_empty(self) -> Bool { self == CellSet {} }

pub fn CellSet.toggle(edit self, cell: Cell) { @rows[cell.y] ^= u32(1) << cell.x }

pub fn CellSet.union(self, other: CellSet) -> CellSet { @combine(other, (a, b) => a | b) }

pub fn CellSet.intersection(self, other: CellSet) -> CellSet { @combine(other, (a, b) => a & b) }

pub fn CellSet.difference(self, other: CellSet) -> CellSet { @combine(other, (a, b) => a & ~b) }

fn CellSet.combine(self, other: CellSet, row_of: fn(u32, u32) -> u32) -> CellSet {
  var combined = CellSet {}
  for y in 0..height { combined.rows[y] = row_of(@rows[y], other.rows[y]) }
  combined
}

// Moves every cell one step. One that leaves the room that a set has is dropped.
pub fn CellSet.shifted(self, toward: Direction) -> CellSet {
  var moved = CellSet {}
  match toward {
    :north => for y in 1..height { moved.rows[y - 1] = @rows[y] }
    :east => for y in 0..height { moved.rows[y] = @rows[y] <<% 1 }
    :south => for y in 1..height { moved.rows[y] = @rows[y - 1] }
    :west => for y in 0..height { moved.rows[y] = @rows[y] >> 1 }
  }

  moved
}

// Returns the cells from which an unbroken line of cells runs this way, right up to one of `ends`.
pub fn CellSet.lined_up(self, toward: Direction, ends: CellSet) -> CellSet {
  var lines = CellSet {}, front = ends
  loop {
    front = @intersection(front.shifted(toward.opposite()))
    if front.is_empty() { return lines }
    lines = lines.union(front)
  }
}

// Returns the cells that are in `sources`, and all that a chain of touching cells joins to one.
pub fn CellSet.joined_to(self, sources: CellSet) -> CellSet {
  var joined = @intersection(sources), y = 0
  while y < height {
    row = joined.rows[y]
    above = if y > 0 { joined.rows[y - 1] } else { 0 }
    below = if y < height - 1 { joined.rows[y + 1] } else { 0 }
    joined.rows[y] = @rows[y] & (row | (row <<% 1) | (row >> 1) | above | below)

    // A row that has grown may add to the one above it, or to itself.
    y = if joined.rows[y] == row { y + 1 } else { max(y - 1, 0) }
  }

  joined
}
