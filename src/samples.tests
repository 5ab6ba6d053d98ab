// Levels for tests to share. All but the first are as they're written in a file.

// The index of one of the twelve. If the keeper stands still there, its post lights up after 8
// turns, and cuts on the next.
pub const anchor_chain = 9

const porch_rows: List<Text> = ["..###..", "..#D#..", "...O...", "K......", "......."]

// Porch's map under another name and other winds.
pub fn porch_as(name: Str, winds: Str) -> Text {
  "level: {name}\nlesson: Keep it out.\nwinds: {winds}\n{porch_rows.join("\n")}\n"
}

pub const porch: Text = porch_as("Porch", "ssnn")

// The panel is to the keeper's left.
pub const porch_with_panel: Text = porch.replace("K......", "PK.....")

// It has as many winds as a level may.
pub const long_wait: Text = porch_as("Long Wait", "ssnnnnnnnnnnnnnn")

// Long Wait's winds, on a map that just fits a window of 38 columns.
pub const wide_wait = """
  level: Wide Wait
  winds: ssnnnnnnnnnnnnnn
  ...###...
  ...#D#...
  ....O....
  .K.......
  .........
  """

// Porch's map, widened to 12 cells and lengthened to 7 rows.
pub fn prairie(panels: Size) -> Text {
  rows = (porch_rows + ["", ""]).map(row => row.pad_end(12, '.'))
  "level: Prairie\nwinds: ssssnnnnssssnnnn\npanels: {panels}\n{rows.join("\n")}\n"
}

// Its clump hangs three cells over the bottom edge, and is then blown back.
pub const long_tail = """
  level: Long Tail
  winds: sssnnn
  ..###..
  ..#D#..
  ...O...
  K.....o
  ......o
  ......o
  ......o
  """

// Its post cuts the long clump on turn after turn, since the parts hook again as they slide by.
pub const sawmill = """
  level: Sawmill
  winds: sssssnnnnn
  ..###.o..
  ..#D#.o..
  ...O..o..
  K.....oo.
  .........
  .......!.
  .........
  .........
  """

// Its post is lit for 12 turns, but can't cut, since a cactus holds the rest of the clump.
pub const stuck = """
  level: Stuck
  winds: ssssssssssssnnnn
  ..###.....
  ..#D#.####
  ...O..#oo#
  K.....#!Y#
  ...Y..####
  """

// There's a panel to the keeper's left, and the map takes every row that 80 by 24 has for it.
pub const borrowed = """
  level: Borrowed
  winds: ssnn
  ..###..
  ..#D#..
  ...O...
  PK.....
  .......
  .......
  .......
  .......
  .......
  """

// `row` is the third of five, each of 7 cells. No door gives away where its doorway is.
pub fn twin(row: Str) -> Text {
  "level: Twin\nwinds: ssnn\n.......\n.......\n{row}\nK......\n.......\n"
}

const slow_file: [u8] = embed "../test/slow.txt"

// Its first hint takes longer than F's pause. Its post lights up after 3 waits.
pub const slow: Text = slow_file.utf8_lossy()
