// Levels as they're written in a file, for tests to share.

const porch_rows: List<Text> = ["..###..", "..#D#..", "...O...", "K......", "......."]

// Porch's map under another name and other winds.
pub fn porch_as(name: Str, winds: Str) -> Text {
  "level: {name}\nlesson: Keep it out.\nwinds: {winds}\n{porch_rows.join("\n")}\n"
}

pub const porch: Text = porch_as("Porch", "ssnn")

// Porch's map, widened to 12 cells and lengthened to 7 rows.
pub fn prairie(panels: Size) -> Text {
  rows = (porch_rows + ["", ""]).map(row => row.pad_end(12, '.'))
  "level: Prairie\nwinds: ssssnnnnssssnnnn\npanels: {panels}\n{rows.join("\n")}\n"
}

pub const long_tail = """
  level: Long Tail
  winds: sssnnn
  ..###..
  ..#D#..
  ...O...
  K.....o
  ......o
  ......o
  ......o
  """
