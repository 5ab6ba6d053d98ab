// Levels as they're written in a file, for tests to share.

const porch_rows: List<Text> = ["..###..", "..#D#..", "...O...", "K......", "......."]

// Porch's map under another name and other winds.
pub fn porch_as(name: Str, winds: Str) -> Text {
  "level: {name}\nlesson: Keep it out.\nwinds: {winds}\n{porch_rows.join("\n")}\n"
}

pub const porch: Text = porch_as("Porch", "ssnn")
