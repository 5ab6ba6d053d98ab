// Reads the levels that someone has written in a file. README.md describes the format.
import ./ground
import ./level { Level }

const max_levels = 50
const max_name = 24
const max_lesson = 140
const max_winds = 16
const max_panels = 3
const max_rows = 10
const max_columns = 16

// `line` counts from 1, and is none if the fault is in the file as a whole.
pub data Fault { line: Size?, reason: Text }

// A line that isn't blank, without the spaces and carriage returns that ended it.
data Line { number: Size, bytes: [u8] }

// It fails with the first Fault that it comes to.
pub fn read_levels(contents: [u8]) -> List<Level> {
  lines = lines_of(contents)
  if lines.is_empty() { fail Fault { line: none, reason: "the file is empty" } }
  var levels = List<Level>(), rest = lines[..]
  while rest is [first, ..] {
    if levels.size == max_levels { fail first.fault("a route has at most {max_levels} levels") }
    end = 1 + (rest[1..].find_where(line => line.has_label("level:")) else rest.size - 1)
    levels.push(read_level(first, rest[1..end]))
    rest = rest[end..]
  }

  levels
}

fn lines_of(contents: [u8]) -> List<Line> {
  var lines = List<Line>(), number = 0
  for bytes in contents.split('\n') {
    number += 1
    if bytes.find_last_where(byte => byte is not ' ' | '\r') is some(last) {
      lines.push(Line { number, bytes: bytes[..last + 1] })
    }
  }

  lines
}

fn read_level(first: Line, others: [Line]) -> Level {
  if not first.has_label("level:") { fail first.fault("a level begins with `level: NAME`") }
  name = first.printable_value("level:", 1, max_name)
  var rest = others, lesson = "", panels_in_hand: Size = 0
  if rest is [line, ..] and line.has_label("lesson:") {
    lesson = line.printable_value("lesson:", 0, max_lesson)
    rest = rest[1..]
  }

  winds = read_winds(first, rest)
  rest = rest[1..]
  if rest is [line, ..] and line.has_label("panels:") {
    panels_in_hand = read_panels(line)
    rest = rest[1..]
  }

  Level { name, lesson, drawing: read_map(first, rest), winds, panels_in_hand }
}

// Reads the first of `rest`. The winds are missing, rather than misspelled or misplaced, if the
// level goes on to what follows them and never has them.
fn read_winds(first: Line, rest: [Line]) -> Text {
  missing = first.fault("the level has no `winds:` line")
  line = rest.first() else fail missing
  if not line.has_label("winds:") {
    is_later_part = line.has_label("panels:") or line.is_row()
    if is_later_part and not rest.any(later => later.has_label("winds:")) { fail missing }
    fail line.fault("expected `winds: LETTERS`")
  }

  letters = line.value("winds:")
  if not 1 <= letters.size <= max_winds or not letters.bytes.all(byte => "neswNESW".has(byte)) {
    fail line.fault("`winds:` takes 1 to {max_winds} of n, e, s and w, with a capital for a gust")
  }

  letters
}

fn read_panels(line: Line) -> Size {
  digits = line.value("panels:")
  for count in 0..=max_panels {
    if digits == "{count}" { return count }
  }

  fail line.fault("`panels:` takes a number from 0 to {max_panels}")
}

fn read_map(first: Line, rows: [Line]) -> Text {
  top = rows.first() else fail first.fault("the level has no map")
  var keepers = 0
  for at, row in rows {
    if not row.is_row() {
      fail row.fault("expected a row of the map, made of ._#DY=!PGgKoO")
    }

    if at == max_rows { fail row.fault("a map has at most {max_rows} rows") }
    if row.bytes.size > max_columns { fail row.fault("a row has at most {max_columns} cells") }
    if row.bytes.size != top.bytes.size { fail row.fault("the row isn't as long as the first") }
    keepers += row.bytes.count(symbol => symbol == 'K')
    if keepers > 1 { fail row.fault("the map has more than one keeper") }
  }

  if keepers == 0 { fail first.fault("the map has no keeper") }
  if not rows.any(row => row.bytes.any(symbol => ground.tile_under(Char(symbol)) == :doorway)) {
    fail first.fault("the map has no doorway")
  }

  rows.map(row => row.bytes.utf8_lossy()).join("\n")
}

fn Line.fault(self, reason: Str) -> Fault { Fault { line: @number, reason } }

fn Line.has_label(self, label: Str) -> Bool { @bytes.starts_with(label) }

fn Line.is_row(self) -> Bool {
  @bytes.all(symbol => ground.tile_under(Char(symbol)) is not none)
}

// Returns what follows the label and its space. If nothing does, the space has been trimmed too.
fn Line.value(self, label: Str) -> Text {
  text = @bytes.utf8() else fail @fault("the line isn't UTF-8")
  if text == label { return "" }
  text.strip_prefix("{label} ") else fail @fault("expected a space after `{label}`")
}

fn Line.printable_value(self, label: Str, least: Size, most: Size) -> Text {
  text = @value(label)
  if not least <= text.char_count() <= most or text.chars.any(char => char.is_unsafe_to_print()) {
    fail @fault("`{label}` takes {least} to {most} printable characters")
  }

  text
}
