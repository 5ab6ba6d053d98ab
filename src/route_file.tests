import ./levels
import ./samples { porch }

// Returns the line that's blamed, or none if the file is good.
fn blamed(contents: [u8]) -> Size? {
  _ = read_levels(contents) catch fault { return fault.line else panic("no line is blamed") }
  none
}

// A bar stands for the end of a line.
fn blamed_in(lines: Str) -> Size? { blamed(lines.replace("|", "\n")) }

test "a file gives its levels in order, with or without the optional lines" {
  other = "level: Año #2: K\nwinds: neswNESW\npanels: 3\n._#DY=!\nPGgKoO."
  expect read_levels(porch + other) == [
    Level {
      name: "Porch",
      lesson: "Keep it out.",
      drawing: "..###..\n..#D#..\n...O...\nK......\n.......",
      winds: "ssnn",
    },
    Level {
      name: "Año #2: K",
      lesson: "",
      drawing: "._#DY=!\nPGgKoO.",
      winds: "neswNESW",
      panels_in_hand: 3,
    },
  ]
}

test "the twelve start the same when they are written in a file" {
  written = levels.all.map(
    level => [
      "level: {level.name}",
      "winds: {level.winds}",
      "panels: {level.panels_in_hand}",
      level.drawing,
    ].join("\n")
  )
  expect read_levels(written.join("\n")).map(level => level.start())
    == levels.all.map(level => level.start())
}

test "blank lines, and spaces or carriage returns that end a line, are ignored but counted" {
  ending = each("\r\n", "  \n", " \r \r\n", "\n\n", "\r\n \r\n")
  expect read_levels(ending + porch.replace("\n", ending)) == read_levels(porch)
  expect blamed_in("| |level: A||winds: s|\r|KO||K.") == 9
}

test "a file with nothing in it is a fault on no line" {
  expect read_levels(each("", "\n", " \r\n\n")) fails Fault { line: none, .. }
}

test "Porch with a short row, a bad wind or no keeper is blamed on the right line" {
  expect blamed(porch.replace("\n.......", "\n......")) == 8
  expect blamed(porch.replace("ssnn", "ssxn")) == 3
  expect blamed(porch.replace("K......", ".......")) == 1
}

test "something missing is blamed on its level's first line" {
  level = each(
    "level: A",
    "level: A|lesson: B",
    "level: A|KO",
    "level: A|lesson: B|panels: 1|KO",
    "level: A|winds: s",
    "level: A|winds: s|panels: 1",
    "level: A|winds: s|.O",
    "level: A|winds: s|Ko",
  )
  expect blamed_in("{porch}{level}{each("", "|{porch}", "|level:")}") == 9
}

test blamed_in {
  "level: A|winds: s|K_"                             => none
  "level: A|lesson:|winds: s|panels: 0|KO"           => none
  "KO|level: A|winds: s|KO"                          => 1
  "\u{feff}level: A|winds: s|KO"                     => 1
  " level: A|winds: s|KO"                            => 1
  "level:|winds: s|KO"                               => 1
  "level:A|winds: s|KO"                              => 1
  "level: A\tB|winds: s|KO"                          => 1
  "level: A\rB|winds: s|KO"                          => 1
  "level: A|lesson: \x1b[2J|winds: s|KO"             => 2
  "level: A|lesson: \u{202e}B|winds: s|KO"           => 2
  "level: A|lesson: B|lesson: C|winds: s|KO"         => 3
  "level: A|wind: s|KO"                              => 2
  "level: A|winds:|KO"                               => 2
  "level: A|winds: s s|KO"                           => 2
  "level: A|panels: 1|winds: s|KO"                   => 2
  "level: A|KO|winds: s"                             => 2
  "level: A|winds: s|winds: s|KO"                    => 3
  "level: A|winds: s|lesson: B|KO"                   => 3
  "level: A|winds: s|panels:|KO"                     => 3
  "level: A|winds: s|panels: 4|KO"                   => 3
  "level: A|winds: s|panels: -1|KO"                  => 3
  "level: A|winds: s|KO|panels: 1"                   => 4
  "level: A|winds: s|KO\t"                           => 3
  "level: A|winds: s| KO"                            => 3
  "level: A|winds: s|KOé"                            => 3
  "level: A|winds: s|KKO"                            => 3
  "level: A|winds: s|KO|.K"                          => 4
  "level: A|winds: s|KO|..."                         => 4
  "level: A|winds: s|.O|k."                          => 4
  "level: A|winds: x|KO|.|level: B|winds: s|KO|.K.." => 2
}

test "a line that isn't UTF-8 is a fault" {
  expect blamed(concat(["level: A\nlesson: ", [u8(0xe9)], "\nwinds: s\nKO"])) == 2
}

test "each limit is allowed, and one more is refused on its own line" {
  over = each(0, 1)
  (lines, line) = each(
    ("level: {"é".repeat(24 + over)}|winds: s|KO", 1),
    ("level: A|lesson: {"é".repeat(140 + over)}|winds: s|KO", 2),
    ("level: A|winds: {"s".repeat(16 + over)}|KO", 2),
    ("level: A|winds: s|KO{".".repeat(14 + over)}", 3),
    ("level: A|winds: s|KO{"|..".repeat(9 + over)}", 13),
    ("level: A|winds: s|KO|".repeat(50 + over), 151),
  )
  expect blamed_in(lines) == if over == 1 { line } else { none }
}

test "whatever lines a file has, it's refused or every level can be started" (choices: List<u8>) {
  pieces = [
    "level: A\nwinds: sN",
    "level: B",
    "lesson: C",
    "winds: e",
    "panels: 2",
    "KO",
    "g_",
    "K",
  ]
  contents = "level: A\nwinds: s\n" + choices.map(at => pieces[at % pieces.size]).join("\n")
  for level in read_levels(contents) catch _ { [] } { expect level.start().outcome() is none }
}
