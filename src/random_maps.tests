// Random maps, levels and games, for tests to share.
import random
import ./game { Game }
import ./grid { Margins }
import ./level { Level }
import ./verdict

// A map of five by five cells, with the keeper on one, and a symbol from `bag` on each other.
pub fn random_line(seed: u64, bag: Str) -> Text {
  symbols = bag.char_list()
  var rng = random.new(seed), line = ""
  keeper = rng.below(25)
  for at in 0..25 {
    line.push_char(if at == keeper { 'K' } else { symbols[rng.below(symbols.size)] })
    if at % 5 == 4 and at < 24 { line.add(" ") }
  }

  line
}

// A level of any size up to these, with a doorway, and weeds from sparse to nearly everywhere.
pub fn random_level(edit rng: random.Rng, columns: Int, rows: Int, turns: Int) -> Level {
  bags = ["........oooO_!#PGg", "......ooooooooO_!!YD=PGg", "..oooooooooooo!", ".......oY"]
  symbols = bags[rng.below(bags.size)].char_list()
  (width, height) = (2 + rng.below(columns - 1), 1 + rng.below(rows))
  var cells: List<Char> = ['K', 'O']
  while cells.size < width * height { cells.push(symbols[rng.below(symbols.size)]) }
  rng.shuffle(edit cells)
  var drawing = "", winds = ""
  for at, symbol in cells {
    if at > 0 and at % width == 0 { drawing.add("\n") }
    drawing.push_char(symbol)
  }

  // A wind often keeps its way, which takes clumps far over the edge.
  var way = rng.below(4)
  for _ in 0..=rng.below(turns) {
    if rng.below(2) == 0 { way = rng.below(4) }
    winds.push_char("neswNESW".char_list()[if rng.below(6) == 0 { way + 4 } else { way }])
  }

  Level { name: "Any", lesson: "", drawing, winds, panels_in_hand: rng.below(4) }
}

pub fn random_game(edit rng: random.Rng, columns: Int, rows: Int, turns: Int) -> Game {
  random_level(edit rng, columns, rows, turns).start()
}

// A level that checks ok, and in which some play takes a weed over the edge.
pub fn random_overhanging_level(edit rng: random.Rng) -> Level {
  loop {
    level = random_level(edit rng, 5, 4, 5)
    if verdict.of(level.start()) is :ok(_, margins) and margins != Margins {} { return level }
  }
}
