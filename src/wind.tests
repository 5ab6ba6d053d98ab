import ./drawing
import ./random_maps { random_line }

const breeze = Wind { toward: :east }
const gust = Wind { toward: :east, is_gust: true }

fn after(line: Str, winds: [Wind]) -> Text {
  (map, start) = drawing.from_line(line)
  var weeds = start
  for wind in winds { weeds = remaining(map, roll(map, weeds, wind)) }
  drawing.to_line(map, weeds)
}

test "a loose weed rolls one cell downwind" {
  expect after("K.. .o. ...", [Wind { toward: :north }]) == "Ko. ... ..."
  expect after("K.. .o. ...", [Wind { toward: :east }]) == "K.. ..o ..."
  expect after("K.. .o. ...", [Wind { toward: :south }]) == "K.. ... .o."
  expect after("K.. .o. ...", [Wind { toward: :west }]) == "K.. o.. ..."
}

test "one stopped weed holds its whole clump, but not a weed at its corner" {
  expect after("oK.. oo.. ..o.", [breeze]) == "oK.. oo.. ...o"
}

test "a weed that rolls past a held one hooks onto it" {
  expect after(".oY. o... K...", [breeze, breeze]) == ".oY. .o.. K..."
}

test "a gust tears off every weed that isn't stopped or queued behind one" {
  expect after("ooK. oo.. o...", [gust]) == "ooK. .oo. .o.."
}

test "a post keeps the line that runs into it, and the rest rolls on" {
  expect after(".o.. oo!. .o.K", [breeze]) == "..o. oo!. ..oK"
  expect after(".o.. ooY. .o.K", [breeze]) == ".o.. ooY. .o.K"
}

test "each piece that a post cuts off moves only if all of it can" {
  expect after("ooK. .o!. .o..", [breeze]) == "ooK. .o!. ..o."
}

test "a post beside a clump, or upwind of it, cuts nothing" {
  expect after("!oK .o. .!.", [breeze]) == "!oK .o. .!."
}

test "a weed that crosses the edge is gone for good" {
  expect after("K.o", [breeze, Wind { toward: :west }]) == "K.."
}

test "a clump stays whole until all of it is over the edge" {
  west = Wind { toward: :west }
  expect after("K.oo ...o ..oo", [breeze, west]) == "K.oo ...o ..oo"
  expect after("K.oo ...o ..oo", [breeze, breeze, west]) == "K... .... ...."
}

// A model in the spec's words: cut the weeds into pieces, and move each piece if every cell of it
// can. It calls none of the code that it checks.
type Spot = (Int, Int)

fn model_pieces(weeds: [Spot]) -> List<List<Spot>> {
  var pieces = List<List<Spot>>()
  for (x, y) in weeds {
    var joined: List<Spot> = [(x, y)], apart = List<List<Spot>>()
    for piece in pieces {
      is_hooked = piece.any(((a, b)) => (a - x).abs() + (b - y).abs() == 1)
      if is_hooked { joined.extend(piece) } else { apart.push(piece) }
    }

    pieces = apart + [joined]
  }

  pieces
}

fn model_roll(
  weeds: [Spot],
  solids: [Spot],
  posts: [Spot],
  step: Spot,
  is_gust: Bool,
) -> List<Spot> {
  var moved = List<Spot>(), uncut = List<Spot>()
  for (x, y) in weeds {
    var end = (x, y)
    while weeds.has(end) { end = (end.0 + step.0, end.1 + step.1) }
    if posts.has(end) or (is_gust and solids.has(end)) {
      moved.push((x, y))
    } else {
      uncut.push((x, y))
    }
  }

  for piece in model_pieces(uncut) {
    ahead = piece.map(((x, y)) => (x + step.0, y + step.1))
    moved.extend(if ahead.any(spot => solids.has(spot)) { piece } else { ahead })
  }

  moved
}

fn spots_of(line: Str, symbols: Str) -> List<Spot> {
  var spots = List<Spot>()
  for y, row in line.words().list() {
    for x, symbol in row.bytes {
      if symbols.bytes.has(symbol) { spots.push((x, y)) }
    }
  }

  spots
}

test "the wind agrees with a model that moves whole clumps" (seed: u64, wind: Wind) {
  line = random_line(seed, "........oooooooY!")
  step = [(0, -1), (1, 0), (0, 1), (-1, 0)][Int(wind.toward)]
  rolled =
    model_roll(spots_of(line, "o"), spots_of(line, "KY!"), spots_of(line, "!"), step, wind.is_gust)
  expected = model_pieces(rolled).filter(piece => piece.any(((x, y)) => 0 <= x < 5 and 0 <= y < 5))

  (map, weeds) = drawing.from_line(line)
  actual = remaining(map, roll(map, weeds, wind)).map(weed => (weed.x, weed.y))
  expect actual.sorted() == expected.flat_map(piece => piece).sorted()
}
