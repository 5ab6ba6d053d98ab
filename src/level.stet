// A puzzle as it's written down. route_file.stet refuses a bad one, so here that's a bug.
import ./game { Game }
import ./grid { Direction }
import ./ground { Tile }
import ./wind { Wind }
import ./yard { Yard }

pub data Level {
  name: Text,
  lesson: Text,
  // See `ground.read_drawing` for the symbols.
  drawing: Text,
  // n, e, s or w for the way that each wind blows, as a capital for a gust.
  winds: Text,
  panels_in_hand: Size = 0,
}

pub fn Level.start(self) -> Game {
  (map, weeds) = ground.read_drawing(@drawing)
  winds = @winds.char_list()
    .map(letter => Wind { toward: direction_of(letter), is_gust: letter is 'A'..='Z' })
  Game.new(Yard.new(map, weeds, @panels_in_hand), winds)
}

// The panels in hand and on the map, which are the most that the keeper can carry.
pub fn Level.panel_count(self) -> Size {
  @panels_in_hand + @drawing.char_list().count(symbol => symbol == Tile.panel.symbol)
}

fn direction_of(letter: Char) -> Direction {
  match letter.lower_ascii() {
    'n' => :north
    'e' => :east
    's' => :south
    'w' => :west
    else => panic("no direction is {letter}")
  }
}
