// One way to win each of the twelve, which was found by hand and owes nothing to the search.
import ./levels
import ./yard { Move }

pub type LevelIndex = Int where 0 <= it < levels.all.size

const by_hand: List<Text> = [
  ".ne.",
  "ne.e..",
  "ww....e",
  "wwwS..s",
  "WsswwwwN.",
  "Ew.w.s.",
  "EsWn..s..",
  "ee.w.w.",
  "wn.n..s",
  "Eeen.n.ee..",
  "E..sww.n..",
  "wNnneN.e....",
]

pub fn winning_moves(index: LevelIndex) -> List<Move> { moves_of(by_hand[index]) }

// A small letter steps, a capital reaches, and a dot waits.
pub fn moves_of(letters: Str) -> List<Move> { letters.char_list().map(move_of) }

table move_of(letter: Char) -> Move {
  'n'  => :step(:north)
  'e'  => :step(:east)
  's'  => :step(:south)
  'w'  => :step(:west)
  'N'  => :reach(:north)
  'E'  => :reach(:east)
  'S'  => :reach(:south)
  'W'  => :reach(:west)
  else => :wait
}
