// What a player can do, and a short way to write it down.
import ./grid { Direction, Strip }

pub type Move = step(Direction) | pull(Strip)

// Reads a list such as "eee G sw", in which small letters are steps toward the points of the
// compass, and a strip's label pulls its cord.
pub fn parse(list: Str) -> List<Move>? {
  var moves = List<Move>()
  for word in list.words() {
    if Strip.parse(word) is some(strip) {
      moves.push(:pull(strip))
      continue
    }

    for letter in word.bytes {
      moves.push(:step(try Direction.all.first_where(direction => direction.name[0] == letter)))
    }
  }

  moves
}
