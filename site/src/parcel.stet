// A blueprint as text that can go in a link. A house that's saved is written the same way.
import bytes { Bytes }
import codec
import ./blueprint { Blueprint, Hint, Title }
import ./design { Design }
import ./floor_plan { FloorPlan, Tile }
import ./furniture { Placing }
import ./grid { Cell, Line, Strip, paces }
import ./moves { Move }

// Each square and each move is one byte, which keeps a link short.
data Parcel {
  title: Text,
  hint: Text,
  tiles: List<u8>,
  door: Line,
  cords: List<Strip>,
  pieces: List<Placing>,
  mover: Cell,
  solution: List<u8>?,
}

Parcel is Bytes

fn byte_for(move: Move) -> u8 {
  match move {
    :pull(strip) => u8(strip.number())
    :step(:north) => 'n'
    :step(:south) => 's'
    :step(:west) => 'w'
    :step(:east) => 'e'
  }
}

fn move_for(byte: u8) -> Move? {
  claim every move: Move { (result == move) == (byte_for(move) == byte) }

  match byte {
    'n' => Move.step(:north)
    's' => Move.step(:south)
    'w' => Move.step(:west)
    'e' => Move.step(:east)
    else => if byte < 2 * paces { Move.pull(Strip.numbered(byte)) } else { none }
  }
}

fn moves_in(written: [u8]) -> List<Move>? {
  claim every moves: List<Move> {
    if moves.map(move => byte_for(move)) == written { result == moves }
  }

  var moves = List<Move>()
  for byte in written { moves.push(try move_for(byte)) }
  moves
}

fn tiles_in(written: [u8]) -> List<Tile>? {
  claim every tiles: List<Tile> {
    if tiles.map(tile => tile.letter()) == written { result == tiles }
  }

  var tiles = List<Tile>()
  for letter in written { tiles.push(try Tile.parse(letter)) }
  tiles
}

fn Parcel.of(blueprint: Blueprint) -> Parcel {
  design = blueprint.design
  Parcel {
    title: blueprint.title,
    hint: blueprint.hint,
    tiles: design.plan.tiles.map(tile => tile.letter()),
    door: design.plan.door,
    cords: design.plan.cords,
    pieces: design.pieces,
    mover: design.mover,
    solution: blueprint.solution.map(moves => moves.map(move => byte_for(move))),
  }
}

fn Parcel.opened(self) -> Blueprint? {
  tiles = try tiles_in(@tiles)
  if tiles.size != paces * paces { return none }
  design = try Design.checked(FloorPlan { tiles, door: @door, cords: @cords }, @pieces, @mover)
  var blueprint = Blueprint(try Title.of(@title), try Hint.of(@hint), design)
  if @solution is some(written) {
    blueprint.offer(try moves_in(written))
    if blueprint.solution is none { return none }
  }

  blueprint
}

pub fn pack(blueprint: Blueprint) -> Text { codec.base64_url(bytes.encode(Parcel.of(blueprint))) }

// It's none if the text can't be read, breaks a rule, or has a solution that doesn't finish.
pub fn unpack(text: Str) -> Blueprint? {
  written = try codec.from_base64_exact(text, codec.base64_url_safe)
  (try bytes.try_decode<Parcel>(written)).opened()
}

pub proof fn a_house_unpacks_as_it_was_packed(blueprint: Blueprint) {
  claim unpack(pack(blueprint)) == blueprint

  codec.base64_round_trip(bytes.encode(Parcel.of(blueprint)), codec.base64_url_safe)
  prove Parcel.of(blueprint).opened() == blueprint
}
