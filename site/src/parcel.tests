import random
import ./blueprint
import ./solution { par_of }
import ./street { puzzles }
import ./testing/samples { at, mine, strip }

fn text_of(parcel: Parcel) -> Text { codec.base64_url(bytes.encode(parcel)) }

// The first house with par 2, as it would be packed by someone who then changed it by hand.
fn forged(change: fn(edit Parcel)) -> Text {
  var parcel = Parcel.of(mine("ee G ee G"))
  change(edit parcel)
  text_of(parcel)
}

pub fn half_of_a_good_one() -> Text {
  whole = pack(mine("ee G ee G"))
  whole[..whole.size / 2]
}

pub fn without_its_last_pull() -> Text {
  forged(it => it.solution = Parcel.of(mine("ee G ee G")).solution.map(all => all[..5]))
}

pub fn with_the_cat_in_a_wall() -> Text {
  forged(it => it.pieces = it.pieces.filter(piece => piece.kind != :cat) + [at(:cat, "A8")])
}

pub fn with_two_pianos() -> Text { forged(it => it.pieces.push(at(:piano, "C6"))) }

test "each of the nine comes back, and leaves room in 1,000 characters for the longest words" {
  for puzzle in puzzles {
    design = Design.copy_of(puzzle.house()) else panic("{puzzle.id} can't be copied")
    var blueprint = Blueprint("t".repeat(40), "h".repeat(200), design)
    blueprint.offer(puzzle.moves())
    expect blueprint.par() == par_of(puzzle.moves()) and unpack(pack(blueprint)) == blueprint
    expect pack(blueprint).size <= 900
  }
}

test "a parcel that breaks any rule or limit is refused" {
  broken: List<(Text, Text)> = [
    ("nothing", ""),
    ("half", half_of_a_good_one()),
    ("more after the end", forged(_ => {}) + "AAAA"),
    ("no last pull", without_its_last_pull()),
    ("no moves", forged(it => it.solution = some([]))),
    ("no such move", forged(it => it.solution = some([24]))),
    ("a cat in a wall", with_the_cat_in_a_wall()),
    ("two pianos", with_two_pianos()),
    ("a fern on a fern", forged(it => it.pieces.push(at(:fern, "A1")))),
    ("a fern far away", forged(it => it.pieces[0].row = Int.max_value())),
    ("a mover in the garden", forged(it => it.mover = Cell { column: 5, row: 12 })),
    ("a door on a wall", forged(it => it.door = 0)),
    ("a strip with no window", forged(it => it.cords.push(strip("8")))),
    ("a cord twice", forged(it => it.cords.push(strip("G")))),
    ("a square too few", forged(it => it.tiles.truncate(143))),
    ("no such square", forged(it => it.tiles[143] = 'x')),
    ("no title", forged(it => it.title = "")),
    ("a long title", forged(it => it.title = "t".repeat(41))),
    ("a long hint", forged(it => it.hint = "h".repeat(201))),
  ]
  expect unpack(forged(_ => {})) == mine("ee G ee G")
  expect broken.filter(((_, text)) => unpack(text) is not none).map(((why, _)) => why) == []
}

test "a parcel has up to 30 pieces, in any order" {
  free = "B1 C1 D1 E1 A2 B2 C2 D2 E2 F2 A5 B5 C5 D5 E5 F5 A6 B6 C6 D6 E6 F6".words().list()
  ferns = free.map(square => at(:fern, square))
  expect unpack(forged(it => it.pieces.extend(ferns[..21])))?.design.pieces.size == 30
  expect unpack(forged(it => it.pieces.extend(ferns))) is none
  expect unpack(forged(it => it.pieces.reverse())) == mine("ee G ee G")
}

test "no damage to a parcel's bytes makes its reader panic, or gives a house with another par" {
  var rng = random.new(1), accepted = 0
  for _ in 0..3000 {
    var written = bytes.encode(Parcel.of(mine("ee G ee G")))
    written[rng.below(written.size)] = u8(rng.below(128))
    if unpack(codec.base64_url(written))?.par() is some(par) {
      expect par == 2
      accepted += 1
    }
  }

  expect accepted > 0
}

test "a link that has been sent goes on opening" {
  sent = "iIMEbC3fMHBCaE7SkNyW3KGC3yd1WQECRE1pbmWpBN8nUDt1WSWCAMBNBwAABcAKRQAAB8BNBwAACsBzWgEAA8A56gIAC8DvfAIBAMDX3AYAAMAKRQgACsAjswsAQEZlZQZlZQahAvwB38AGwN8nBViQbW1tbW1tI3BwRnBwbW1tbW1tI3BwcHBwbW1tbW1tI3BwcHBwbW1tbW1tI3BwcHBwbW1tbW1tI3BwcHBwbW1tbW1taHBwcHBwbW1tbW1tI3BwcHBwIyMjI2gjIyMjI2gjbGxsI2hoaGgja2trbGxsaGhoaGhoa2trbGxsI2hoaGgja2trPT09I2hoaGgja2tr"
  expect unpack(sent) == mine("ee G ee G")
}
