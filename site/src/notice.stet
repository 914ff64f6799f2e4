// What the page says about the latest move, and which pieces it points to.
import ./furniture { Piece }
import ./grid { Cell, Strip }
import ./house { House, Snag }

pub type Notice =
  | quiet
  | welcome
  | showing
  | pulled(Strip)
  | snagged(Strip, Snag)
  | stuck(Int)
  | out_of_reach(Int)
  | no_way(Cell)
  | how_to_push(Int)

pub fn Notice.is_refusal(self) -> Bool {
  self is :snagged(_, _) | :stuck(_) | :out_of_reach(_) | :no_way(_)
}

// The strip to pick out on both plans, where `considered` is the one whose cord the player is on.
// A refusal comes first, since the plans have to match the sentence that explains it.
pub fn Notice.marked_strip(self, considered: Strip?) -> Strip? {
  match self {
    :snagged(strip, _) => strip
    else => if @is_refusal() { none } else { considered }
  }
}

// The indexes of the pieces to ring in red.
pub fn Notice.culprits(self, house: House, considered: Strip?) -> List<Int> {
  // After a pull is refused, they're the pieces that it was refused for.
  claim if self is :snagged(strip, _) { result == in_the_way(house, strip) }
  claim if self is :stuck(index) | :out_of_reach(index) { result == [index] }
  claim if self is not :snagged(_, _) | :stuck(_) | :out_of_reach(_) | :no_way(_) {
    result == if considered is some(strip) { in_the_way(house, strip) } else { [] }
  }

  // While a strip is picked out, no ring is left over from something else.
  claim if @marked_strip(considered) is some(strip) {
    every i: Int {
      result.has(i) == (house.snag(strip) is some(:furniture(named)) and named.has(i))
    }
  }

  if self is :stuck(index) | :out_of_reach(index) { return [index] }
  if @marked_strip(considered) is some(strip) { in_the_way(house, strip) } else { [] }
}

fn in_the_way(house: House, strip: Strip) -> List<Int> {
  if house.snag(strip) is some(:furniture(indexes)) { indexes } else { [] }
}

// The house is as it was left by the move, or by its refusal.
pub fn Notice.sentence(self, house: House) -> Text {
  match self {
    :quiet => whereabouts(house)
    :welcome => "Click a tassel to pull its cord. Walk with the arrow keys or a click, and drag furniture to push it."
    :showing => "Here's one way to do it. Make any move to take over."
    :pulled(strip) => describe_pull(strip, house)
    :snagged(strip, snag) => describe_snag(strip, snag, house)
    :stuck(index) | :how_to_push(index) if house.pieces[index].kind == :cat =>
      "The cat will not be moved."
    :stuck(index) => "The {house.pieces[index].kind.noun()} has no room to go that way."
    :out_of_reach(index) =>
      "You can't get behind the {house.pieces[index].kind.noun()} to push it that way."
    :no_way(cell) => "You can't walk to {cell.name()} from here."
    :how_to_push(index) =>
      "Drag the {house.pieces[index].kind.noun()} the way that you want it pushed."
  }
}

fn whereabouts(house: House) -> Text {
  if not house.mover.is_in_house() { return "You're in the garden." }
  if house.folds.is_inside(house.mover) { return "You're inside, at {house.mover.name()}." }
  "You're in a tucked strip, at {house.mover.name()}. It shows only from the garden."
}

fn describe_pull(strip: Strip, house: House) -> Text {
  if not house.folds.is_tucked(strip) { return "You restore {strip.name()}." }

  var contents = house.pieces
    .filter(piece => piece.parts.all(part => strip.has(part.cell)))
    .map(piece => "the {piece.kind.noun()}")
  if strip.has(house.mover) { contents.push("you") }
  if contents.is_empty() { return "You tuck {strip.name()} away." }
  "You tuck {strip.name()} away, with {listed(contents)} in it."
}

fn describe_snag(strip: Strip, snag: Snag, house: House) -> Text {
  match snag {
    :no_cord => "There's no cord on {strip.name()}."
    :too_small =>
      "The house can't be less than six paces across. Restore another {strip.axis.name} first."
    :furniture(indexes) => {
      verb = if house.folds.is_tucked(strip) { "restore" } else { "tuck" }
      pieces = listed(indexes.map(index => identify(house.pieces[index])))
      "You can't {verb} {strip.name()}. It would cut {pieces} in two."
    }
  }
}

// Why no draft could match the house as it stands.
pub fn why_not_copied(house: House) -> Text {
  var sentences: List<Text> = ["It can't be copied as it stands."]
  if not house.mover.is_in_house() {
    sentences.push("You're in the garden, and a draft's mover has to be in the house.")
  }

  cut = house.pieces.filter(piece => piece.is_across_a_seam()).map(piece => identify(piece))
  if not cut.is_empty() {
    sentences.push("Restoring every strip would cut {listed(cut)} in two.")
  }

  sentences.join(" ")
}

fn identify(piece: Piece) -> Text { "the {piece.kind.noun()} at {piece.parts[0].cell.name()}" }

pub fn pulls_text(pulls: Int) -> Text { pulls.with_noun("pull") }

pub fn par_text(par: Int?) -> Text {
  if par is some(pulls) { "par {pulls.with_commas()}" } else { "no par yet" }
}

pub fn listed(names: [Text]) -> Text {
  match names {
    [] => ""
    [only] => only
    else => "{names[..names.size - 1].join(", ")} and {names[names.size - 1]}"
  }
}

expect listed(["a", "b", "c"]) == "a, b and c"
