// What the page says while a house is being built.
import ./blueprint { longest_hint, longest_title }
import ./design { Design, Objection, most_pieces }
import ./floor_plan { Tile }
import ./furniture { Kind, Placing }
import ./grid { Cell }
import ./notice
import ./workbench { Tool }

pub type Remark =
  | instructions
  | refused(Objection)
  | no_piece
  | bad_title
  | bad_hint
  | par_cleared
  | changed_elsewhere
  | carrying
  | square(Cell)

pub fn Remark.is_refusal(self) -> Bool { self is :refused(_) | :no_piece | :bad_title | :bad_hint }

pub fn Remark.culprits(self) -> List<Placing> {
  if self is :refused(objection) { objection.in_the_way } else { [] }
}

pub fn Remark.sentence(self, tool: Tool, design: Design) -> Text {
  match self {
    :instructions => instructions_for(tool)
    :refused(objection) => reason_for(objection)
    :no_piece => "There's no furniture there."
    :bad_title => "A title has 1 to {longest_title} characters."
    :bad_hint => "A hint has up to {longest_hint} characters."
    :par_cleared => "That change clears the par. Undo brings it back."
    :changed_elsewhere => "Another tab has changed this draft."
    :carrying => "Choose the square to put it down on."
    :square(cell) =>
      "{describe(cell, design)}. Enter uses the tool, and Shift with an arrow drags it."
  }
}

pub fn tile_name(tile: Tile) -> Text {
  match tile {
    :floor(room) => room.title
    :wall => "Wall"
    :shelves => "Shelves"
    :hearth => "Hearth"
  }
}

fn instructions_for(tool: Tool) -> Text {
  match tool {
    :paint(_) => "Choose a square, or drag, to paint. A tassel hangs a cord, or takes it away."
    :place(kind, _) => "Choose a square for the {kind.noun()}'s north-west corner."
    :move => "Drag a piece or the mover, or choose it and then its new square."
    :turn => "Choose a piece to turn."
    :remove => "Choose a piece to remove."
    :mover => "Choose the square that the mover starts on."
    :door => "Choose a column. The front door is in the south wall."
  }
}

fn describe(cell: Cell, design: Design) -> Text {
  square = "{cell.name()}: {tile_name(design.plan.tile_at(cell.column, cell.row))}"
  if design.piece_at(cell) is some(piece) { return "{square}, with {name_of(piece.kind)}" }
  if cell == design.mover { "{square}, with the mover" } else { square }
}

fn name_of(subject: Kind?) -> Text { "the {subject?.noun() else "mover"}" }

fn reason_for(objection: Objection) -> Text {
  place = match objection.obstacle {
    :too_many => return "A house has room for {most_pieces} pieces at most."
    :outside => "outside the house"
    :wall => "in a wall"
    :mover => "on the mover"
    :furniture => "on {notice.listed(objection.in_the_way.map(piece => name_of(piece.kind)))}"
  }

  "That would leave {name_of(objection.subject)} {place}."
}
