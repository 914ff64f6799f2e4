// A draft with its Undo and Redo, and what each tool does to it.
import extra/undo { History }
import ./blueprint { Blueprint, Hint, Title }
import ./design { Design, Objection }
import ./floor_plan { Tile }
import ./furniture { Kind, Placing }
import ./grid { Cell, Line, Strip }

pub type Tool = paint(Tile) | place(Kind, is_turned: Bool) | move | turn | remove | mover | door

// A drag, or a burst of typing, changes the draft as it goes, and becomes one step once it's
// settled.
pub type Workbench {
  pub readonly draft: Blueprint,
  pub readonly settled: Blueprint,
  history: History<Blueprint> = History<Blueprint>.new(),
}

pub fn Workbench.new(take draft: Blueprint) -> Workbench { Workbench { settled: draft, draft } }

pub fn Workbench.settle(edit self) {
  if @draft != @settled { @history.record(replace(edit @settled, @draft)) }
}

pub fn Workbench.abandon(edit self) { @draft = @settled }

pub fn Workbench.can_undo(self) -> Bool { @draft != @settled or @history.can_undo() }

pub fn Workbench.can_redo(self) -> Bool { @draft == @settled and @history.can_redo() }

pub fn Workbench.undo(edit self) {
  @settle()
  @history.undo(edit @draft)
  @arrive()
}

pub fn Workbench.redo(edit self) {
  @settle()
  @history.redo(edit @draft)
  @arrive()
}

// A step that changed only the words mustn't take back a par that has been set since.
fn Workbench.arrive(edit self) {
  @draft.learn_from(@settled)
  @settled = @draft
}

// As much of the draft as is saved. Typing is saved at each key, and a drag only once it ends.
pub fn Workbench.kept(self) -> Blueprint {
  var kept = copy @settled
  kept.title = @draft.title
  kept.hint = @draft.hint
  kept
}

// Goes on from the draft as it's saved, and says whether another tab has edited it. That ends the
// steps and whatever is under way, and a lower par doesn't. Only an edit loses or raises a par.
pub fn Workbench.resume(edit self, saved: Blueprint) -> ignorable Bool {
  claim @kept() == saved
  claim if saved.unsolved() != old @kept().unsolved() { result }
  claim if result { @draft == saved }

  @draft.learn_from(saved)
  @settled.learn_from(saved)
  if @kept() == saved { return false }
  self = Workbench(saved)
  true
}

pub fn Workbench.set_title(edit self, take title: Title) { @draft.title = title }

pub fn Workbench.set_hint(edit self, take hint: Hint) { @draft.hint = hint }

// A drag that ends where it began has changed nothing, so it keeps the par.
fn Workbench.redesign(edit self, take design: Design) {
  @draft = @settled
  @draft.redesign(design)
}

pub fn Workbench.toggle_cord(edit self, strip: Strip) {
  var design = copy @draft.design
  design.toggle_cord(strip)
  @redesign(design)
}

// Whether the tool has something to work on, if it's put down on this cell.
pub fn Tool.has_use_at(self, design: Design, cell: Cell) -> Bool {
  match self {
    :turn | :remove => design.piece_at(cell) is not none
    :move => design.piece_at(cell) is not none or design.mover == cell
    else => true
  }
}

// Where the tool would put a piece, if it went down on `from` and has come to `to`.
pub fn Tool.target(self, design: Design, from: Cell, to: Cell) -> Placing? {
  match self {
    :place(kind, is_turned) => Placing { kind, column: to.column, row: to.row, is_turned }
    :move => design.piece_at(from).map(piece => Placing {
      ..piece,
      column: piece.column + to.column - from.column,
      row: piece.row + to.row - from.row,
    })
    :turn => design.piece_at(from).map(piece => Placing { ..piece, is_turned: not piece.is_turned })
    else => none
  }
}

// Uses a tool that went down on `from`, and has come to `to`. Paint stays where it has been, and
// any other tool starts afresh from the last step.
pub fn Workbench.use_tool(edit self, tool: Tool, from: Cell, to: Cell) fails Objection {
  if tool is not :paint(_) { @abandon() }
  var design = copy @draft.design
  (held, target) = (design.piece_at(from), tool.target(design, from, to))
  match tool {
    :paint(tile) => if to.is_in_house() { design.paint(to, tile) }
    :place(_, _) => if target is some(piece) { design.place(piece) }
    :move if from == design.mover => design.put_mover(to)
    :move | :turn => if held is some(piece) and target is some(goal) { design.shift(piece, goal) }
    :remove => if held is some(piece) { design.remove(piece) }
    :mover => design.put_mover(to)
    :door => if Line.of(to.column) is some(column) { design.put_door(column) }
  }

  @redesign(design)
}

// The cells on a straight line, up to the last and without the first. A quick drag skips some.
pub fn cells_between(first: Cell, last: Cell) -> List<Cell> {
  (across, down) = (last.column - first.column, last.row - first.row)
  count = max(across.abs(), down.abs())
  List.filled_by(count, i => Cell {
    column: first.column + (2 * across * (i + 1) + count).floor_div(2 * count),
    row: first.row + (2 * down * (i + 1) + count).floor_div(2 * count),
  })
}
