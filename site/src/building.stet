// The draft that's being built.
import ./blueprint { Blueprint, Hint, Title }
import ./design { Design }
import ./furniture { Placing }
import ./grid { Cell, Direction, Strip, paces }
import ./my_houses
import ./play
import ./progress
import ./remark { Remark }
import ./workbench { Tool, Workbench, cells_between }

// It's none while a house is being played.
pub var id: Text? = last_draft_id()
var bench = Workbench(my_houses.draft(@id else "") else bare_hall())

// The drafts that aren't open, with their steps, by their ids.
var waiting = Map<Text, Workbench>()

pub var tool = Tool.paint(:wall)
pub var places_turned = false
pub var remark = Remark.instructions

// The square that the pointer or the arrow keys have come to.
pub var cursor = Cell { column: 0, row: 0 }

// One use of the tool, which is under way. What's carried stays in hand between two presses.
data Stroke {
  from: Cell,
  has_moved: Bool = false,
  is_carrying: Bool = false,
  was_carrying: Bool = false,
}

var stroke: Stroke? = none

pub live draft = @bench.draft
pub live is_carrying = @stroke is some(held) and held.is_carrying
pub live can_undo = @bench.can_undo()
pub live can_redo = @bench.can_redo()

// Where a piece would go if the tool were used at the cursor.
pub live target: Placing? = if @tool == :turn {
  none
} else {
  @tool.target(@bench.settled.design, @stroke?.from else @cursor, @cursor)
}

// Between two uses of a tool, what's on the screen is the draft that My houses has.
tested claim if @stroke is none and @id is some(open) and my_houses.draft(open) is some(saved) {
  @draft == saved
}

pub fn bare_hall() -> Blueprint { Blueprint("My house", "", Design.bare()) }

fn last_draft_id() -> Text? {
  last = progress.last_opened()
  if my_houses.draft(last) is none { none } else { last }
}

task follow_other_tabs {
  restart on my_houses.shelf

  load_draft()
}

// Takes up the draft as it's now saved, and says whether another tab has edited it. Whatever may
// save begins with this, since that tab may not have been heard yet.
pub fn load_draft() -> ignorable Bool {
  open_id = @id else return false
  saved = my_houses.load(open_id)?.draft() else return false
  if not @bench.resume(saved) { return false }
  @stroke = none
  @remark = :changed_elsewhere
  true
}

// This ends a drag, but lets typing go on.
fn begin_edit() {
  if load_draft() { return }
  if @stroke is not none { finish() }
  @remark = :instructions
}

pub fn open(chosen: Str, saved: Blueprint) {
  close()
  @id = chosen
  @bench = @waiting.swap_remove(chosen) else Workbench(saved)
  @bench.resume(saved)
  @remark = :instructions
}

pub fn close() {
  finish()
  if @id.take() is some(left) { @waiting[left] = @bench }
}

pub fn choose(chosen: Tool) {
  cancel()
  @tool = chosen
  @remark = :instructions
}

pub fn place_turned(is_turned: Bool) {
  @places_turned = is_turned
  if @tool is :place(kind, _) { choose(:place(kind, is_turned)) }
}

// Ends the drag or the typing that's under way, as one step.
pub fn finish() {
  load_draft()
  @stroke = none
  if @draft != @bench.settled { take_step(it => it.settle()) }
}

pub fn cancel() {
  if @stroke.take() is none { return }
  @bench.abandon()
  @remark = :instructions
}

fn take_step(step: fn(edit Workbench)) {
  before = @bench.kept()
  step(edit @bench)
  if @draft.design != before.design { play.forget_trial(@id else return) }
  if before.solution is not none and @draft.solution is none and not @remark.is_refusal() {
    @remark = :par_cleared
  }

  save(before)
}

fn save(from: Blueprint) { my_houses.revise(@id else return, from, @draft) }

pub fn undo() {
  if load_draft() or not @can_undo { return }
  finish()
  take_step(it => it.undo())
  @remark = :instructions
}

pub fn redo() {
  if load_draft() or not @can_redo { return }
  finish()
  @remark = :instructions
  take_step(it => it.redo())
}

pub fn toggle_cord(strip: Strip) {
  begin_edit()
  finish()
  @bench.toggle_cord(strip)
  finish()
}

// Puts the tool down at the cursor, unless it's carrying something there.
pub fn press() {
  if @stroke is some(held) and held.is_carrying {
    @stroke = Stroke { from: held.from, has_moved: true, was_carrying: true }
    use_tool(held.from, @cursor)
    return
  }

  begin_edit()
  finish()
  if not @tool.has_use_at(@draft.design, @cursor) {
    @remark = :no_piece
    return
  }

  @stroke = Stroke { from: @cursor }
  use_tool(@cursor, @cursor)
}

// Undoes the press that's under way. What it was putting down is in hand again.
pub fn take_back_press() {
  held = copy @stroke
  cancel()
  if held is some(Stroke { from, was_carrying: true, .. }) {
    @stroke = Stroke { from, is_carrying: true }
    @remark = :carrying
  } else if @remark == :no_piece {
    @remark = :instructions
  }
}

pub fn release() {
  if edit @stroke is some(held) and @tool == :move and not held.has_moved {
    held.is_carrying = true
    @remark = :carrying
  } else {
    finish()
  }
}

pub fn move_cursor(cell: Cell) {
  path = cells_between(replace(edit @cursor, cell), cell)
  if path.is_empty() { return }
  held = copy (@stroke else return)
  if held.is_carrying { return }
  @stroke = Stroke { ..held, has_moved: true }
  if @tool is :paint(_) {
    for square in path { use_tool(held.from, square) }
  } else {
    use_tool(held.from, cell)
  }
}

// A mouse that's only passing over mustn't steer a drag by keys.
pub fn hover(cell: Cell) {
  if @stroke is none or @is_carrying { move_cursor(cell) }
}

// An arrow key moves the cursor within the house, and drags the tool if Shift is held.
pub fn step_cursor(direction: Direction, is_dragging: Bool) {
  if not is_dragging { stop_dragging() }
  from = Cell { column: @cursor.column.clamp(0, paces - 1), row: @cursor.row.clamp(0, paces - 1) }
  move_cursor(from)
  if is_dragging and @stroke is none { press() }
  next = Cell { column: from.column + direction.across, row: from.row + direction.down }
  if next.is_in_house() { move_cursor(next) }
  if @stroke is none { @remark = :square(@cursor) }
}

pub fn stop_dragging() {
  if not @is_carrying { finish() }
}

// Paint goes on past a square that's refused, and the reason stays.
fn use_tool(from: Cell, to: Cell) {
  if @tool is not :paint(_) and @remark != :changed_elsewhere { @remark = :instructions }
  @bench.use_tool(@tool, from, to) catch objection { @remark = :refused(objection) }
}

// The draft that a key goes into. It's none if the field held words that another tab has replaced.
fn begin_typing(field: fn(Blueprint) -> Text) -> Blueprint? {
  shown = field(@draft)
  begin_edit()
  if field(@draft) == shown { @draft } else { none }
}

// A title that's been cleared on the way to a new one is what it was before the typing began.
pub fn type_title(text: Str) {
  before = begin_typing(it => it.title) else return
  title = Title.of(text)
  if title is none { @remark = :bad_title }
  kept = title else if text.is_blank() { @bench.settled.title } else { @draft.title }
  if kept == @draft.title { return }
  @bench.set_title(kept)
  save(before)
}

pub fn type_hint(text: Str) {
  before = begin_typing(it => it.hint) else return
  hint = Hint.of(text)
  if hint is none { @remark = :bad_hint }
  @bench.set_hint(hint else return)
  save(before)
}

// A press on the plan takes the focus from a field, and has already ended the typing.
pub fn stop_typing() {
  if @stroke is none { finish() }
}
