// The draft that's being built.
import ./activity { Activity, Stroke }
import ./blueprint { Blueprint, Hint, Title }
import ./design { Design }
import ./furniture { Placing }
import ./grid { Cell, Direction, Strip, paces }
import ./my_houses
import ./play
import ./progress
import ./remark { Remark }
import ./workbench { Tool, Workbench, cells_between }

// It's none while a house is being played.
pub var id: Text? = last_draft_id()
var bench = Workbench(my_houses.draft(@id else "") else bare_hall())

// The drafts that aren't open, with their steps, by their ids.
var waiting = Map<Text, Workbench>()

pub var tool = Tool.paint(:wall)
pub var places_turned = false

// The square that the pointer or the arrow keys have come to.
pub var cursor = Cell { column: 0, row: 0 }

var activity = Activity.resting(:instructions)

pub live draft = @bench.draft
pub live remark = @activity.remark()

pub live title_in_field: Text = if @activity is :blank_title(spaces) {
  spaces
} else {
  @draft.title
}

pub live is_carrying = @activity is :carrying(_)
live is_tool_in_hand = @activity.from() is not none
pub live can_undo = @bench.can_undo()
pub live can_redo = @bench.can_redo()

// Where a piece would go if the tool were used at the cursor.
pub live target: Placing? = if @tool == :turn {
  none
} else {
  @tool.target(@bench.settled.design, @activity.from() else @cursor, @cursor)
}

// Between two uses of a tool, what's on the screen is the draft that My houses has.
tested claim if not @is_tool_in_hand
    and @id is some(open)
    and my_houses.draft(open) is some(saved) {
  @draft == saved
}

pub fn bare_hall() -> Blueprint { Blueprint("My house", "", Design.bare()) }

fn last_draft_id() -> Text? {
  last = progress.last_opened()
  if my_houses.draft(last) is none { none } else { last }
}

task follow_other_tabs {
  restart on my_houses.shelf

  load_draft()
}

// Takes up the draft as it's now saved. If another tab has edited it, that drops whatever is under
// way, and this returns true.
pub fn load_draft() -> ignorable Bool {
  saved = my_houses.load(@id else return false)?.draft() else return false
  if not @bench.resume(saved) { return false }
  rest(:changed_elsewhere)
  true
}

fn save(from: Blueprint) { my_houses.revise(@id else return, from, @draft) }

fn rest(remark: Remark) { @activity = :resting(remark) }

pub fn open(chosen: Str, saved: Blueprint) {
  close()
  @id = chosen
  @bench = @waiting.swap_remove(chosen) else Workbench(saved)
  @bench.resume(saved)
  rest(:instructions)
}

pub fn close() {
  finish()
  if @id.take() is some(left) { @waiting[left] = @bench }
}

// What's under way ends in one of two ways. `finish` keeps it, as one step of Undo, and `cancel`
// takes back what the tool in hand has done.

pub fn finish() {
  load_draft()
  end_step()
}

// What's carried stays in hand.
pub fn finish_drag() {
  if not @is_carrying { finish() }
}

// A field loses the focus just after a press on the plan, and that press has to go on.
pub fn finish_typing() {
  if @activity is :blank_title(_) { rest(:bad_title) }
  if not @is_tool_in_hand { finish() }
}

pub fn cancel() {
  if not @is_tool_in_hand { return }
  @bench.abandon()
  rest(:instructions)
}

// Steps, and Undo and Redo. The draft is loaded before any of them, so that each is made to the
// newest one.

fn end_step() {
  has_cleared_par = @draft != @bench.settled and take_step(it => it.settle())
  @activity = @activity.ended(has_cleared_par)
}

// Saves the step, and returns whether it has cleared the par.
fn take_step(step: fn(edit Workbench)) -> ignorable Bool {
  before = @bench.kept()
  step(edit @bench)
  if @draft.design != before.design and @id is some(open) { play.forget_trial(open) }
  save(before)
  before.solution is not none and @draft.solution is none
}

// An edit of the plan is a step of its own, so it ends the one before. This returns true if another
// tab's edit has done that already.
fn begin_step() -> ignorable Bool {
  if load_draft() { return true }
  end_step()
  rest(:instructions)
  false
}

pub fn undo() {
  if load_draft() or not @can_undo { return }
  end_step()
  take_step(it => it.undo())
  rest(:instructions)
}

pub fn redo() {
  if load_draft() or not @can_redo { return }
  end_step()
  has_cleared_par = take_step(it => it.redo())
  rest(if has_cleared_par { :par_cleared } else { :instructions })
}

pub fn toggle_cord(strip: Strip) {
  begin_step()
  @bench.toggle_cord(strip)
  end_step()
}

// The tools.

pub fn choose(chosen: Tool) {
  cancel()
  @tool = chosen
  rest(:instructions)
}

pub fn place_turned(is_turned: Bool) {
  @places_turned = is_turned
  if @tool is :place(kind, _) { choose(:place(kind, is_turned)) }
}

// Uses the tool at the cursor, or puts down there what's carried.
pub fn press() {
  if @activity is :carrying(from) {
    return use_tool(Stroke { from, phase: :putting_down }, [@cursor])
  }

  var stroke = Stroke { from: @cursor, phase: :pressed }
  if begin_step() { stroke.trouble = :changed_elsewhere }
  if @tool.has_use_at(@draft.design, @cursor) {
    use_tool(stroke, [@cursor])
  } else {
    @activity = :missed
  }
}

// Goes on with a stroke, through these squares. Paint goes on past one that's refused, and the
// reason stays. Any other tool starts afresh on the last.
fn use_tool(take stroke: Stroke, path: [Cell]) {
  is_paint = @tool is :paint(_)
  if not is_paint and stroke.trouble is some(:refused(_)) { stroke.trouble = none }
  for cell in if is_paint { path } else { path[path.size - 1..] } {
    @bench.use_tool(@tool, stroke.from, cell) catch objection {
      stroke.trouble = :refused(objection)
    }
  }

  @activity = :stroke(stroke)
}

// Undoes the press that's under way. What it was putting down is in hand again.
pub fn take_back_press() {
  was = copy @activity
  cancel()
  match was {
    :stroke(Stroke { from, phase: :putting_down, .. }) => @activity = :carrying(from)
    :missed => rest(:instructions)
    else => {}
  }
}

// A click with the Move tool picks something up.
pub fn release() {
  if @tool == :move and @activity is :stroke(Stroke { from, phase: :pressed, .. }) {
    @activity = :carrying(from)
  } else {
    finish_drag()
  }
}

pub fn move_cursor(cell: Cell) {
  path = cells_between(replace(edit @cursor, cell), cell)
  if path.is_empty() { return }
  :stroke(stroke) = copy @activity else return
  use_tool(
    if stroke.phase == :pressed { Stroke { ..stroke, phase: :dragged } } else { stroke },
    path,
  )
}

// A mouse that's only passing over mustn't steer a drag by keys.
pub fn hover(cell: Cell) {
  if @activity is not :stroke(_) { move_cursor(cell) }
}

// An arrow key moves the cursor within the house, and drags the tool if Shift is held.
pub fn step_cursor(direction: Direction, is_dragging: Bool) {
  if not is_dragging { finish_drag() }
  from = Cell { column: @cursor.column.clamp(0, paces - 1), row: @cursor.row.clamp(0, paces - 1) }
  move_cursor(from)
  if is_dragging and not @is_tool_in_hand { press() }
  next = Cell { column: from.column + direction.across, row: from.row + direction.down }
  if next.is_in_house() { move_cursor(next) }
  if not @is_tool_in_hand { rest(:square(@cursor)) }
}

// The title and the hint. Each key is saved, and a run of keys is one step.

// The draft that a key goes into. It's none if the field held words that another tab has replaced.
fn begin_typing(field: fn(Blueprint) -> Text) -> Blueprint? {
  shown = field(@draft)
  if not load_draft() {
    if @is_tool_in_hand { end_step() }
    rest(:instructions)
  }

  if field(@draft) == shown { @draft } else { none }
}

// A title that's been cleared on the way to a new one is what it was before the typing began.
pub fn type_title(text: Str) {
  before = begin_typing(it => it.title) else return
  title = if text.is_blank() {
    @activity = :blank_title(text)
    copy @bench.settled.title
  } else {
    Title.of(text) else return rest(:bad_title)
  }

  if title == @draft.title { return }
  @bench.set_title(title)
  save(before)
}

pub fn type_hint(text: Str) {
  before = begin_typing(it => it.hint) else return
  @bench.set_hint(Hint.of(text) else return rest(:bad_hint))
  save(before)
}
