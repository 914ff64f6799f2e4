// What the builder is in the middle of. What the page says follows from that.
import ./design { Objection }
import ./grid { Cell }
import ./remark { Remark }

pub type Activity =
  // Nothing, or typing that's going well. The remark is about what was last done.
  | resting(Remark)
  // The tool last went down on a square where it has nothing to work on.
  | missed
  // The title's field has just these spaces, though the title is never blank.
  | blank_title(Text)
  | stroke(Stroke)
  // The Move tool has picked up what's on this square, which stays in hand until the next press.
  | carrying(Cell)

// One use of the tool, from its press to its release.
pub data Stroke { from: Cell, phase: Phase, trouble: Trouble? = none }

// A stroke is `pressed` until it leaves its first square, unless it puts down what was carried.
pub type Phase = pressed | dragged | putting_down

pub type Trouble = changed_elsewhere | refused(Objection)

// The square that the tool in hand set out from. It's none if no tool is in hand.
pub fn Activity.from(self) -> Cell? {
  match self {
    :stroke(stroke) => stroke.from
    :carrying(cell) => cell
    else => none
  }
}

pub fn Activity.remark(self) -> Remark {
  match self {
    :resting(remark) => remark
    :missed => :no_piece
    :blank_title(_) => :bad_title
    :carrying(_) => :carrying
    :stroke(stroke) => match stroke.trouble {
      some(:refused(objection)) => :refused(objection)
      some(:changed_elsewhere) => :changed_elsewhere
      none => :instructions
    }
  }
}

// What's left once the tool is put away, and its work is a step. A refusal matters more than a par.
pub fn Activity.ended(self, has_cleared_par: Bool) -> Activity {
  match self {
    :stroke(Stroke { trouble: some(:refused(objection)), .. }) => :resting(:refused(objection))
    _ if has_cleared_par => :resting(:par_cleared)
    :stroke(Stroke { trouble: some(:changed_elsewhere), .. }) => :resting(:changed_elsewhere)
    :stroke(_) | :carrying(_) => :resting(:instructions)
    else => self
  }
}
