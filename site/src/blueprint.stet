// A whole house of the player's own, as it's kept and sent.
import ./design { Design }
import ./flaws { start_of }
import ./moves { Move }
import ./solution { par_of, solves }

pub const longest_title = 40
pub const longest_hint = 200

pub type Title = Text where not it.is_blank() and it.char_count() <= longest_title
pub type Hint = Text where it.char_count() <= longest_hint

pub type Blueprint {
  pub title: Title,
  pub hint: Hint,
  pub readonly design: Design,
  pub readonly solution: List<Move>?,
}
  // No solution is ever kept with a design that it doesn't finish.
  claim if @solution is some(moves) { is_solved_by(@design, moves) }

fn is_solved_by(design: Design, moves: [Move]) -> Bool {
  start_of(design) is some(start) and solves(start, moves)
}

pub fn Blueprint.new(take title: Title, take hint: Hint, take design: Design) -> Blueprint {
  Blueprint { title, hint, design, solution: none }
}

pub fn Blueprint.par(self) -> Int? { par_of(try @solution) }

pub fn Blueprint.unsolved(self) -> Blueprint {
  claim (result.title, result.hint, result.design) == (@title, @hint, @design)
  claim result.solution is none

  Blueprint(@title, @hint, @design)
}

pub fn Blueprint.redesign(edit self, take design: Design) {
  claim (@title, @hint, @design) == old (@title, @hint, design)
  claim @solution == if @design == old @design { old @solution } else { none }

  if design != @design { self = Blueprint(@title, @hint, design) }
}

// Takes these moves as the solution if they finish the house, in fewer pulls than any that it has.
pub fn Blueprint.offer(edit self, moves: [Move]) {
  spec is_better =
    is_solved_by(old @design, moves) and not (old @par() is some(par) and par <= par_of(moves))
  claim (@title, @hint, @design) == old (@title, @hint, @design)
  claim if is_better {
    @solution is some(kept) and kept == moves
  } else {
    @solution == old @solution
  }

  if @par() is some(par) and par <= par_of(moves) { return }
  if is_solved_by(@design, moves) { @solution = moves }
}

// Takes the other's solution, if it's of the same design and has the lower par.
pub fn Blueprint.learn_from(edit self, other: Blueprint) {
  claim (@title, @hint, @design) == old (@title, @hint, @design)
  claim if old @par() is some(was) { @par() is some(now) and now <= was }

  if other.design == @design
      and other.par() is some(theirs)
      and not (@par() is some(own) and own <= theirs) {
    @solution = other.solution
  }
}

// Whoever made a blueprint, Show me finishes its house in exactly its par.
pub proof fn show_me_finishes_in_par(blueprint: Blueprint) {
  claim if blueprint.solution is some(moves) {
    start_of(blueprint.design) is some(start)
      and solution.shown(start, moves) is some(end)
      and end.house.is_finished()
      and blueprint.par() == end.pulls
  }
}
