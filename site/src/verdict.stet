// What the finish of a trial does for its draft's par. One verdict both sets the par and words the
// finishing card.
import ./blueprint { Blueprint }
import ./notice { pulls_text }
import ./solution { most_deeds }
import ./timeline { Timeline }
import ./trail { retrace }

pub type Verdict =
  | with_help
  | too_long
  | at_par
  | over_par(Int)
  | untraceable
  // The house, with this game as its solution.
  | new_par(Blueprint)

// `blueprint` is the house that's being tried, and `par` is the one that it has now. That's passed
// in, since a long solution would otherwise be counted again at every step under the card.
pub fn judge(timeline: Timeline, blueprint: Blueprint, par: Int?) -> Verdict {
  game = timeline.current()
  if game.was_shown { return :with_help }
  deeds = timeline.trail?.deeds()
  if timeline.trail is not none and deeds is none { return :too_long }
  if par is some(fewest) and fewest <= game.pulls {
    return if fewest == game.pulls { :at_par } else { :over_par(fewest) }
  }

  var solved = blueprint.unsolved()
  if deeds is some(done) and retrace(timeline.start, done) is some(moves) { solved.offer(moves) }
  if solved.solution is none { :untraceable } else { :new_par(solved) }
}

// A new par is taken at the finish. So if the card finds one, another tab has taken it away since.
pub fn Verdict.sentence(self, pulls: Int) -> Text {
  match self {
    :with_help => "That was with help, so it sets no par."
    :too_long => "That took over {most_deeds} pushes and pulls, so it sets no par."
    :at_par => "{pulls_text(pulls)}. That's the par."
    :over_par(par) => "{pulls_text(pulls)}. The par stays at {par.with_commas()}."
    :untraceable => "Those moves couldn't be retraced, so they set no par."
    :new_par(_) =>
      "{pulls_text(pulls)}. Another tab has changed this draft, so play it again to set the par."
  }
}
