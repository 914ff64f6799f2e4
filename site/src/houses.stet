// Going from house to house: the row of them along the top, and the card that a finished one shows.
import icons { Icon }
import ./layout { Layout, percent }
import ./play
import ./pointer
import ./progress
import ./puzzle { Puzzle }
import ./solution { most_deeds }
import ./status { pulls_text }
import ./street { puzzles }
import ./visits

pub view Street() {
  <nav class="street" aria-label="Houses">
    for index, puzzle in puzzles key puzzle.id { <Cottage index={index} puzzle={puzzle}/> }
  </nav>
}

// A finished house has its lights on, and one that was finished in par has a gilded roof.
view Cottage(index: Size, puzzle: Puzzle) {
  live best = progress.best(puzzle.id)
  live label = match @best {
    some(pulls) => "{puzzle.title}, finished in {pulls_text(pulls)}"
    none => puzzle.title
  }

  <button
    class="cottage plain"
    class.lit={@best is not none}
    class.gilded={@best is some(pulls) and pulls <= puzzle.par()}
    aria-label={@label}
    aria-current={if visits.open_id == puzzle.id { "true" } else { "false" }}
    data-tip={@label}
    on.click={visits.open_street(index)}
  >
    <svg viewBox="0 0 32 34" aria-hidden="true">
      <path class="front" d="M5 14h22v18H5Z"/>
      <path class="gable" d="M1.5 14 16 2l6 5V3h4v7.3l4.5 3.7Z"/>
      <text x="16" y="28">{index + 1}</text>
    </svg>
  </button>
}

fn verdict(pulls: Int, par: Int) -> Text {
  if pulls < par {
    return "{pulls_text(pulls)}, which beats the par of {par.with_commas()}!"
  }

  if pulls == par {
    "{pulls_text(pulls)}, which is par."
  } else {
    "{pulls_text(pulls)}. It can be done in {par.with_commas()}."
  }
}

fn trial_verdict() -> Text {
  if play.was_shown { return "That was with help, so it sets no par." }
  if play.is_too_long {
    return "That took over {most_deeds} pushes and pulls, so it sets no par."
  }

  match play.job.blueprint.par() {
    some(par) if par == play.pulls => "{pulls_text(par)}. That's the par."
    some(par) if par < play.pulls =>
      "{pulls_text(play.pulls)}. The par stays at {par.with_commas()}."
    _ if play.solved_by_game() is none => "Those moves couldn't be retraced, so they set no par."
    else => "{pulls_text(play.pulls)}. Another tab has changed this draft, so play it again to set the par."
  }
}

// The card goes north or south of the piano, whichever has more room. Nothing is tucked by now, so
// the piano is in the same place on both plans.
pub view Finish() {
  piano = play.house.pieces.first_where(it => it.kind == :piano) else return
  frame = Layout { folds: play.house.folds, side: :outside }.piece_frame(piano)
  (to_north, to_south) = (percent(frame.y), 100.0 - percent(frame.y + frame.height))
  is_north = to_north > to_south

  <div class="overlay">
    <div class="clearing" class.north={is_north} style.height="{max(to_north, to_south)}%">
      <Card/>
    </div>
  </div>
}

view Card() {
  live is_street_finished = puzzles.all(puzzle => progress.best(puzzle.id) is not none)

  // The focus scrolls the page to the card, so it waits for the end of a drag.
  var is_let_go = not pointer.is_pressed
  task wait_for_release {
    await until not pointer.is_pressed
    @is_let_go = true
  }

  <section class="finish" aria-label="Finished">
    <h3>"The piano is home"</h3>
    <p>
      if play.job.origin == :trial {
        {trial_verdict()}
      } else if play.was_shown {
        "That was with help, so it isn't scored."
      } else if play.job.blueprint.par() is some(par) {
        {verdict(play.pulls, par)}
      }
    </p>
    if @is_street_finished and play.job.origin is :street(_) {
      <p>"Every house on the street has its music."</p>
    }
    <div class="row">
      <button on.click={play.start_over()}>"Play it again"</button>
      if play.job.origin == :trial {
        <button class="primary" autofocus={@is_let_go} on.click={visits.edit_open_house()}>
          "Keep building"
        </button>
      } else if progress.next_house(play.job.street_index()) is some(index) {
        <button class="primary" autofocus={@is_let_go} on.click={visits.open_street(index)}>
          "Next house"<Icon name={icons.arrow_right}/>
        </button>
      }
    </div>
  </section>
}
