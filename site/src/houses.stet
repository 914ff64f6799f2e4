// Going from house to house: the row of them along the top, and the card that a finished one shows.
import icons { Icon }
import ./layout { Layout, percent }
import ./notice { pulls_text }
import ./play
import ./pointer
import ./progress
import ./puzzle { Puzzle }
import ./street { puzzles }
import ./visits

pub view Street() {
  <nav class="street" aria-label="Houses">
    for index, puzzle in puzzles key puzzle.id { <Cottage index={index} puzzle={puzzle}/> }
  </nav>
}

// A finished house has its lights on, and one that was finished in par has a gilded roof.
view Cottage(index: Size, puzzle: Puzzle) {
  live best = progress.best(puzzle.id)
  live label = match @best {
    some(pulls) => "{puzzle.title}, finished in {pulls_text(pulls)}"
    none => puzzle.title
  }

  <button
    class="cottage plain"
    class.lit={@best is not none}
    class.gilded={@best is some(pulls) and pulls <= puzzle.par()}
    aria-label={@label}
    aria-current={if visits.open_id == puzzle.id { "true" } else { "false" }}
    data-tip={@label}
    on.click={visits.open_street(index)}
  >
    <svg viewBox="0 0 32 34" aria-hidden="true">
      <path class="front" d="M5 14h22v18H5Z"/>
      <path class="gable" d="M1.5 14 16 2l6 5V3h4v7.3l4.5 3.7Z"/>
      <text x="16" y="28">{index + 1}</text>
    </svg>
  </button>
}

fn against_par(pulls: Int, par: Int) -> Text {
  if pulls < par {
    return "{pulls_text(pulls)}, which beats the par of {par.with_commas()}!"
  }

  if pulls == par {
    "{pulls_text(pulls)}, which is par."
  } else {
    "{pulls_text(pulls)}. It can be done in {par.with_commas()}."
  }
}

// The card goes north or south of the piano, whichever has more room. Nothing is tucked by now, so
// the piano is in the same place on both plans.
pub view Finish() {
  piano = play.house.pieces.first_where(it => it.kind == :piano) else return
  frame = Layout { folds: play.house.folds, side: :outside }.piece_frame(piano)
  (to_north, to_south) = (percent(frame.y), 100.0 - percent(frame.y + frame.height))
  is_north = to_north > to_south

  <div class="overlay">
    <div class="clearing" class.north={is_north} style.height="{max(to_north, to_south)}%">
      <Card/>
    </div>
  </div>
}

view Card() {
  // The focus scrolls the page to the card, so it waits for the end of a drag.
  var is_let_go = not pointer.is_pressed
  task wait_for_release {
    await until not pointer.is_pressed
    @is_let_go = true
  }

  <section class="finish" aria-label="Finished">
    <h3>"The piano is home"</h3>
    match play.job.origin {
      :street(index) => <ScoredEnding place={index} takes_focus={@is_let_go}/>
      :sent => <ScoredEnding place={none} takes_focus={@is_let_go}/>
      :trial => <TrialEnding takes_focus={@is_let_go}/>
    }
  </section>
}

// `place` is none for a house that isn't on the street.
view ScoredEnding(place: Size?, takes_focus: Bool) {
  live is_street_finished = puzzles.all(puzzle => progress.best(puzzle.id) is not none)

  <p>
    if play.was_shown {
      "That was with help, so it isn't scored."
    } else if play.blueprint.par() is some(par) {
      {against_par(play.pulls, par)}
    }
  </p>
  if @is_street_finished and place is not none {
    <p>"Every house on the street has its music."</p>
  }
  <Choices>
    if progress.next_house(place) is some(index) {
      <button class="primary" autofocus={takes_focus} on.click={visits.open_street(index)}>
        "Next house"<Icon name={icons.arrow_right}/>
      </button>
    }
  </Choices>
}

view TrialEnding(takes_focus: Bool) {
  <p>{play.trial_verdict().sentence(play.pulls)}</p>
  <Choices>
    <button class="primary" autofocus={takes_focus} on.click={visits.keep_building()}>
      "Keep building"
    </button>
  </Choices>
}

view Choices(children: view()) {
  <div class="row">
    <button on.click={play.start_over()}>"Play it again"</button>
    children()
  </div>
}
