// The card that a finished house shows.
import icons { Icon }
import ./layout { Layout, percent }
import ./notice { pulls_text }
import ./play
import ./pointer
import ./progress
import ./street { puzzles }
import ./visits

fn against_par(pulls: Int, par: Int) -> Text {
  if pulls < par {
    return "{pulls_text(pulls)}, which beats the par of {par.with_commas()}!"
  }

  if pulls == par {
    "{pulls_text(pulls)}, which is par."
  } else {
    "{pulls_text(pulls)}. It can be done in {par.with_commas()}."
  }
}

// The card goes north or south of the piano, whichever has more room. Nothing is tucked by now, so
// the piano is in the same place on both plans.
pub view FinishCard() {
  piano = play.house.pieces.first_where(it => it.kind == :piano) else return
  frame = Layout { folds: play.house.folds, side: :outside }.piece_frame(piano)
  (to_north, to_south) = (percent(frame.y), 100.0 - percent(frame.y + frame.height))
  is_north = to_north > to_south

  <div class="overlay">
    <div class="clearing" class.north={is_north} style.height="{max(to_north, to_south)}%">
      <Card/>
    </div>
  </div>
}

view Card() {
  // The focus scrolls the page to the card, so it waits for the end of a drag.
  var is_let_go = not pointer.is_pressed
  task wait_for_release {
    await until not pointer.is_pressed
    @is_let_go = true
  }

  <section class="finish" aria-label="Finished">
    <h3>"The piano is home"</h3>
    match play.job.origin {
      :street(index) => <ScoredEnding place={index} takes_focus={@is_let_go}/>
      :sent => <ScoredEnding place={none} takes_focus={@is_let_go}/>
      :trial => <TrialEnding takes_focus={@is_let_go}/>
    }
  </section>
}

// `place` is none for a house that isn't on the street.
view ScoredEnding(place: Size?, takes_focus: Bool) {
  live is_street_finished = puzzles.all(puzzle => progress.best(puzzle.id) is not none)

  <p>
    if play.was_shown {
      "That was with help, so it isn't scored."
    } else if play.par is some(par) {
      {against_par(play.pulls, par)}
    }
  </p>
  if @is_street_finished and place is not none {
    <p>"Every house on the street has its music."</p>
  }
  <Choices>
    if progress.next_house(place) is some(index) {
      <button class="primary" autofocus={takes_focus} on.click={visits.open_street(index)}>
        "Next house"<Icon name={icons.arrow_right}/>
      </button>
    }
  </Choices>
}

view TrialEnding(takes_focus: Bool) {
  <p>{play.trial_verdict().sentence(play.pulls)}</p>
  <Choices>
    <button class="primary" autofocus={takes_focus} on.click={visits.keep_building()}>
      "Keep building"
    </button>
  </Choices>
}

view Choices(children: view()) {
  <div class="row">
    <button on.click={play.start_over()}>"Play it again"</button>
    children()
  </div>
}
