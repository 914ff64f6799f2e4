// The list of My houses.
import icons { Icon }
import widgets/dialog { Dialog }
import ./building
import ./draw/thumbnail { Thumbnail }
import ./my_houses
import ./notice { par_text, pulls_text, why_not_copied }
import ./play
import ./progress
import ./shelf { Entry, most_houses }
import ./visits

pub view ShelfDialog(on.close) {
  live count = my_houses.shelf.entries.size

  // Why the game couldn't be copied. It goes with the list, since the next move may make it untrue.
  var refusal: Text? = none

  // The open house can be removed from here, and then another takes its place.
  task drop_refusal {
    restart on visits.open_id

    @refusal = none
  }

  fn copy_game() {
    draft = visits.game_as_it_stands() else {
      @refusal = why_not_copied(play.house)
      return
    }

    @refusal = none
    if visits.begin_draft(draft) { on.close() }
  }

  <Dialog class="advice shelf" aria-label="My houses" on.close={on.close()}>
    <header>
      <h2 tabindex="-1" autofocus>"My houses"</h2>
      <p class="muted">"{@count} of {most_houses}"</p>
    </header>
    <div class="row">
      <button class="primary" on.click={if visits.begin_draft(building.bare_hall()) { on.close() }}>
        <Icon name={icons.plus}/>"Begin with bare hall"
      </button>
      <button on.click={if visits.begin_draft(visits.open_blueprint) { on.close() }}>
        <Icon name={icons.copy_plus}/>"Copy the open house"
      </button>
      <button disabled={building.id is not none} on.click={copy_game()}>
        <Icon name={icons.camera}/>"Copy it as it stands"
      </button>
    </div>
    if @refusal is some(reason) { <p class="notice refusal" role="alert">{reason}</p> }
    if visits.mishap is some(:no_room_for_draft) {
      <p class="notice refusal" role="alert">{visits.Mishap.no_room_for_draft.sentence()}</p>
    }
    if @count == 0 {
      <p>"There are none yet. Build one, or open a link that someone has sent you."</p>
    }
    <ul class="list" tabindex="-1">
      for id in my_houses.shelf.ids() {
        entry = my_houses.shelf.entries.get(id) else continue
        <Row id={id} entry={entry} on.open={on.close()}/>
      }
    </ul>
    <footer><button on.click={on.close()}>"Close"</button></footer>
  </Dialog>
}

fn summary(entry: Entry, best: Int?) -> Text {
  kind = if entry.is_sent { "Sent to me" } else { "Draft" }
  par = par_text(entry.blueprint.par())
  if best is some(pulls) {
    "{kind}, {par}, finished in {pulls_text(pulls)}"
  } else {
    "{kind}, {par}"
  }
}

view Row(id: Str, entry: Entry, on.open) {
  <li>
    <button
      class="plain"
      aria-label="Open {entry.blueprint.title}"
      aria-describedby="about-{id}"
      aria-current={if visits.open_id == id { "true" } else { "false" }}
      on.click={
        visits.open_own(id)
        on.open()
      }
    >
      <Thumbnail design={entry.blueprint.design}/>
      <span>
        <b>{entry.blueprint.title}</b>
        <small id="about-{id}">{summary(entry, progress.best(id))}</small>
      </span>
    </button>
    <button
      class="ghost icon"
      aria-label="Remove {entry.blueprint.title}"
      on.click={visits.ask_to_remove(id)}
    >
      <Icon name={icons.trash}/>
    </button>
  </li>
}
