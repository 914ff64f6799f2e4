import icons { Icon }
import widgets/dialog
import widgets/tooltips { Tooltips }
import ./building
import ./cottages { Cottages }
import ./draw/textures { Textures }
import ./finish_card { FinishCard }
import ./follow { Follow }
import ./help { HintDialog, RulesDialog }
import ./keys
import ./my_houses
import ./notice { pulls_text }
import ./plan { Plan }
import ./play
import ./presses { DoublePressGuard }
import ./progress
import ./sending { CopyLink }
import ./shelf_dialog { ShelfDialog }
import ./sound
import ./status { Par, Warning }
import ./visits
import ./workshop { Workshop }

// Nothing writes to the browser's storage behind the back of the rules for scores, games and
// houses.
claim never uses Storage.set except [
  progress.change_scores,
  progress.write_game,
  my_houses.save,
  sound.toggle,
]

// A house is removed only once the person has said yes.
claim before my_houses.remove(_) { dialog.confirm returned true }

view Page() {
  <div class="page" on.keydown={keys.press(event)}>
    <Textures/>
    <header class="masthead">
      <h1>"The House With Missing Rooms"</h1>
      <Cottages/>
      <Options/>
    </header>
    if building.id is none { <Playing/> } else { <Workshop/> }
    <Tooltips/>
    <DoublePressGuard/>
    <dialog.ConfirmDialog/>
  </div>
}

view Playing() {
  <main>
    <div class="bar">
      <hgroup class="brief">
        <h2>{play.blueprint.title}</h2>
        <p>{play.job.brief}</p>
      </hgroup>
      if play.job.origin is not :street(_) { <OwnTools/> }
      <Tally/>
    </div>
    <div class="plans" key={play.job.id}>
      <Plan side={:inside}/>
      <Plan side={:outside}/>
      if play.house.is_finished() { <FinishCard/> }
    </div>
    <div class="controls">
      <Warning/>
      <div class="bar">
        <p class="notice" class.refusal={play.notice.is_refusal()} role="status">
          {play.notice.sentence(play.house)}
        </p>
        <Tools/>
      </div>
    </div>
  </main>
  <Follow/>
}

// A house that was sent is never changed.
view OwnTools() {
  live is_trial = play.job.origin == :trial

  <div class="tools own-tools">
    <button
      class="ghost"
      on.click={if @is_trial { visits.keep_building() } else { visits.begin_draft(play.blueprint) }}
    >
      <Icon name={icons.pencil}/>if @is_trial { "Edit" } else { "Edit a copy" }
    </button>
    <CopyLink/>
  </div>
}

view Tally() {
  <div class="tally">
    <ul class="goals" aria-label="To finish">
      <Goal is_met={play.house.is_piano_in_parlor()}>"Piano in the parlor"</Goal>
      <Goal is_met={play.house.tucked_count() == 0}>"Every strip restored"</Goal>
    </ul>
    <p class="pulls">
      <strong>{pulls_text(play.pulls)}</strong>
      <Par par={play.par}/>
    </p>
  </div>
}

view Goal(is_met: Bool, children: view()) {
  <li class.met={is_met}>
    <Icon name={if is_met { icons.circle_check } else { icons.circle }}/>
    children()
    <span class="sr-only">
      if is_met { "(done)" } else { "(not yet)" }
    </span>
  </li>
}

view Options() {
  var shows_rules = false
  var shows_shelf = false

  <div class="tools">
    <button class="ghost" aria-label="My houses" on.click={@shows_shelf = true}>
      <Icon name={icons.house_plus}/><span class="wide-only">"My houses"</span>
    </button>
    <button class="ghost" aria-label="How to play" on.click={@shows_rules = true}>
      <Icon name={icons.book_open}/><span class="widest-only">"How to play"</span>
    </button>
    <button
      class="ghost icon"
      aria-label="Sound"
      aria-pressed={sound.is_on}
      data-tip={if sound.is_on { "Turn the sound off" } else { "Turn the sound on" }}
      on.click={sound.toggle()}
    >
      <Icon name={if sound.is_on { icons.volume_2 } else { icons.volume_x }}/>
    </button>
  </div>
  if @shows_shelf { <ShelfDialog on.close={@shows_shelf = false}/> }
  if @shows_rules { <RulesDialog on.close={@shows_rules = false}/> }
}

view Tools() {
  var shows_hint = false

  <div class="tools">
    <button class="ghost" disabled={not play.can_undo} on.click={play.undo()}>
      <Icon name={icons.undo_2}/>"Undo"
    </button>
    <button class="ghost" disabled={not play.can_redo} on.click={play.redo()}>
      <Icon name={icons.redo_2}/>"Redo"
    </button>
    <button class="ghost" disabled={not play.can_start_over} on.click={play.start_over()}>
      <Icon name={icons.rotate_ccw}/>"Start over"
    </button>
    <button class="ghost" on.click={@shows_hint = true}>
      <Icon name={icons.lightbulb}/>"Hint"
    </button>
  </div>
  if @shows_hint { <HintDialog on.close={@shows_hint = false}/> }
}
