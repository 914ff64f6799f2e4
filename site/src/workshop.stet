// The page while a house is being built.
import icons { Icon }
import widgets/dialog { Dialog }
import ./board { Board }
import ./building
import ./flaws { Flaw }
import ./palette { Palette }
import ./sending { CopyLink }
import ./status { Par, Warning }
import ./visits

pub view Workshop() {
  // One finger can't scroll from the plan, so a small window begins with all of it in view.
  task show_plan {
    restart on building.id

    Window.scroll_into_view("bench")
  }

  <main class="workshop" key={building.id}>
    <div class="bar">
      <Words/>
      <p class="pulls">
        <strong>{building.draft.design.pieces.size.with_noun("piece", "pieces")}</strong>
        <Par par={building.draft.par()}/>
      </p>
    </div>
    <div class="bench" id="bench">
      <Palette/>
      <Board/>
    </div>
    <div class="controls">
      <Warning/>
      <div class="bar">
        <p class="notice" class.refusal={building.remark.is_refusal()} role="status">
          {building.remark.sentence(building.tool, building.draft.design)}
        </p>
        <Tools/>
      </div>
    </div>
  </main>
}

view Words() {
  // This is plain text, as the title is, so that its handler hears what's too long, and can say so.
  live hint: Text = building.draft.hint

  <div class="words">
    <h2 class="sr-only">"Building {building.draft.title}"</h2>
    <label class="title">
      "Title"
      <input
        autocomplete="off"
        value={building.title_in_field}
        on.input={building.type_title(value)}
        on.blur={building.finish_typing()}
      />
    </label>
    <label>
      "Hint"
      <input
        autocomplete="off"
        placeholder="Optional"
        value={@hint}
        on.input={building.type_hint(value)}
        on.blur={building.finish_typing()}
      />
    </label>
  </div>
}

view Tools() {
  var flaws = List<Flaw>()

  <div class="tools">
    <button class="ghost" disabled={not building.can_undo} on.click={building.undo()}>
      <Icon name={icons.undo_2}/>"Undo"
    </button>
    <button class="ghost" disabled={not building.can_redo} on.click={building.redo()}>
      <Icon name={icons.redo_2}/>"Redo"
    </button>
    <CopyLink/>
    <button class="primary" on.click={@flaws = visits.try_draft()}>
      <Icon name={icons.play}/>"Try it"
    </button>
  </div>
  if not @flaws.is_empty() {
    <Dialog class="advice" aria-label="It can't be tried yet" on.close={@flaws.clear()}>
      <h2 tabindex="-1" autofocus>"It can't be tried yet"</h2>
      <ul>
        for i, flaw in @flaws key i { <li>{flaw.sentence()}</li> }
      </ul>
      <footer><button class="primary" on.click={@flaws.clear()}>"Keep building"</button></footer>
    </Dialog>
  }
}
