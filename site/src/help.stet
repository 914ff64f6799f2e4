// The dialogs that explain the game, and the house that's open.
import widgets/dialog { Dialog }
import widgets/shortcuts
import ./keys
import ./play

pub view HintDialog(on.close) {
  live hint = play.blueprint.hint
  live has_solution = play.blueprint.solution is not none

  <Dialog class="advice" aria-label="A hint" on.close={on.close()}>
    <h2>"A hint"</h2>
    <p>
      if @hint.is_blank() { "This house has no hint." } else { {@hint} }
    </p>
    <p class="muted">
      if @has_solution {
        "Or watch a solution from the start. It isn't scored, and Undo brings your own game back."
      } else {
        "There's no solution to watch until you've finished this draft."
      }
    </p>
    <footer>
      <button
        disabled={not @has_solution}
        on.click={
          on.close()
          play.show_solution()
        }
      >
        "Show me"
      </button>
      <button class="primary" autofocus on.click={on.close()}>"I'll try"</button>
    </footer>
  </Dialog>
}

pub view RulesDialog(on.close) {
  <Dialog class="advice" aria-label="How to play" on.close={on.close()}>
    <h2 tabindex="-1" autofocus>"How to play"</h2>
    <p>"Push the piano into the parlor, and leave the house with every strip restored."</p>
    <ul>
      <li>
        <b>"Pull a cord"</b>
        " to tuck its row or column out of the inside. The rooms on either side meet. Pull it again to restore the strip."
      </li>
      <li>
        <b>"A tucked strip keeps what's in it,"</b>
        " even you. It's still there from the garden, so go out by the front door and climb in at its window."
      </li>
      <li>
        <b>"No strip moves through furniture."</b>
        " The piece that's in the way is ringed in red."
      </li>
      <li>
        <b>"You can only push,"</b>
        " and only one piece at a time. Drag a piece, and you'll walk round behind it. Click the floor to walk there."
      </li>
    </ul>
    <shortcuts.Sheet commands={keys.commands}/>
    <p class="muted">
      "A column's letter pulls its cord. For rows, use 1 to 9, and then 0, - and = for 10, 11 and 12."
    </p>
    <p class="muted">
      "To build with keys, choose a tool with the arrows, and Tab to the plan. There the arrows pick a square, Enter uses the tool, Shift with an arrow drags it, and Escape lets go. A cord's key hangs it or takes it away."
    </p>
    <footer><button class="primary" on.click={on.close()}>"Got it"</button></footer>
  </Dialog>
}
