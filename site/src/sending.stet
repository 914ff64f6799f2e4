// Copying a house's link.
import browser
import icons { Icon }
import widgets/dialog { Dialog }
import ./visits

// A link that's copied by hand is no use unless it's whole.
fn select_on_focus(field: HTMLTextAreaElement) { field.on_focus(_ => field.select()) }

pub view CopyLink() {
  var link: Text? = none
  var is_copied: Bool? = none

  action copy_link() {
    restart if running

    text = visits.link_to(visits.load_open_blueprint()) else return
    @link = text
    @is_copied = none
    @is_copied = await Clipboard.write(text)
  }

  // Another tab may change the house while its link is showing.
  task close_old_link {
    restart on visits.open_blueprint

    if @link is not none and @link != visits.link_to(visits.open_blueprint) { @link = none }
  }

  <button class="ghost" disabled={visits.open_blueprint.solution is none} on.click={copy_link()}>
    <Icon name={icons.link}/>"Copy link"
  </button>
  if @link is some(link) {
    <Dialog class="advice sending" aria-label="The link" on.close={@link = none}>
      <h2>"The link"</h2>
      <p role="status">
        match @is_copied {
          some(true) => "It's copied. It holds the whole house, so anyone who has it can play."
          some(false) => "This browser wouldn't copy it. You can copy it from here."
          none => "Copying…"
        }
      </p>
      <textarea
        aria-label="Link"
        readonly
        value={link}
        on.mount={select_on_focus(element)}
      ></textarea>
      <footer><button class="primary" autofocus on.click={@link = none}>"Done"</button></footer>
    </Dialog>
  }
}
