// What's said the same way whether a house is being played or built.
import ./building
import ./my_houses
import ./notice { par_text }
import ./play
import ./progress
import ./visits

pub view Warning() {
  live is_refused = progress.is_refused or my_houses.is_refused
  live is_outdated = building.id is none and play.is_outdated

  if @is_refused or @is_outdated or progress.has_dropped or visits.mishap is not none {
    <p class="saving" role="alert">
      if visits.mishap is some(mishap) { <strong>{mishap.sentence()}</strong> }
      if @is_outdated {
        <span>"This draft has been changed in another tab, so this trial isn't saved."</span>
      }
      if @is_refused {
        <span>"Your progress couldn't be saved. You can play on."</span>
      }
      if progress.has_dropped { <span>"Some saved progress couldn't be read."</span> }
      if progress.has_dropped or visits.mishap is not none {
        <button
          class="link"
          on.click={
            progress.dismiss_dropped()
            visits.dismiss_mishap()
          }
        >
          "Dismiss"
        </button>
      }
    </p>
  }
}

pub view Par(par: Int?) {
  <small>{par_text(par)}</small>
}
