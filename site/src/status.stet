// What's said the same way whether a house is being played or built.
import ./my_houses
import ./progress
import ./visits

pub view Warning() {
  live is_refused = progress.is_refused or my_houses.is_refused

  if @is_refused or progress.has_dropped or visits.mishap is not none {
    <p class="saving" role="alert">
      if visits.mishap is some(mishap) { <strong>{mishap.sentence()}</strong> }
      if @is_refused {
        <span>"Your progress couldn't be saved. You can play on."</span>
      }
      if progress.has_dropped { <span>"Some saved progress couldn't be read."</span> }
      if progress.has_dropped or visits.mishap is not none {
        <button
          class="link"
          on.click={
            progress.dismiss_dropped()
            visits.dismiss_mishap()
          }
        >
          "Dismiss"
        </button>
      }
    </p>
  }
}

pub view Par(par: Int?) {
  <small>
    if par is some(pulls) { "par {pulls}" } else { "no par yet" }
  </small>
}
