// What's said the same way whether a house is being played or built.
import ./building
import ./my_houses
import ./play
import ./progress
import ./visits

pub view Warning() {
  live is_refused = progress.is_refused or my_houses.is_refused
  live is_outdated = building.id is none
    and my_houses.draft(play.job.id) is some(draft)
    and draft.design != play.job.blueprint.design

  if @is_refused or @is_outdated or progress.has_dropped or visits.mishap is not none {
    <p class="saving" role="alert">
      if visits.mishap is some(mishap) { <strong>{mishap.sentence()}</strong> }
      if @is_outdated {
        <span>"This draft has been changed in another tab, so this trial isn't saved."</span>
      }
      if @is_refused {
        <span>"Your progress couldn't be saved. You can play on."</span>
      }
      if progress.has_dropped { <span>"Some saved progress couldn't be read."</span> }
      if progress.has_dropped or visits.mishap is not none {
        <button
          class="link"
          on.click={
            progress.dismiss_dropped()
            visits.dismiss_mishap()
          }
        >
          "Dismiss"
        </button>
      }
    </p>
  }
}

pub fn pulls_text(pulls: Int) -> Text { pulls.with_noun("pull") }

pub fn par_text(par: Int?) -> Text {
  if par is some(pulls) { "par {pulls.with_commas()}" } else { "no par yet" }
}

pub view Par(par: Int?) {
  <small>{par_text(par)}</small>
}
