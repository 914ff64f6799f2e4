// The row of cottages along the top of the page, which leads to each of the nine houses.
import ./notice { pulls_text }
import ./progress
import ./puzzle { Puzzle }
import ./solution { par_of }
import ./street { puzzles }
import ./visits

pub view Cottages() {
  <nav class="street" aria-label="Houses">
    for index, puzzle in puzzles key puzzle.id { <Cottage index={index} puzzle={puzzle}/> }
  </nav>
}

// A finished house has its lights on, and one that was finished in par has a gilded roof.
view Cottage(index: Size, puzzle: Puzzle) {
  live best = progress.best(puzzle.id)
  live label = match @best {
    some(pulls) => "{puzzle.title}, finished in {pulls_text(pulls)}"
    none => puzzle.title
  }

  <button
    class="cottage plain"
    class.lit={@best is not none}
    class.gilded={@best is some(pulls) and pulls <= par_of(puzzle.moves())}
    aria-label={@label}
    aria-current={if visits.open_id == puzzle.id { "true" } else { "false" }}
    data-tip={@label}
    on.click={visits.open_street(index)}
  >
    <svg viewBox="0 0 32 34" aria-hidden="true">
      <path class="front" d="M5 14h22v18H5Z"/>
      <path class="gable" d="M1.5 14 16 2l6 5V3h4v7.3l4.5 3.7Z"/>
      <text x="16" y="28">{index + 1}</text>
    </svg>
  </button>
}
