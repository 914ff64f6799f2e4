// What's remembered between visits: the fewest pulls for each house, and the house last opened.
import json { Json }
import ./game { Game }
import ./puzzle { Puzzle }

// Other files can change the scores only by the functions here.
pub type Scores { pub readonly last_opened: Text = "", fewest_pulls: Map<Text, Int> = Map() }
  // A best score never gets worse, and is lost only with its house.
  claim every method except [forget] {
    every id: Text {
      if old @best(id) is some(was) { @best(id) is some(now) and now <= was }
    }
  }

pub Scores is Json { is_saved = true }

pub fn Scores.new() -> Scores {
  claim every id: Text { result.best(id) is none }

  Scores {}
}

// It's none unless all of the text can be read.
pub fn Scores.parse(text: Str) -> Scores? {
  scores = try json.try_decode<Scores>(text)
  if scores.fewest_pulls.all((_, pulls) => pulls >= 0) { scores } else { none }
}

// Keeps whatever parts of the text can be read. It's none if that isn't JSON at all.
pub fn Scores.salvage(text: Str) -> Scores? {
  if Scores.parse(text) is some(whole) { return whole }
  options = json.Options { allow_duplicates: true, keep_deeper_raw: true }
  saved = json.parse_with(text, options) catch _ { return none }

  var scores = Scores { last_opened: saved.at("last_opened").as_text() else "" }
  for score in saved.at("fewest_pulls").as_object() else json.no_members {
    if score.value.as_int() is some(pulls) and pulls >= 0 {
      scores.fewest_pulls[score.name] = pulls
    }
  }

  scores
}

pub proof fn saved_scores_read_back(scores: Scores) {
  claim if scores.fewest_pulls.all((_, pulls) => pulls >= 0) {
    Scores.salvage(json.encode(scores)) == scores
  }
}

pub fn Scores.best(self, id: Str) -> Int? { @fewest_pulls.get(id) }

pub fn Scores.note_opened(edit self, id: Str) {
  claim identical(self, Scores { ..old self, last_opened: id })

  @last_opened = id
}

// `id` is that of the house that the game was played in: one of the nine, or a sent one.
pub fn Scores.note_game(edit self, id: Str, game: Game) {
  // A solution that was shown is never scored, and nor is a house that isn't finished.
  claim if game.was_shown or not game.house.is_finished() { identical(self, old self) }

  // Any other game is the new best, unless an earlier one took fewer pulls.
  claim if game.house.is_finished() and not game.was_shown {
    @best(id) == if old @best(id) is some(best) and best < game.pulls { best } else { game.pulls }
  }

  claim every other: Text { other == id or @best(other) == old @best(other) }
  claim @last_opened == old @last_opened

  if game.was_shown or not game.house.is_finished() { return }
  edit fewest = @fewest_pulls.get_or_insert(id, game.pulls)
  fewest = min(fewest, game.pulls)
}

pub fn Scores.forget(edit self, id: Str) {
  claim @best(id) is none and @last_opened == old @last_opened
  claim every other: Text { other == id or @best(other) == old @best(other) }

  _ = @fewest_pulls.swap_remove(id)
}

// Where "Next house" leads: along the street, and from its end back to one that has no score.
// `current` is none for a house that isn't on the street.
pub fn Scores.next_house(self, street: [Puzzle], current: Size?) -> Size? {
  require if current is some(index) { index < street.size }
  claim if result is some(next) { next < street.size and current != next }
  claim if result is none {
    every i, puzzle in street { current == i or @best(puzzle.id) is not none }
  }

  if current is some(index) and index + 1 < street.size { return index + 1 }
  street[..(current else street.size)].find_where(puzzle => @best(puzzle.id) is none)
}
