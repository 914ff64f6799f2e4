// Which of the house's columns are tucked away, or which of its rows, and where that puts the rest.
import ./grid { Line, paces }

// The house never measures less than this from inside.
pub const fewest_paces = 6

pub type Pleats { is_open: [Bool; paces] = [true; paces] }
  claim open_before(@is_open, paces) >= fewest_paces

pub fn Pleats.new() -> Pleats {
  claim every line: Line { not result.is_tucked(line) }

  Pleats {}
}

fn open_before(is_open: [Bool; paces], end: Int) -> Int {
  require 0 <= end <= paces

  is_open[..end].count(it => it)
}

pub fn Pleats.is_tucked(self, line: Line) -> Bool { not @is_open[line] }

pub fn Pleats.tucked_lines(self) -> List<Line> {
  claim every line: Line { result.has(line) == @is_tucked(line) }

  var lines = List<Line>()
  for line in 0..paces {
    if @is_tucked(line) { lines.push(line) }
  }

  lines
}

// It's none if the house would be too small.
pub fn Pleats.tucking(lines: [Line]) -> Pleats? {
  claim every pleats: Pleats {
    (result == pleats) == every line: Line { pleats.is_tucked(line) == lines.has(line) }
  }

  var is_open = [true; paces]
  for line in 0..paces { is_open[line] = not lines.has(line) }
  if open_before(is_open, paces) >= fewest_paces { Pleats { is_open } } else { none }
}

// How many paces the house measures from inside.
pub fn Pleats.extent(self) -> Int {
  claim fewest_paces <= result <= paces
  claim (result == paces) == every line: Line { not @is_tucked(line) }

  open_before(@is_open, paces)
}

// How far a line is from the first wall, measured inside. For a tucked line, that's its seam.
pub fn Pleats.position_of(self, line: Line) -> Int { open_before(@is_open, line) }

pub proof fn tucked_lines_take_no_room(pleats: Pleats, from: Line, to: Line) {
  require from <= to
  claim (pleats.position_of(to) - pleats.position_of(from) == to - from) == every line: Line {
    if from <= line < to { not pleats.is_tucked(line) }
  }
}

pub proof fn lines_meet_across_a_seam(pleats: Pleats, from: Line, to: Line) {
  require from < to and not pleats.is_tucked(from)
  claim (pleats.position_of(to) == pleats.position_of(from) + 1) == every line: Line {
    if from < line < to { pleats.is_tucked(line) }
  }
}

// The line that's found at this position inside.
pub fn Pleats.line_at(self, position: Int) -> Line? {
  claim every line: Line {
    (result == line) == (not @is_tucked(line) and @position_of(line) == position)
  }

  claim (result is not none) == (0 <= position < @extent())

  for line in 0..paces {
    if @is_open[line] and @position_of(line) == position { return line }
  }

  none
}

// Tucks an open line, or restores a tucked one. It's none if the house would be too small.
pub fn Pleats.toggled(self, line: Line) -> Pleats? {
  claim (result is none) == (not @is_tucked(line) and @extent() == fewest_paces)
  claim if result is some(after) {
    every other: Line {
      (after.is_tucked(other) != @is_tucked(other)) == (other == line)
    }
  }

  // The lines beyond it all move by one pace, and those before it stay where they are.
  claim if result is some(after) {
    every other: Line {
      shift = if other <= line { 0 } else if @is_tucked(line) { 1 } else { -1 }
      after.position_of(other) == @position_of(other) + shift
    }
  }

  if @is_open[line] and @extent() == fewest_paces { return none }
  var is_open = @is_open
  is_open[line] = not is_open[line]
  Pleats { is_open }
}
