import ./flaws { sketch_of }
import ./testing/samples { at, cell, mine, wide_open }

fn drag(edit bench: Workbench, tool: Tool, squares: Str) {
  cells = squares.words().list().map(name => cell(name))
  for to in cells {
    bench.use_tool(tool, cells[0], to) catch _ {}
  }

  bench.settle()
}

test "a drag is one step, which clears the par until it's undone" {
  var bench = Workbench(mine("ee G ee G"))
  drag(edit bench, :paint(:floor(:hall)), "G3 G4")
  painted = copy bench.draft
  expect painted.par() is none and painted.design == wide_open().design
  bench.undo()
  expect bench.draft == mine("ee G ee G") and not bench.can_undo()
  bench.redo()
  expect bench.draft == painted and not bench.can_redo()
}

test "a drag that changes nothing, or ends refused, is no step and keeps the par" {
  var bench = Workbench(mine("ee G ee G"))
  drag(edit bench, :move, "E4 E5 E4")
  drag(edit bench, :move, "E4 F4 G4")
  drag(edit bench, :paint(:wall), "G3 G4")
  drag(edit bench, :place(:fern, false), "C3 D3")
  drag(edit bench, :door, "A1 F1")
  expect bench.draft == mine("ee G ee G") and not bench.can_undo()
}

test "each tool does its job" {
  var bench = Workbench(mine(""))
  drag(edit bench, :move, "E4 C6")
  drag(edit bench, :move, "B3 C2")
  drag(edit bench, :turn, "L4")
  drag(edit bench, :turn, "A7")
  drag(edit bench, :move, "L4 I4")
  drag(edit bench, :turn, "I5")
  drag(edit bench, :remove, "K2")
  drag(edit bench, :place(:bed, true), "E2")
  drag(edit bench, :door, "H7")
  design = bench.draft.design
  expect design.pieces.filter(piece => piece.kind is :piano | :sofa | :bench | :cat | :bed)
    == [at(:bed, "E2", is_turned: true), at(:sofa, "I3"), at(:piano, "B5"), at(:bench, "A7")]
  expect design.mover == cell("C2") and design.plan.door == 7
}

test "undoing a change of title keeps a par that was set since" {
  var bench = Workbench(mine("")), tried = mine("ee G ee G")
  tried.title = "Yours"
  bench.set_title("Yours")
  bench.settle()
  bench.resume(tried)
  bench.undo()
  expect bench.draft == mine("ee G ee G")

  bench.resume(wide_open())
  expect not bench.can_undo() and not bench.can_redo()
}

test "whatever is done, it can be drawn, and Undo leads back through each step to the first" (
  drags: List<(Tool, Cell, List<Cell>)>,
) {
  var bench = Workbench(mine("ee G ee G")), steps: List<Blueprint> = [bench.draft]
  for (tool, from, cells) in drags {
    for to in [from] + cells {
      bench.use_tool(tool, from, to) catch _ {}
    }

    bench.settle()
    if steps.last() != bench.draft { steps.push(bench.draft) }
    expect sketch_of(bench.draft.design).pieces.size == bench.draft.design.pieces.size
  }

  for step in reverse steps {
    expect bench.draft == step
    bench.undo()
  }
}

test "a line has no gaps, and ends on its last cell" (first: Cell, last: Cell) {
  cells = [first] + cells_between(first, last)
  expect cells.last() == last
  for i in 1..cells.size {
    (a, b) = (cells[i - 1], cells[i])
    expect max((a.column - b.column).abs(), (a.row - b.row).abs()) == 1
  }
}
