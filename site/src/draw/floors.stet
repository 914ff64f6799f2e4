// The rooms and walls of a plan.
import ../floor_plan { FloorPlan, Tile }
import ../grid { Axis, Cell, Strip, paces }
import ../house { House }
import ../layout { Layout, full_width, pace }
import ../room_labels
import ./placed { Placed }

pub const outer_wall = 9

pub view Floors(plan: FloorPlan, layout: Layout) {
  <Placed frame={layout.house_frame().grown(outer_wall)} class="outer-wall">
    <rect width={pace} height={pace}/>
  </Placed>
  for row in 0..paces {
    for column in 0..paces {
      <Square tile={plan.tile_at(column, row)} cell={Cell { column, row }} layout={layout}/>
    }
  }
}

view Square(tile: Tile, cell: Cell, layout: Layout) {
  <Placed frame={layout.cell_frame(cell)} class="square" data-cell={cell.name()}>
    // The squares overlap a little, so that no hairline shows between them.
    <rect width="40.6" height="40.6" fill="url(#texture-{texture(tile)})"/>
  </Placed>
}

pub fn texture(tile: Tile) -> Literal {
  match tile {
    :floor(room) => room.name
    :wall => "wall"
    :shelves => "shelves"
    :hearth => "hearth"
  }
}

// From the garden, the roof hides the rooms a little, and is lifted from each tucked strip.
pub view Roof(plan: FloorPlan, layout: Layout) {
  <mask id="roof-mask">
    <rect width={full_width} height={full_width} fill="white"/>
    for cord in plan.cords key cord.label() {
      frame = layout.strip_frame(cord)
      <rect
        class="fading"
        class.gone={not layout.folds.is_tucked(cord)}
        x={frame.x}
        y={frame.y}
        width={frame.width}
        height={frame.height}
      />
    }
  </mask>
  <rect class="roof" width={full_width} height={full_width} mask="url(#roof-mask)"/>
}

pub view RoomNames(start: House, layout: Layout) {
  for label in room_labels.labels(start, layout) {
    <text
      class="room-name in-{label.room.name}"
      style.transform="translate({label.x}px, {label.y}px)"
    >
      {label.room.title}
    </text>
  }
}

// How far a ruler is beyond the wall at the end of this axis. With one strip tucked, the dashed
// outline is half a pace out from the wall, so the ruler keeps its place beyond that.
fn ruler_gap(layout: Layout, axis: Axis) -> Int {
  if layout.side == :outside { return 60 }
  if layout.paces_along(axis) == paces - 1 { 24 + pace / 2 } else { 24 }
}

// The letters along the north wall, and the numbers along the east one.
pub view Rulers(layout: Layout) {
  live walls = layout.house_frame()
  live north = @walls.y - ruler_gap(layout, :row)
  live east = @walls.x + @walls.width + ruler_gap(layout, :column)

  for line in 0..paces {
    across = layout.span_of(:column, line)
    down = layout.span_of(:row, line)
    <text
      class="ruler"
      class.gone={across.size == 0}
      style.transform="translate({across.start + across.size / 2}px, {@north}px)"
    >
      {Strip { axis: :column, line }.label()}
    </text>
    <text
      class="ruler"
      class.gone={down.size == 0}
      style.transform="translate({@east}px, {down.start + down.size / 2}px)"
    >
      {Strip { axis: :row, line }.label()}
    </text>
  }
}
