// The garden round the outside plan, and the ways in from it.
import ../floor_plan { FloorPlan, Window, windows_of }
import ../grid { paces }
import ../layout { Layout, full_width, margin, pace }
import ./placed { degrees }

const flower_colors: List<Literal> = ["#f6d6e0", "#f2bd55", "#e9798c", "#c9b8f0", "#fff6e0"]

pub view Garden() {
  <rect
    class="gravel"
    x={-pace - 3}
    y={-pace - 3}
    width={full_width + 2 * pace + 6}
    height={full_width + 2 * pace + 6}
    rx="16"
  />
  for row in -1..=paces {
    for column in -1..=paces {
      if min(column, row) == -1 or max(column, row) == paces {
        <rect
          class="paving"
          x={column * pace + 8}
          y={row * pace + 8}
          width="24"
          height="24"
          rx="7"
        />
      }
    }
  }

  // The north and east sides are left as lawn, for the rulers.
  <Border/>
  <g transform="rotate(90 {full_width / 2} {full_width / 2})"><Border/></g>
  for (x, y) in [(-1, -1), (1, -1), (-1, 1), (1, 1)] key (x, y) {
    <Tree
      x={full_width / 2 + x * (full_width / 2 + margin)}
      y={full_width / 2 + y * (full_width / 2 + margin)}
    />
  }
}

// A hedge in flower, along the south side. The remainders scatter it the same way every time.
view Border() {
  for i in 0..25 {
    <circle class="bush" cx={i * 20} cy={full_width + margin - 6 - i * 7 % 5} r={16 + i * 5 % 4}/>
  }
  for i in 0..44 {
    <circle
      cx={i * 11 + i * i % 7}
      cy={full_width + margin - 4 - i * i * 5 % 19}
      r="2.6"
      fill={flower_colors[i * 3 % flower_colors.size]}
    />
  }
}

view Tree(x: Int, y: Int) {
  <g transform="translate({x} {y})">
    for i in 0..9 {
      <circle class="bush" cx="28" r="17" transform="rotate({i * 40})"/>
    }
    <circle class="crown" r="31"/>
    for i in 0..14 {
      <circle cx={17 + i * 7 % 20} r="3" fill="#e8604c" transform="rotate({i * 77})"/>
    }
  </g>
}

// A strip has a window at each end that isn't a wall.
pub view Windows(plan: FloorPlan, layout: Layout) {
  for strip in plan.cords key strip.label() {
    for window in windows_of(strip) key window.inward {
      if plan.is_floor(window.sill) {
        <Casement window={window} layout={layout} is_open={layout.folds.is_tucked(strip)}/>
      }
    }
  }
}

// It's drawn as a window in the north wall, about the middle of the square inside it.
view Casement(window: Window, layout: Layout, is_open: Bool) {
  live sill = layout.cell_frame(window.sill)

  <g
    class="window"
    class.open={is_open}
    data-sill={window.sill.name()}
    transform="translate({@sill.x + pace / 2} {@sill.y + pace / 2}) rotate({degrees(window.inward)})"
  >
    <path class="lamplight" d="M-16-20h32v-9l10 -32h-52l10 32Z"/>
    <rect class="pane west" x="-16" y="-28" width="16" height="7"/>
    <rect class="pane east" x="0" y="-28" width="16" height="7"/>
  </g>
}

pub view FrontDoor(plan: FloorPlan, layout: Layout) {
  live column = layout.span_of(:column, plan.door)
  live wall = layout.span_of(:row, paces).start

  <g
    class="placed front-door"
    class.gone={layout.folds.columns.is_tucked(plan.door)}
    style.transform="translate({@column.start}px, {@wall}px)"
  >
    <rect x="3" width="34" height="10" fill="#efe5cf"/>
    <rect x="5" y="11" width="30" height="13" rx="2" fill="#b67a3e" stroke="#6f4520"/>
    <path d="M3 8v-8M37 8v-8" stroke="#2f7f63" stroke-width="5" stroke-linecap="round"/>
    <path d="m15 15 5 5 5-5" fill="none" stroke="#fff6e0" stroke-width="2"/>
  </g>
}

// What the inside plan shows of the house's true size, as it shrinks away from it.
pub view Footprint() {
  <rect class="footprint" x="-8" y="-8" width={full_width + 16} height={full_width + 16}/>
}
