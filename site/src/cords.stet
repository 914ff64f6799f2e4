// The cords beside the inside plan. Their tassels stay where they are while the house shrinks, so
// that one never slides out from under the pointer.
import ./draw/floors { outer_wall }
import ./grid { Strip }
import ./layout { Layout, full_width, margin, pace, percent }
import ./play

// A column's tassel hangs below the house, and a row's to its west.
pub fn tassel_point(strip: Strip) -> (Int, Int) {
  middle = strip.line * pace + pace / 2
  match strip.axis {
    :column => (middle, full_width + margin / 2)
    :row => (-margin / 2, middle)
  }
}

fn string_path(strip: Strip, layout: Layout) -> Text {
  frame = layout.strip_frame(strip)
  (x, y) = tassel_point(strip)
  (wall_x, wall_y) = match strip.axis {
    :column => (frame.x + frame.width / 2, frame.y + frame.height + outer_wall)
    :row => (frame.x - outer_wall, frame.y + frame.height / 2)
  }

  "M{wall_x} {wall_y}L{x} {y}"
}

pub view Strings(cords: [Strip], layout: Layout) {
  for strip in cords key strip.label() {
    <path class="string" class.taut={layout.folds.is_tucked(strip)} d={string_path(strip, layout)}/>
  }
}

pub view Tassels() {
  for strip in play.house.plan.cords key strip.label() { <Tassel strip={strip}/> }
}

view Tassel(strip: Strip) {
  live is_tucked = play.house.folds.is_tucked(strip)
  live point = tassel_point(strip)

  <button
    class="cord plain on-{strip.axis.name}"
    class.beckoning={play.notice == :welcome and play.job.origin == :street(0)}
    class.tucked={@is_tucked}
    class.snagged={play.house.snag(strip) is not none}
    style.left="{percent(@point.0)}%"
    style.top="{percent(@point.1)}%"
    aria-label={if @is_tucked { "Restore {strip.name()}" } else { "Tuck {strip.name()}" }}
    on.click={play.make(:pull(strip))}
    on.pointerenter={play.consider(strip)}
    on.pointerleave={play.consider(none)}
    on.focus={play.consider(strip)}
    on.blur={play.consider(none)}
  >
    <TasselArtwork strip={strip}/>
  </button>
}

pub view TasselArtwork(strip: Strip) {
  <svg viewBox="-20 -20 40 40" aria-hidden="true">
    <g class="fringe">
      <path d="M-5 12h10l5 19q-10 4-20 0Z"/>
      <path d="M-3 18l-2 13M0 18v14M3 18l2 13M-6 17H6"/>
    </g>
    <circle r="14"/>
    <text>{strip.label()}</text>
  </svg>
}
