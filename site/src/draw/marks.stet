// What's drawn over a plan to explain it: seams, the strip in question, and pieces in the way.
import ../furniture { Piece }
import ../grid { Cell, Strip }
import ../layout { Frame, Layout, pace }
import ./placed { Placed }

// From inside, a tucked strip is a line of stitches. From the garden, it has them along both edges.
pub view Seams(cords: [Strip], layout: Layout) {
  for strip in cords key strip.label() {
    <path
      class="seam"
      class.gone={not layout.folds.is_tucked(strip)}
      d={edges(strip, layout.strip_frame(strip))}
    />
  }
}

fn edges(strip: Strip, frame: Frame) -> Text {
  match strip.axis {
    :column =>
      "M{frame.x} {frame.y}v{frame.height}M{frame.x + frame.width} {frame.y}v{frame.height}"
    :row => "M{frame.x} {frame.y}h{frame.width}M{frame.x} {frame.y + frame.height}h{frame.width}"
  }
}

pub view StripMark(strip: Strip, layout: Layout, is_refused: Bool) {
  <Placed frame={layout.strip_frame(strip).grown(3)} class="strip-mark" class.refused={is_refused}>
    <rect width={pace} height={pace}/>
  </Placed>
}

pub view Goal(cell: Cell, layout: Layout) {
  <Placed frame={layout.cell_frame(cell)} class="goal"><circle cx="20" cy="20" r="9"/></Placed>
}

// A piece that this plan doesn't show isn't marked on it.
pub view Culprit(piece: Piece, layout: Layout) {
  frame = layout.ring_round(piece) else return
  noun = piece.kind.noun()
  tag_width = 18 + 8 * noun.size

  <g class="culprit">
    <rect class="ring" x={frame.x} y={frame.y} width={frame.width} height={frame.height} rx="7"/>
    <g transform="translate({frame.x + frame.width / 2} {frame.y - 12})">
      <rect class="tag" x={-tag_width / 2} y="-11" width={tag_width} height="22" rx="11"/>
      <text>{noun}</text>
    </g>
  </g>
}

// Notes that drift up from the piano once it's home.
pub view Music(piano: Piece, layout: Layout) {
  frame = layout.piece_frame(piano)

  <g class="music" transform="translate({frame.x} {frame.y + pace})">
    for i in 0..5 {
      <g transform="translate({8 + i * 29 % 64} {-i * 17 % 40})">
        <path
          class="note"
          style.animation-delay="{-i * 520}ms"
          d="M0 0V-19l13-3V-3a5 4 -20 1 1-2.5-3.5V-16.5l-8 2V0A5 4 -20 1 1 0-3.5Z"
        />
      </g>
    }
  </g>
}
