// The furniture and the mover, in their places on a plan.
import ../furniture { Part, Piece }
import ../grid { Cell, Direction }
import ../layout { Layout, pace }
import ./artwork { Artwork, MoverArtwork }
import ./placed { Placed, degrees }

// A piece is drawn in squares, each in its own cell. So one that stands across a seam is whole on
// the inside plan, and is spread apart on the outside one.
pub view Furniture(piece: Piece, layout: Layout) {
  <g class="piece" data-kind={piece.kind.name}>
    if layout.gap_in(piece) is some(span) {
      <rect
        class="stretch"
        x={span.x + 2}
        y={span.y + 2}
        width={span.width - 4}
        height={span.height - 4}
        rx="6"
      />
    }
    for i, part in piece.parts key i {
      <Placed frame={layout.cell_frame(part.cell)} class="part">
        <Slice piece={piece} part={part}/>
      </Placed>
    }
  </g>
}

view Slice(piece: Piece, part: Part) {
  <svg
    class="artwork"
    width="40.5"
    height="40.5"
    viewBox="{part.across * pace} {part.down * pace} 40.5 40.5"
  >
    <g
      transform={
        if piece.is_turned { "translate({piece.kind.depth * pace}) rotate(90)" } else { "" }
      }
    >
      <Artwork kind={piece.kind}/>
    </g>
  </svg>
}

pub view Mover(cell: Cell, facing: Direction, layout: Layout) {
  <Placed frame={layout.cell_frame(cell)} class="mover artwork">
    <g transform="rotate({degrees(facing)} 20 20)"><MoverArtwork/></g>
  </Placed>
}
