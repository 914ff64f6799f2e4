// A small picture of a design, by which to tell it from others of the same name.
import ../design { Design }
import ../floor_plan { FloorPlan, Tile, all_tiles }
import ../grid { paces }
import ../layout { full_width, pace }
import ./artwork { Artwork }
import ./floors { texture }

pub view Thumbnail(design: Design) {
  <svg class="thumbnail" viewBox="0 0 {full_width} {full_width}" aria-hidden="true">
    for tile in all_tiles key tile.letter() {
      <path d={squares_of(tile, design.plan)} fill="url(#texture-{texture(tile)})"/>
    }
    for i, piece in design.pieces key i {
      if piece.kind == :piano {
        <g transform="translate({piece.column * pace} {piece.row * pace})">
          <Artwork kind={:piano}/>
        </g>
      }
    }
  </svg>
}

fn squares_of(tile: Tile, plan: FloorPlan) -> Text {
  var path = ""
  for i, other in plan.tiles {
    if other == tile {
      path.add("M{i % paces * pace} {i / paces * pace}h{pace}v{pace}h-{pace}Z")
    }
  }

  path
}
