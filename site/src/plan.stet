// One of the two plans. Both are this view of the same House, with a different Layout.
import ./cords { Strings, Tassels }
import ./draw/contents { Furniture, Mover }
import ./draw/floors { Floors, Roof, RoomNames, Rulers }
import ./draw/garden { Footprint, FrontDoor, Garden, Windows }
import ./draw/marks { Culprit, Goal, Music, Seams, StripMark }
import ./floor_plan { FloorPlan }
import ./folds { Side }
import ./layout { Layout, margin, view_width }
import ./play
import ./pointer

pub const view_box = "-{margin} -{margin} {view_width} {view_width}"

// A plan has two layers, so that a step doesn't make the browser paint all the floors again.
pub view Plan(side: Side) {
  live layout = Layout { folds: play.house.folds, side }

  <figure class="plan plan-{side.name}" class.folding={play.is_folding}>
    <figcaption>
      <h3>
        if side == :inside { "Inside" } else { "From the garden" }
      </h3>
      <p>"{@layout.paces_along(:column)} × {@layout.paces_along(:row)} paces"</p>
    </figcaption>
    <div class="sheet">
      <Ground plan={play.start.plan} layout={@layout}/>
      <Contents layout={@layout}/>
      if side == :inside { <Tassels/> }
    </div>
  </figure>
}

view Ground(plan: FloorPlan, layout: Layout) {
  <svg class="ground" viewBox={view_box} aria-hidden="true">
    if layout.side == :inside {
      <Footprint/>
      <Strings cords={plan.cords} layout={layout}/>
    } else {
      <Garden/>
    }
    <Floors plan={plan} layout={layout}/>
    <FrontDoor plan={plan} layout={layout}/>
    if layout.side == :outside {
      <Roof plan={plan} layout={layout}/>
      <Windows plan={plan} layout={layout}/>
    }
    <Seams cords={plan.cords} layout={layout}/>
    <RoomNames start={play.start} layout={layout}/>
    <Rulers layout={layout}/>
  </svg>
}

view Contents(layout: Layout) {
  <svg
    class="contents"
    viewBox={view_box}
    role="img"
    aria-label="The {layout.side.name} plan"
    on.pointerdown={pointer.go_down(event, layout)}
    on.pointermove={pointer.move(event, layout)}
    on.pointerup={pointer.let_go(event)}
    on.pointercancel={pointer.cancel(event)}
  >
    if play.marked_strip is some(strip) {
      <StripMark
        key={strip.label()}
        strip={strip}
        layout={layout}
        is_refused={play.house.snag(strip) is not none}
      />
    }
    for i, piece in play.house.pieces key i { <Furniture piece={piece} layout={layout}/> }
    if play.errand is some(:walk(goal) | :drag(_, goal)) { <Goal cell={goal} layout={layout}/> }
    <Mover cell={play.house.mover} facing={play.facing} layout={layout}/>
    if play.house.is_finished()
        and play.house.pieces.first_where(it => it.kind == :piano) is some(piano) {
      <Music piano={piano} layout={layout}/>
    }
    for index in play.culprits {
      <Culprit piece={play.house.pieces[index]} layout={layout}/>
    }
  </svg>
}
