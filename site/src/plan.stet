// One of the two plans. Both are this view of the same House, with a different Layout.
import ./cords { Strings, Tassels }
import ./draw/garden { Footprint, FrontDoor, Garden, Windows }
import ./draw/marks { Culprit, Goal, Seams, StripMark }
import ./draw/contents { Furniture, Mover }
import ./draw/floors { Floors, Roof, RoomNames, Rulers }
import ./folds { Side }
import ./layout { Layout, margin, view_width }
import ./play
import ./pointer

pub view Plan(side: Side) {
  live layout = Layout { folds: play.house.folds, side }

  <figure class="plan plan-{side.name}" class.folding={play.is_folding}>
    <figcaption>
      <h3>
        if side == :inside { "Inside" } else { "From the garden" }
      </h3>
      <p>"{@layout.paces_along(:column)} × {@layout.paces_along(:row)} paces"</p>
    </figcaption>
    <div class="sheet">
      <svg
        viewBox="-{margin} -{margin} {view_width} {view_width}"
        role="img"
        aria-label="The {side.name} plan"
        on.pointerdown={pointer.go_down(event, @layout)}
        on.pointermove={pointer.move(event, @layout)}
        on.pointerup={pointer.let_go(event)}
        on.pointercancel={pointer.cancel(event)}
      >
        if side == :inside {
          <Footprint/>
          <Strings layout={@layout}/>
        } else {
          <Garden/>
        }
        <Floors plan={play.house.plan} layout={@layout}/>
        <FrontDoor plan={play.house.plan} layout={@layout}/>
        if side == :outside {
          <Roof plan={play.house.plan} layout={@layout}/>
          <Windows plan={play.house.plan} layout={@layout}/>
        }
        <Seams cords={play.house.plan.cords} layout={@layout}/>
        if play.marked_strip is some(strip) {
          <StripMark
            key={strip.label()}
            strip={strip}
            layout={@layout}
            is_refused={play.house.snag(strip) is not none}
          />
        }
        <RoomNames plan={play.house.plan} layout={@layout} avoided={play.start.pieces}/>
        <Rulers layout={@layout}/>
        for i, piece in play.house.pieces key i { <Furniture piece={piece} layout={@layout}/> }
        if play.errand is some(:walk(goal) | :drag(_, goal)) {
          <Goal cell={goal} layout={@layout}/>
        }
        <Mover cell={play.house.mover} facing={play.facing} layout={@layout}/>
        for index in play.culprits {
          <Culprit piece={play.house.pieces[index]} layout={@layout}/>
        }
      </svg>
      if side == :inside { <Tassels/> }
    </div>
  </figure>
}
