// The plan that a house is built on, and what a pointer or a key does on it.
import browser
import ./building
import ./cords { Strings, TasselArtwork, tassel_point }
import ./draw/contents { Furniture, Mover }
import ./draw/floors { Floors, RoomNames, Rulers }
import ./draw/garden { FrontDoor, Windows }
import ./draw/marks { Culprit }
import ./flaws { sketch_of }
import ./folds { Folds }
import ./grid { Cell, Coordinate, Strip, paces }
import ./layout { Layout, margin, pace, percent, view_width }
import ./plan { view_box }

const flat = Layout { folds: Folds {}, side: :inside }

// A pointer that's beyond the house is on the garden path, where nothing may be put.
fn line_under(position: F64, width: F64) -> Coordinate {
  ((position * F64(view_width) / width - F64(margin)) / F64(pace)).floor().to_int_clamped(-1, paces)
}

fn cell_under(event: PointerEvent) -> Cell {
  Cell { column: line_under(event.x, event.width), row: line_under(event.y, event.width) }
}

fn use_at_cursor(event: KeyEvent) {
  if event.repeat { return }
  building.press()
  building.release()
}

pub view Board() {
  live plan = building.draft.design.plan
  live house = sketch_of(building.draft.design)

  // The pointer that's using the tool.
  var held: Int? = none
  var is_second_finger = false

  // A second finger, wherever it lands, shows that the first wasn't meant for the tool.
  fn hear_press(event: browser.PointerEvent) {
    @is_second_finger = event.pointer_type == "touch" and not event.is_primary
    if @is_second_finger and @held.take() is not none { building.take_back_press() }
  }

  // The page stays still only while the tool is held. With `touch-action: pinch-zoom`, two fingers
  // could neither zoom nor scroll once the first had slid.
  fn listen(sheet: Element) {
    window.on_pointerdown(event => hear_press(event), capture: true)
    sheet.on_touchmove(event => if @held is not none { event.prevent_default() }, passive: false)
  }

  <div class="plan plan-inside board">
    <div class="sheet">
      <svg class="ground" viewBox={view_box} aria-hidden="true">
        <Strings cords={@plan.cords} layout={flat}/>
        <Floors plan={@plan} layout={flat}/>
        <path class="gridlines" d={gridlines}/>
        <Windows plan={@plan} layout={flat}/>
        <FrontDoor plan={@plan} layout={flat}/>
        <RoomNames start={@house} layout={flat}/>
        <Rulers layout={flat}/>
      </svg>
      <svg
        id="board"
        class="contents"
        viewBox={view_box}
        tabindex="0"
        role="application"
        aria-label="The plan"
        on.mount={listen(element)}
        on.keydown.enter.prevent={use_at_cursor(event)}
        on.keydown.space.prevent={use_at_cursor(event)}
        on.keydown.escape={building.cancel()}
        on.keyup={if event.key == "Shift" and @held is none { building.finish_drag() }}
        on.blur={if @held is none { building.finish_drag() }}
        on.pointerdown={
          if event.button != 0 or @is_second_finger or (@held is some(id) and id != event.id) {
            return
          }
          @held = event.id
          building.move_cursor(cell_under(event))
          building.press()
        }
        on.pointermove={
          if @held is none { building.hover(cell_under(event)) }
          if @held == event.id { building.move_cursor(cell_under(event)) }
        }
        on.pointerup={
          if @held != event.id { return }
          @held = none
          building.release()
        }
        on.pointercancel={
          if @held != event.id { return }
          @held = none
          building.cancel()
        }
      >
        for piece in @house.pieces key piece.placing() { <Furniture piece={piece} layout={flat}/> }
        <Mover cell={@house.mover} facing={:south} layout={flat}/>
        <Cursor/>
        for placing in building.remark.culprits() key placing {
          if placing.piece() is some(piece) { <Culprit piece={piece} layout={flat}/> }
        }
      </svg>
      for number in 0..2 * paces { <CordSwitch strip={Strip.numbered(number)}/> }
    </div>
  </div>
}

const gridlines = List
  .filled_by(paces - 1, i => "M{(i + 1) * pace} 0v{paces * pace}M0 {(i + 1) * pace}h{paces * pace}")
  .join("")

view Cursor() {
  <g class="cursor" class.carrying={building.is_carrying}>
    if building.target is some(piece) {
      <rect
        class="target"
        x={piece.column * pace}
        y={piece.row * pace}
        width={piece.width() * pace}
        height={piece.height() * pace}
        rx="6"
      />
    }
    <rect
      x={building.cursor.column * pace}
      y={building.cursor.row * pace}
      width={pace}
      height={pace}
      rx="4"
    />
  </g>
}

view CordSwitch(strip: Strip) {
  live point = tassel_point(strip)

  <button
    class="cord plain on-{strip.axis.name}"
    style.left="{percent(@point.0)}%"
    style.top="{percent(@point.1)}%"
    aria-label="Cord on {strip.name()}"
    aria-pressed={building.draft.design.plan.cords.has(strip)}
    on.click={building.toggle_cord(strip)}
  >
    <TasselArtwork strip={strip}/>
  </button>
}
