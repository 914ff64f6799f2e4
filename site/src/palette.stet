// The tools for building. They're one group of radio buttons, so Tab passes them in one stop.
import icons { Icon }
import ./building
import ./draw/artwork { Artwork, MoverArtwork }
import ./draw/floors { texture }
import ./floor_plan { all_tiles }
import ./furniture { Kind }
import ./layout { pace }
import ./remark { tile_name }
import ./workbench { Tool }

pub view Palette() {
  // Here the arrow keys choose a tool, and Enter goes on to the plan.
  <div
    class="toolbox"
    on.keydown={if event.key.starts_with("Arrow") { event.stop_propagation() }}
    on.keydown.enter={Window.focus("board")}
  >
    <fieldset class="paints">
      <legend>"Rooms and walls"</legend>
      for tile in all_tiles key tile.letter() {
        <Choice tool={:paint(tile)} label={tile_name(tile)}>
          <svg class="swatch" viewBox="0 0 {2 * pace} {pace}" aria-hidden="true">
            <rect width={2 * pace} height={pace} fill="url(#texture-{texture(tile)})"/>
          </svg>
        </Choice>
      }
    </fieldset>
    <fieldset class="kinds">
      <legend>"Furniture"</legend>
      for kind in Kind.all {
        <Choice tool={:place(kind, building.places_turned)} label={capitalized(kind.noun())}>
          <svg
            class="artwork"
            class.turned={building.places_turned}
            viewBox="0 0 {kind.length * pace} {kind.depth * pace}"
            aria-hidden="true"
          >
            <Artwork kind={kind}/>
          </svg>
        </Choice>
      }
    </fieldset>
    <fieldset class="changes">
      <legend>"Arranging"</legend>
      <Choice tool={:move} label="Move"><Icon name={icons.move}/></Choice>
      <Choice tool={:turn} label="Turn"><Icon name={icons.rotate_cw}/></Choice>
      <Choice tool={:remove} label="Take away"><Icon name={icons.eraser}/></Choice>
      <Choice tool={:mover} label="Mover">
        <svg class="artwork" viewBox="0 0 {pace} {pace}" aria-hidden="true"><MoverArtwork/></svg>
      </Choice>
      <Choice tool={:door} label="Front door"><Icon name={icons.door_open}/></Choice>
      <label class="turning">
        <input
          type="checkbox"
          checked={building.places_turned}
          disabled={building.tool is not :place(_, _)}
          on.change={building.place_turned(checked)}
        />
        "Place it turned"
      </label>
    </fieldset>
  </div>
}

fn capitalized(noun: Str) -> Text { noun[..1].upper_ascii() + noun[1..] }

view Choice(tool: Tool, label: Str, children: view()) {
  <label class="choice">
    <input
      type="radio"
      name="tool"
      checked={building.tool == tool}
      on.change={building.choose(tool)}
    />
    children()
    <span>{label}</span>
  </label>
}
