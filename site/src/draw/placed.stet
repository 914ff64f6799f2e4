import ../grid { Direction }
import ../layout { Frame, pace }

// Fits a drawing that's one pace square into a frame. Everything that moves is placed by this, so
// one CSS transition keeps it all in step while a strip folds.
pub view Placed(frame: Frame, children: view(), ...g) {
  live (across, down) = (F64(frame.width) / F64(pace), F64(frame.height) / F64(pace))

  <g
    class="placed"
    style.transform="translate({frame.x}px, {frame.y}px) scale({@across}, {@down})"
    ...
  >
    children()
  </g>
}

// How far to turn something that's drawn facing south.
pub table degrees(facing: Direction) -> Int {
  :south => 0
  :west  => 90
  :north => 180
  :east  => 270
}
