// What the keyboard does.
import widgets/shortcuts { Command }
import ./grid { Direction }
import ./play

type Order = step(Direction)

const commands: List<Command<Order>> = [
  Command { id: :step(:north), label: "Step north", keys: "up" },
  Command { id: :step(:south), label: "Step south", keys: "down" },
  Command { id: :step(:west), label: "Step west", keys: "left" },
  Command { id: :step(:east), label: "Step east", keys: "right" },
]

var listener = shortcuts.Listener()

pub fn press(event: KeyEvent) {
  order = @listener.press(event, commands) else return
  match order {
    :step(direction) => play.step(direction)
  }
}
