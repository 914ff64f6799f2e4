// What the keyboard does.
import widgets/shortcuts { Command }
import ./building
import ./grid { Direction, Strip, paces }
import ./play

type Order = step(Direction) | pull(Strip) | undo | redo | start_over

pub const commands: List<Command<Order>> = [
  Command { id: :step(:north), label: "Step north", keys: "up" },
  Command { id: :step(:south), label: "Step south", keys: "down" },
  Command { id: :step(:west), label: "Step west", keys: "left" },
  Command { id: :step(:east), label: "Step east", keys: "right" },
  Command { id: :undo, label: "Undo", keys: "z" },
  Command { id: :redo, label: "Redo", keys: "y" },
  Command { id: :start_over, label: "Start over", keys: "r" },
]

// These work for those who expect them, and aren't listed.
const other_commands: List<Command<Order>> = [
  Command { id: :undo, label: "Undo", keys: "mod+z" },
  Command { id: :redo, label: "Redo", keys: "mod+shift+z" },
]

// The twelve keys along the top of the keyboard stand for the twelve rows.
const row_keys = "1234567890-="

const cord_commands: List<Command<Order>> = List.filled_by(2 * paces, i => {
  strip = Strip.numbered(i)
  keys = match strip.axis {
    :column => strip.label().lower_ascii()
    :row => row_keys[strip.line..strip.line + 1]
  }

  Command { id: Order.pull(strip), label: "Pull the cord on {strip.name()}", keys }
})

var listener = shortcuts.Listener()

type Chore = point(Direction) | drag(Direction) | cord(Strip) | undo | redo

fn chores_for(command: Command<Order>) -> List<Command<Chore>> {
  Command { label, keys, .. } = command
  match command.id {
    :step(direction) => [
      Command { id: Chore.point(direction), label, keys },
      Command { id: Chore.drag(direction), label, keys: "shift+{keys}" },
    ]
    :pull(strip) => [Command { id: Chore.cord(strip), label, keys }]
    :undo => [Command { id: Chore.undo, label, keys }]
    :redo => [Command { id: Chore.redo, label, keys }]
    :start_over => []
  }
}

// Building has the same keys as playing.
const chores = (commands + other_commands + cord_commands).flat_map(command => chores_for(command))

pub fn press(event: KeyEvent) {
  if building.id is none { press_to_play(event) } else { press_to_build(event) }
}

fn press_to_build(event: KeyEvent) {
  chore = @listener.press(event, chores) else return
  match chore {
    :point(direction) | :drag(direction) => {
      Window.focus("board")
      building.step_cursor(direction, chore is :drag(_))
    }
    :cord(strip) => if not event.repeat { building.toggle_cord(strip) }
    :undo => building.undo()
    :redo => building.redo()
  }
}

fn press_to_play(event: KeyEvent) {
  order = @listener.press(event, commands + other_commands + cord_commands) else return
  match order {
    :step(direction) => play.make(:step(direction))
    :pull(strip) => if not event.repeat { play.make(:pull(strip)) }
    :undo => play.undo()
    :redo => play.redo()
    :start_over => play.start_over()
  }
}
