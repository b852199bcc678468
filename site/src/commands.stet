// The keys that work anywhere on the page. The plain's own keys are in board.stet.
import widgets/shortcuts { Command }
import ./game
import ./names
import ./plain { SeekerIndex }

pub type Order = hint | suppose | undo | redo | help | watch(SeekerIndex)

pub live all: List<Command<Order>> = [
  Command { id: Order.hint, label: "Get a hint, and then follow it", keys: "h" },
  Command { id: Order.suppose, label: "Suppose, to begin a trial", keys: "s" },
  Command { id: Order.undo, label: "Undo", keys: "mod+z" },
  Command { id: Order.redo, label: "Redo", keys: "mod+shift+z" },
  Command { id: Order.help, label: "How to play", keys: "?" },
] + List.filled_by(game.puzzle.sightings.size, watch_command)

fn watch_command(index: Int) -> Command<Order> {
  Command {
    id: :watch(index),
    label: "Look from {names.seeker(index).title}’s spot",
    keys: "{index + 1}",
  }
}
