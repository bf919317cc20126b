// The keyboard. One list feeds both the keys and the help, so they can't disagree.
import widgets/shortcuts { Command }
import ./weight { Weight }

pub type Order =
  | throw
  | tug
  | call_neighbors
  | raise
  | lower
  | harder
  | softer
  | choose(Weight)
  | call_off
  | show_map
  | show_help

pub const commands: List<Command<Order>> = [
  Command { id: :throw, label: "Throw, or skip ahead", keys: "t" },
  Command { id: :tug, label: "Tug back", keys: "b" },
  Command { id: :call_neighbors, label: "Call the neighbors", keys: "n" },
  Command { id: :call_off, label: "Call off a drag", keys: "escape" },
  Command { id: :raise, label: "Aim higher", keys: "up" },
  Command { id: :lower, label: "Aim lower", keys: "down" },
  Command { id: :harder, label: "More power", keys: "right" },
  Command { id: :softer, label: "Less power", keys: "left" },
  Command { id: :choose(:pebble), label: "The Pebble", keys: "1" },
  Command { id: :choose(:lime), label: "The Lime", keys: "2" },
  Command { id: :choose(:mango), label: "The Mango", keys: "3" },
  Command { id: :choose(:coconut), label: "The Coconut", keys: "4" },
  Command { id: :show_map, label: "Crossings", keys: "c" },
  Command { id: :show_help, label: "How to play", keys: "?" },
]
