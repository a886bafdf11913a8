// What each key does.
import widgets/shortcuts { Command, Listener }

pub type Action = left | right | up | down | let_go | frost | pause | same_ice | new_ice | help

pub const commands: List<Command<Action>> = [
  Command { id: :left, label: "Move the wind left", keys: "left" },
  Command { id: :right, label: "Move the wind right", keys: "right" },
  Command { id: :up, label: "Move the wind up", keys: "up" },
  Command { id: :down, label: "Move the wind down", keys: "down" },
  Command { id: :let_go, label: "Let the wind go", keys: "escape" },
  Command { id: :frost, label: "Call a hard frost", keys: "f" },
  Command { id: :pause, label: "Pause or play", keys: "p" },
  Command { id: :same_ice, label: "Start again with the same ice", keys: "r" },
  Command { id: :new_ice, label: "Start again with new ice", keys: "n" },
  Command { id: :help, label: "Show this help", keys: "?" },
]

// A key that's held down only goes on working if it moves the wind.
pub fn action_for(event: KeyEvent, offered: [Command<Action>], edit listener: Listener) -> Action? {
  chosen = try listener.press(event, offered)
  if not event.repeat or chosen is :left | :right | :up | :down { chosen } else { none }
}
