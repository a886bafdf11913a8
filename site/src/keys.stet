// What each key does.
import unicode
import widgets/shortcuts { Command, Listener }

pub type Action = left | right | up | down | let_go | frost | pause | same_ice | new_ice | help

pub const commands: List<Command<Action>> = [
  Command { id: :left, label: "Move the wind left", keys: "left" },
  Command { id: :right, label: "Move the wind right", keys: "right" },
  Command { id: :up, label: "Move the wind up", keys: "up" },
  Command { id: :down, label: "Move the wind down", keys: "down" },
  Command { id: :let_go, label: "Let the wind go", keys: "escape" },
  Command { id: :frost, label: "Call a hard frost", keys: "f" },
  Command { id: :pause, label: "Pause or play", keys: "p" },
  Command { id: :same_ice, label: "Start again with the same ice", keys: "r" },
  Command { id: :new_ice, label: "Start again with new ice", keys: "n" },
  Command { id: :help, label: "Show this help", keys: "?" },
]

// A key that's held down only goes on working if it moves the wind.
pub fn action_for(event: KeyEvent, offered: [Command<Action>], edit listener: Listener) -> Action? {
  chosen = try listener.press(KeyEvent { ..event, key: latin_key(event) }, offered)
  if not event.repeat or chosen is :left | :right | :up | :down { chosen } else { none }
}

// A letter of another alphabet counts as the one that a US keyboard has in its place.
fn latin_key(event: KeyEvent) -> Text {
  is_non_latin = event.key != "" and event.key.chars.all(is_non_latin_letter)
  if is_non_latin and event.code.strip_prefix("Key") is some(letter) {
    letter.lower_ascii()
  } else {
    event.key
  }
}

// Some alphabets, such as Hindi's and Thai's, write their vowels as marks.
fn is_non_latin_letter(typed: Char) -> Bool {
  (unicode.is_letter(typed) or unicode.mark_category(typed) is not none)
    and unicode.script(typed) != :latin
}
