// What the keyboard can do, wherever the focus is.
import widgets/shortcuts { Command }

pub type Deed = undo | restart | hint | next | towns | sound | help

pub const all: List<Command<Deed>> = [
  Command { id: :undo, label: "Undo", keys: "u" },
  Command { id: :restart, label: "Restart", keys: "r" },
  Command { id: :hint, label: "Hint", keys: "h" },
  Command { id: :next, label: "Next town, once this one is sealed", keys: "n" },
  Command { id: :towns, label: "Towns", keys: "t" },
  Command { id: :sound, label: "Sound on or off", keys: "m" },
  Command { id: :help, label: "How to play", keys: "?" },
]
