// The keyboard's shortcuts.
import widgets/shortcuts { Command }

pub type Shortcut = turn | nudge | clockwork | sound | help

pub const commands: List<Command<Shortcut>> = [
  Command { id: :turn, label: "Turn", keys: "t" },
  Command { id: :nudge, label: "Nudge", keys: "n" },
  Command { id: :clockwork, label: "Clockwork, once you own it", keys: "c" },
  Command { id: :sound, label: "Sound on or off", keys: "s" },
  Command { id: :help, label: "How to play", keys: "?" },
]
