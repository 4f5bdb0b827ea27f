// The keys that do something once. Those that are held down to walk are in controls.stet.
import widgets/shortcuts { Command }

import ./controls
import ./game
import ./sound

pub type Action = flap | big_flap | pause | restart | mute

pub const commands: List<Command<Action>> = [
  Command { id: Action.flap, label: "Flap", keys: "space" },
  Command { id: Action.big_flap, label: "Big flap", keys: "f" },
  Command { id: Action.pause, label: "Pause", keys: "escape" },
  Command { id: Action.restart, label: "Start over", keys: "r" },
  Command { id: Action.mute, label: "Sound on or off", keys: "m" },
]

var listener = shortcuts.Listener()

pub fn press(event: KeyEvent) {
  if game.screen != :playing { return }
  controls.press_key(event)
  action = action_for(event, edit @listener) else return
  match action {
    :flap => game.flap()
    :big_flap => game.flap(size: :big)
    :pause => game.pause()
    :restart => game.start_over()
    :mute => sound.toggle()
  }
}

fn action_for(event: KeyEvent, edit shortcut: shortcuts.Listener) -> Action? {
  // Shortcuts go by the letter, and on some layouts one of those is in the place of W, A, S or D.
  if controls.is_walking_key(event) { return none }

  action = shortcut.press(event, commands)
  if event.repeat { none } else { action }
}

// A dialog can open under a key that's still down, whose repeats mustn't close it again.
pub fn ignore_repeat(event: KeyEvent) {
  if event.repeat and event.key is "Escape" | " " | "Enter" { event.prevent_default() }
}
