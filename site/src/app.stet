// A game in which a mother duck makes a traffic jam, and leads her ducklings through it.
import widgets/shortcuts { Command }

import ./controls
import ./game
import ./hud { Dock, TopBar }
import ./stage { Stage }

type Action = flap

const commands: List<Command<Action>> = [Command { id: Action.flap, label: "Flap", keys: "space" }]

var listener = shortcuts.Listener()

fn press(event: KeyEvent) {
  controls.press_key(event)
  action = @listener.press(event, commands) else return
  if event.repeat { return }
  match action {
    :flap => game.flap()
  }
}

// A key that's let go in another window is never reported.
task let_go_when_away {
  loop {
    await Window.wait_for(["blur"])
    controls.let_go()
  }
}

view Page() {
  <main class="light" on.keydown={press(event)} on.keyup={controls.lift_key(event)}>
    <Stage/>
    <TopBar/>
    <Dock/>
  </main>
}
