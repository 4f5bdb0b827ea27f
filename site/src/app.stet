// A game in which a mother duck makes a traffic jam, and leads her ducklings through it.
import ./controls
import ./game
import ./hud { Dock, TopBar }
import ./keys
import ./menu { Menu, PauseDialog }
import ./report { Report, WalkEnd }
import ./second_press { SecondPressGuard }
import ./stage { Stage }

// A key that's let go in another window is never reported, and the drivers would lose patience.
task pause_when_away {
  loop {
    await Window.wait_for(["blur"])
    game.pause()
  }
}

view Page() {
  <main class="light" on.keydown={keys.press(event)} on.keyup={controls.lift_key(event)}>
    <Stage/>
    if game.screen == :menu { <Menu/> }
    if game.screen is :playing | :paused {
      <TopBar/>
      <Dock/>
    }
    if game.screen == :playing { <SecondPressGuard/> }
    if game.screen == :paused { <PauseDialog/> }
    if game.screen == :report {
      if game.outing.walk is some(walk) and walk.is_over() {
        <WalkEnd walk={walk}/>
      } else {
        <Report/>
      }
    }
  </main>
}
