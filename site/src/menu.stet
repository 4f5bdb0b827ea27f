// The first screen, and the one that shows while the game is paused.
import browser
import icons { Icon }
import widgets/dialog { Dialog }
import widgets/shortcuts

import ./duckling { Duckling }
import ./game
import ./keys
import ./progress { Progress }
import ./rules/brood { duckling_count }
import ./rules/level { Level, advice }
import ./stars { StarRow }
import ./walk_menu { WalkMenu }
import ./words { clock, describe }

pub view Menu() {
  <section class="menu">
    <header>
      <h1>"Mother Duck Stops Traffic"</h1>
      <div class="parade">
        for _ in 0..duckling_count { <Duckling/> }
      </div>
      <p>
        "The traffic never leaves a gap wide enough for nine ducklings, so she has to make one."
      </p>
    </header>
    <div class="long-walk"><WalkMenu/></div>
    <HowToPlay/>
    <div class="roads" role="group" aria-label="Roads">
      for level in Level.all {
        <button
          class="plain"
          aria-label={level.title}
          aria-pressed={level == game.level}
          on.click={game.show_menu(level)}
        >
          <strong>{level.title}</strong>
          <small>"{level.layout().lane_count()} lanes"</small>
          best = game.records.on(level)
          if best is some(found) { <time>{clock(found.ticks)}</time> }
          <StarRow stars={best?.stars else 0}/>
        </button>
      }
    </div>
    <footer>
      <p class="advice">{advice(game.level)}</p>
      // Start is always in view, but autofocus would scroll the card down to clear the footer.
      <button
        class="primary"
        on.mount={element.focus(prevent_scroll: true)}
        on.click={game.start(game.level)}
      >
        "Start"
      </button>
    </footer>
  </section>
}

view HowToPlay() {
  <ol class="how">
    <li>
      <span class="sign eye"><Icon name={icons.eye}/></span>
      <span>
        <b>"Flap"</b>
        " to catch a driver's eye. One tap of the brakes starts a jam."
        <small>"Space, or the Flap button"</small>
      </span>
    </li>
    <li>
      <span class="sign big"><Icon name={icons.wind}/></span>
      <span>
        <b>"Big flap"</b>
        " at each lane that can see her."
        <small>"F, or its button. It counts as two flaps."</small>
      </span>
    </li>
    <li>
      <span class="sign gap"><Icon name={icons.footprints}/></span>
      <span>
        <b>"Waddle"</b>
        " through the green gaps that ripple back along each lane."
        <small>"Arrow keys, WASD, or tap where to go"</small>
      </span>
    </li>
    <li>
      <span class="sign horn"><Icon name={icons.timer}/></span>
      <span><b>"Don't dawdle."</b>" A close call or a horn sends everyone fluttering back."</span>
    </li>
  </ol>
}

pub view PauseDialog() {
  <Dialog aria-label="Paused" on.close={game.resume()} on.keydown={keys.ignore_repeat(event)}>
    <div class="stack">
      <h2>"Paused"</h2>
      <HowToPlay/>
      <shortcuts.Sheet commands={keys.commands}/>
      if game.outing.walk is some(walk) {
        <div class="row">
          <Progress/><p>"Walk {walk.number}: {describe(game.crossing.layout)}"</p>
        </div>
      }
      <div class="row">
        <button class="primary" autofocus on.click={game.resume()}>"Resume"</button>
        if not game.outing.is_walk_over() {
          <button on.click={game.start_over()}>"Start over"</button>
        }
        <button on.click={game.show_menu(game.level)}>"All roads"</button>
      </div>
    </div>
  </Dialog>
}
