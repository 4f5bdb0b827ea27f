// The score and the controls, which lie over the picture.
import browser
import icons { Icon }

import ./draw/long_view
import ./duckling { Duckling }
import ./game
import ./progress { Progress }
import ./rules/brood { duckling_count }
import ./rules/coach
import ./rules/crossing { FlapSize, flap_breath, full_breath }
import ./sound
import ./words { clock, tip_text }

pub view TopBar() {
  live across = game.crossing.ducklings_across()
  live score = game.outing.score()

  <header class="top-bar">
    <div class="pill road">
      <button class="ghost icon" aria-label="Pause" on.click={game.pause()}>
        <Icon name={icons.pause}/>
      </button>
      <button
        class="ghost icon"
        aria-label={if sound.is_muted { "Turn sound on" } else { "Turn sound off" }}
        on.click={sound.toggle()}
      >
        <Icon name={if sound.is_muted { icons.volume_x } else { icons.volume_2 }}/>
      </button>
      if game.outing.walk is none { <h1>{game.level.title}</h1> } else { <Progress/> }
    </div>
    <div class="pill brood" role="img" aria-label="{@across} of {duckling_count} ducklings across">
      for place in 0..duckling_count {
        <span class.across={place < @across}><Duckling/></span>
      }
    </div>
    <dl class="pill score">
      <div><dt>"Time"</dt><dd>{clock(@score.ticks)}</dd></div>
      <div><dt>"Flaps"</dt><dd>{@score.flaps}</dd></div>
      <div><dt>"Close calls"</dt><dd>{@score.close_calls}</dd></div>
    </dl>
  </header>
}

pub view Dock() {
  live tip = coach.tip_to_show(game.outing)
  live is_spent = not game.crossing.has_breath() or game.outing.is_worn_out()
  live can_flap_big = game.screen == :playing and game.outing.can_flap(:big)

  <footer class="dock">
    <div class="briefing">
      <p class="tip" data-tip={@tip.name}>{tip_text(@tip)}</p>
      <LongView/>
    </div>
    <FlapButton size={:big} label="Big flap" is_dimmed={not @can_flap_big}>
      <small>"2 flaps"</small>
    </FlapButton>
    <FlapButton size={:ordinary} label="Flap" is_dimmed={@is_spent}><Breath/></FlapButton>
  </footer>
}

view LongView() {
  fn keep_drawn(canvas: HTMLCanvasElement) {
    pen = canvas.get_context("2d") else return
    loop {
      long_view.draw(pen, game.crossing, game.camera())
      _ = await Window.next_frame()
    }
  }

  <canvas
    id="long-view"
    width={long_view.width}
    height={long_view.height}
    role="img"
    aria-label="The whole road, with its jams in red"
    on.mount={await keep_drawn(element)}
  ></canvas>
}

view Breath() {
  <span class="breath">
    for place in 0..full_breath / flap_breath {
      filled = (game.crossing.breath - place * flap_breath).clamp(0, flap_breath)
      <span class.full={filled == flap_breath}>
        <span style.width="{filled * 100 / flap_breath}%"></span>
      </span>
    }
  </span>
}

// A second finger never makes a click, so this listens for the press. A click with a count of zero
// comes from the keyboard.
view FlapButton(size: FlapSize, label: Str, is_dimmed: Bool, children: view()) {
  <button
    class="flap plain"
    class.big={size == :big}
    class.spent={is_dimmed}
    aria-label={label}
    on.pointerdown={if event.button == 0 { game.flap(size: size) }}
    on.click={if event.click_count == 0 { game.flap(size: size) }}
  >
    <strong>{label}</strong>
    children()
  </button>
}
