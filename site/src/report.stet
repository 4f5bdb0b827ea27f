// The screens that show how a crossing or a whole walk went, and what it did to the traffic.
import widgets/dialog { AlertDialog }

import ./chart { Chart }
import ./duckling { Duckling }
import ./game
import ./keys
import ./progress { Progress }
import ./rules/brood { duckling_count }
import ./rules/results { lines_of, result_of }
import ./rules/route { layout_of }
import ./rules/walk { Walk }
import ./stars { Star }
import ./walk_table { WalkTable }
import ./words { clock, describe, long_time, result_text, road_name }

pub view Report() {
  live title = if game.outing.walk is none { "All nine are home" } else { "All nine are across" }
  live place = if game.outing.road() is some(road) { road_name(road) } else { "{game.level.title}" }

  <Frame title={@title}>
    view subtitle() { <p>"{@place}, in {clock(game.crossing.ticks)}"</p> }
    view prizes() { <Awards/> }
    view actions() {
      if game.outing.walk is some(walk) { <WayOn walk={walk}/> } else { <OtherRoads/> }
      <button on.click={game.show_menu(game.level)}>"All roads"</button>
    }
    <Delays/>
    <Waves>"The waves you caused"</Waves>
  </Frame>
}

pub view WalkEnd(walk: Walk) {
  live title = if walk.is_at_lake() {
    "All nine are home at the lake!"
  } else {
    "Out of feathers, and fast asleep"
  }

  live lines = lines_of(walk)

  <Frame title={@title}>
    view subtitle() {
      <p class="result">"Walk {walk.number}: {result_text(result_of(walk))}"</p>
    }
    view prizes() {
      if walk.is_at_lake() { <Parade/> }
    }
    view actions() {
      <button class="primary" autofocus on.click={game.show_menu(game.level)}>"All roads"</button>
      <Progress/>
    }
    <WalkTable lines={@lines}/>
    <Waves>"The waves you caused on road {@lines.size}"</Waves>
  </Frame>
}

// The dialog that both screens are in. Closing it goes to the menu.
view Frame(title: Str, subtitle: view(), prizes: view(), actions: view(), children: view()) {
  <AlertDialog
    class="report"
    aria-label={title}
    on.close={game.show_menu(game.level)}
    on.keydown={keys.ignore_repeat(event)}
  >
    <div class="sheet">
      <header>
        <div>
          <h2>{title}</h2>
          subtitle()
        </div>
        prizes()
      </header>
      children()
      <footer class="row">actions()</footer>
    </div>
  </AlertDialog>
}

view Parade() {
  <div class="parade">
    for place in 0..duckling_count {
      <span style.animation-delay="{place * 70}ms"><Duckling/></span>
    }
  </div>
}

view Waves(children: view()) {
  <section>
    <h3>children()</h3>
    <p>
      "Each line is one vehicle, and time runs down. The cars go forward, but the jam slides back."
    </p>
    <Chart journal={game.journal} highway={game.crossing.highway}/>
  </section>
}

view OtherRoads() {
  if game.level.next() is some(next) {
    <button class="primary" autofocus on.click={game.start(next)}>"Next: {next.title}"</button>
  }
  <button autofocus={game.level.next() is none} on.click={game.start(game.level)}>
    "Cross again"
  </button>
}

view WayOn(walk: Walk) {
  road = walk.next_road()

  <div class="way-on">
    <Progress/>
    <p>"Next come {describe(layout_of(walk.number, road))}"</p>
  </div>
  <button class="primary" autofocus on.click={game.go_on()}>"Next: {road_name(road)}"</button>
}

view Awards() {
  live close_calls = game.crossing.close_calls.with_noun("close call")

  <ul class="awards">
    <Award is_earned={true}>"Everyone across"</Award>
    <Award is_earned={game.crossing.score().is_unruffled()}>
      if game.crossing.score().is_unruffled() { "No close calls" } else { {@close_calls} }
    </Award>
    <Award is_earned={game.crossing.score().is_within_par(game.crossing.layout)}>
      "{game.crossing.flaps.with_noun("flap")}, par {game.crossing.layout.par()}"
    </Award>
  </ul>
}

view Award(is_earned: Bool, children: view()) {
  <li>
    <span role="img" aria-label={if is_earned { "Star" } else { "No star" }}>
      <Star is_earned={is_earned}/>
    </span>
    children()
  </li>
}

view Delays() {
  <dl class="delays">
    <div><dt>"Drivers slowed"</dt><dd>{game.journal.drivers_slowed()}</dd></div>
    <div><dt>"Longest queue"</dt><dd>{game.journal.longest_queue}</dd></div>
    <div><dt>"Time they lost"</dt><dd>{long_time(game.journal.ticks_lost())}</dd></div>
    <div><dt>"Ducklings hurt"</dt><dd>"0"</dd></div>
  </dl>
}
