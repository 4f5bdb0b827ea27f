// The last screen, which shows how the crossing went and what it did to the traffic.
import widgets/dialog { AlertDialog }

import ./chart { Chart }
import ./game
import ./keys
import ./progress { Progress }
import ./rules/route { layout_of }
import ./rules/walk { Walk }
import ./stars { Star }
import ./words { clock, describe, long_time, road_name }

pub view Report() {
  live title = if game.outing.walk is none { "All nine are home" } else { "All nine are across" }
  live place = if game.outing.road() is some(road) { road_name(road) } else { "{game.level.title}" }

  <AlertDialog
    class="report"
    aria-label={@title}
    on.close={game.show_menu(game.level)}
    on.keydown={keys.ignore_repeat(event)}
  >
    <div class="sheet">
      <header>
        <div>
          <h2>{@title}</h2>
          <p>"{@place}, in {clock(game.crossing.ticks)}"</p>
        </div>
        <Awards/>
      </header>
      <Delays/>
      <section>
        <h3>"The waves you caused"</h3>
        <p>
          "Each line is one vehicle, and time runs down. The cars go forward, but the jam slides back."
        </p>
        <Chart journal={game.journal} highway={game.crossing.highway}/>
      </section>
      <footer class="row">
        if game.outing.walk is some(walk) { <WayOn walk={walk}/> } else { <OtherRoads/> }
        <button on.click={game.show_menu(game.level)}>"All roads"</button>
      </footer>
    </div>
  </AlertDialog>
}

view OtherRoads() {
  if game.level.next() is some(next) {
    <button class="primary" autofocus on.click={game.start(next)}>"Next: {next.title}"</button>
  }
  <button autofocus={game.level.next() is none} on.click={game.start(game.level)}>
    "Cross again"
  </button>
}

view WayOn(walk: Walk) {
  road = walk.next_road()

  <div class="way-on">
    <Progress/>
    <p>"Next come {describe(layout_of(walk.number, road))}"</p>
  </div>
  <button class="primary" autofocus on.click={game.go_on()}>"Next: {road_name(road)}"</button>
}

view Awards() {
  live close_calls = game.crossing.close_calls.with_noun("close call")

  <ul class="awards">
    <Award is_earned={true}>"Everyone across"</Award>
    <Award is_earned={game.crossing.score().is_unruffled()}>
      if game.crossing.score().is_unruffled() { "No close calls" } else { {@close_calls} }
    </Award>
    <Award is_earned={game.crossing.score().is_within_par(game.crossing.layout)}>
      "{game.crossing.flaps.with_noun("flap")}, par {game.crossing.layout.par()}"
    </Award>
  </ul>
}

view Award(is_earned: Bool, children: view()) {
  <li>
    <span role="img" aria-label={if is_earned { "Star" } else { "No star" }}>
      <Star is_earned={is_earned}/>
    </span>
    children()
  </li>
}

view Delays() {
  <dl class="delays">
    <div><dt>"Drivers slowed"</dt><dd>{game.journal.drivers_slowed()}</dd></div>
    <div><dt>"Longest queue"</dt><dd>{game.journal.longest_queue}</dd></div>
    <div><dt>"Time they lost"</dt><dd>{long_time(game.journal.ticks_lost())}</dd></div>
    <div><dt>"Ducklings hurt"</dt><dd>"0"</dd></div>
  </dl>
}
