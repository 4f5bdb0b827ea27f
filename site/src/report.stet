// The last screen, which shows how the crossing went and what it did to the traffic.
import widgets/dialog { AlertDialog }

import ./chart { Chart }
import ./game
import ./words { clock }

pub view Report() {
  live level = game.crossing.level

  <AlertDialog class="report" aria-label="All nine are home" on.close={game.show_menu(@level)}>
    <div class="sheet">
      <header>
        <h2>"All nine are home"</h2>
        <p>"{@level.title}, in {clock(game.crossing.ticks)}"</p>
      </header>
      <Delays/>
      <section>
        <h3>"The waves you caused"</h3>
        <p>
          "Each line is one vehicle, and time runs down. The cars go forward, but the jam slides back."
        </p>
        <Chart journal={game.journal} highway={game.crossing.highway}/>
      </section>
      <footer class="row">
        if @level.next() is some(next) {
          <button class="primary" autofocus on.click={game.start(next)}>
            "Next: {next.title}"
          </button>
        }
        <button autofocus={@level.next() is none} on.click={game.start(@level)}>
          "Cross again"
        </button>
        <button on.click={game.show_menu(@level)}>"All roads"</button>
      </footer>
    </div>
  </AlertDialog>
}

view Delays() {
  <dl class="delays">
    <div><dt>"Drivers slowed"</dt><dd>{game.journal.drivers_slowed()}</dd></div>
    <div><dt>"Longest queue"</dt><dd>{game.journal.longest_queue}</dd></div>
    <div><dt>"Time they lost"</dt><dd>{clock(game.journal.ticks_lost())}</dd></div>
    <div><dt>"Ducklings hurt"</dt><dd>"0"</dd></div>
  </dl>
}
