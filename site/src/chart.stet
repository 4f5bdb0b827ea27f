// The chart of the waves, with a tab for each lane. Its labels are markup, so they stay sharp.
import browser
import icons { Icon }
import widgets/tabs

import ./draw/plot { Plot }
import ./draw/waves
import ./rules/highway { Highway }
import ./rules/journal { Journal, Pace }
import ./rules/units { Lane, meter }
import ./words { clock }

pub view Chart(journal: Journal, highway: Highway) {
  var lane: Lane = highway.lanes().max_by(lane => journal.standing_marks(lane)) else 0

  <tabs.Tabs
    id="lanes"
    aria-label="Lanes"
    items={highway.lanes()}
    selected={@lane}
    on.select={@lane = value}
  >
    view label(lane) { "Lane {highway.lanes().count(other => other <= lane)}" }
  </tabs.Tabs>
  <tabs.Panel id="lanes">
    <LanePlot key={@lane} journal={journal} highway={highway} lane={@lane}/>
    <Legend/>
  </tabs.Panel>
}

view LanePlot(journal: Journal, highway: Highway, lane: Lane) {
  live heading = highway.road_of(lane).plan.heading
  live plot = Plot(journal, @heading)
  live origin = journal.snapshots.first()?.mother.x else 0

  fn paint(canvas: HTMLCanvasElement) {
    pen = canvas.get_context("2d") else return
    waves.draw(pen, journal, lane, @plot, highway.far_edge())
  }

  <div class="plot">
    <canvas
      id="waves"
      width={waves.width}
      height={waves.height}
      role="img"
      aria-label="Each vehicle's place on the road over time"
      on.mount={paint(element)}
    ></canvas>
    for tick in @plot.round_times() {
      <span class="time" style.top="{100.0 * @plot.down(tick)}%">{clock(tick)}</span>
    }
    for x in @plot.milestones(@origin) {
      <span class="milestone" style.left="{100.0 * @plot.across(x)}%">
        if x == @origin { "Ducks" } else { "{(x - @origin).abs() / meter} m" }
      </span>
    }
    for flap in journal.flaps key (flap.tick, flap.lane) {
      if flap.lane != lane { continue }
      <span
        class="flap-mark"
        role="img"
        aria-label="Flap at {clock(flap.tick)}"
        style.left="{100.0 * @plot.across(flap.x)}%"
        style.top="{100.0 * @plot.down(flap.tick)}%"
      >
        <Icon name={icons.eye}/>
      </span>
    }
    <span class="way {@heading.name}">
      if @heading == :east { "Traffic →" } else { "← Traffic" }
    </span>
  </div>
}

view Legend() {
  <ul class="legend">
    for pace in Pace.all {
      <li><i style.background-color={waves.color_of(pace)}></i>{pace.name}</li>
    }
    <li><span class="flap-mark"><Icon name={icons.eye}/></span>"your flap"</li>
    <li><i class="mother"></i>"mother duck"</li>
  </ul>
}
