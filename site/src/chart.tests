import test_tabs { BrowserTab, css, role, wait }

import ./chart_helpers { Axes, color_at, middle_of }
import ./helpers { clock_text, open_menu }
import ./rules/crossing { Crossing }
import ./rules/helpers as rule_helpers { all_vehicles, north }
import ./rules/level { Level }
import ./rules/players { prompt_move }
import ./rules/units { Offset, Spot }

with test_tabs

// What the player does for a tenth of a second, which is three ticks.
table Press | key: Str | way: Offset {
  nothing   | ""       | Offset {}
  flap      | "space"  | Offset {}
  up        | "up"     | north
  right     | "right"  | Offset { x: 1000 }
}

// A vehicle's middle, on the map.
data Place { lane: Int, x: Int, speed: Int }

data Tick { mother: Spot, places: List<Place>, flapped_lane: Int? }

// The game as it really went. The chart is compared with this, which owes nothing to the Journal.
data Played { presses: List<Press> = [], ticks: List<Tick> = [] }

fn Played.pass_tick(edit self, edit crossing: Crossing, way: Offset) {
  var flapped_lane: Int? = none
  for event in crossing.advance(way) {
    if event is :caught_eye(lane) { flapped_lane = lane }
  }

  places = all_vehicles(crossing).map(it => {
    middle = it.front - it.kind.length / 2
    Place { lane: it.lane, x: if it.lane < 2 { middle } else { -middle }, speed: it.speed }
  })

  @ticks.push(Tick { mother: crossing.mother(), places, flapped_lane })
}

// She crosses to the middle strip, rests there for most of a minute, and then goes on.
fn choose_press(crossing: Crossing) -> Press {
  is_resting = crossing.has_reached_strip() and crossing.ticks < 60 * 30
  if crossing.ticks < 6 or is_resting { return :nothing }
  move = prompt_move(crossing)
  if move.is_flapping { return :flap }
  if move.way.y >= 345 { :up } else if move.way.x > 0 { :right } else { :nothing }
}

fn play_on_rules() -> Played {
  var crossing = Crossing(Level.marsh_causeway.layout(), 1), played = Played {}
  while crossing.phase != :arrived {
    expect crossing.ticks < 120 * 30
    press = choose_press(crossing)
    played.presses.push(press)
    if press == :flap { _ = crossing.flap() }
    for _ in 0..3 { played.pass_tick(edit crossing, press.way) }
  }

  while played.ticks.size <= crossing.ticks + 15 * 30 { played.pass_tick(edit crossing, Offset {}) }
  played
}

fn play_on_page(presses: [Press]) -> BrowserTab {
  tab = open_menu()
  tab.click("Marsh Causeway")
  tab.click("Start")

  // A small window is quicker to paint.
  tab.resize(200, 150)
  var start = 0
  while start < presses.size {
    press = presses[start]
    count = if press == :flap {
      1
    } else {
      presses[start..].find_where(it => it != press) else (presses.size - start)
    }

    if press != :nothing { tab.key_down(press.key) }
    wait(100ms * count)
    if press != :nothing { tab.key_up(press.key) }
    start += count
  }

  wait(3200ms)
  tab.resize(1000, 600)
  tab
}

const red = (240, 69, 60)
const cream = (255, 246, 214)

fn Played.is_standing(self, lane: Int, x: Int, tick: Int, within: Int) -> Bool {
  @ticks[tick].places.any(it => it.lane == lane and it.speed == 0 and (it.x - x).abs() <= within)
}

// Each place and time at which a vehicle stood in that lane, clear of the mother's line and the
// edges.
fn Played.standstills(self, lane: Int) -> List<(Int, Int)> {
  var found = List<(Int, Int)>()
  for tick in 60..@ticks.size - 60 by 12 {
    for place in @ticks[tick].places {
      is_in_clear = place.x.abs() < 160_000 and (place.x - @ticks[tick].mother.x).abs() > 12_000
      if is_in_clear and place.lane == lane and place.speed == 0 { found.push((place.x, tick)) }
    }
  }

  found
}

fn some_of(points: [(Int, Int)]) -> List<(Int, Int)> {
  expect points.size >= 8
  List.filled_by(8, index => points[index * (points.size - 1) / 7])
}

fn check_jams(tab: BrowserTab, played: Played, lane: Int, axes: Axes) {
  for (x, tick) in some_of(played.standstills(lane)) { expect color_at(tab, axes, x, tick) == red }

  // The next lane's jams don't show, where this one had none near.
  next_lane = [1, 0, 2, 4, 3][lane]
  elsewhere = played.standstills(next_lane).filter(((x, tick)) => {
    not 120.any_below(step => played.is_standing(lane, x, tick - 60 + step, 4000))
  })

  for (x, tick) in some_of(elsewhere) { expect color_at(tab, axes, x, tick) != red }
}

fn check_flaps(tab: BrowserTab, played: Played, lane: Int, axes: Axes) {
  var count = 0
  for tick, it in played.ticks {
    if it.flapped_lane != lane { continue }
    count += 1
    time = clock_text(tick)
    (across, down) = middle_of(tab, css(".plot .flap-mark[aria-label='Flap at {time}']"))
    expect across.is_near(axes.across(it.mother.x), 1.5) and down.is_near(axes.down(tick), 1.5)
  }

  expect count > 0 and tab.count(css(".plot .flap-mark")) == count
}

// Her line is 14 of the canvas's 1600 pixels wide while she's in the lane, so it covers a place
// that's 0.5 m from her. While she rests on the middle strip, it doesn't.
fn check_mother(tab: BrowserTab, played: Played, lane: Int, axes: Axes) {
  in_lane = List
    .filled_by(axes.last_tick / 12, index => 12 * index)
    .filter(tick => played.ticks[tick].mother.y.floor_div(3600) == lane)
  tick = in_lane[in_lane.size / 2]
  expect color_at(tab, axes, played.ticks[tick].mother.x + 500, tick) == cream
  expect color_at(tab, axes, played.ticks[55 * 30].mother.x + 500, 55 * 30) != cream
}

test "after a long crossing of a divided road, each lane's chart shows what happened in it" {
  set_time_limit(8m)
  played = play_on_rules()

  // Past 80 seconds, the journal keeps only every twelfth tick.
  expect 80 * 30 < played.ticks.size < 160 * 30
  last_tick = (played.ticks.size - 1) / 12 * 12

  tab = play_on_page(played.presses)
  expect tab.is_visible(role(:heading, "All nine are home"))
  expect tab.texts(role(:tab)) == ["Lane 1", "Lane 2", "Lane 3", "Lane 4"]

  // The middle strip takes up the number 2.
  for place, lane in [0, 1, 3, 4] {
    tab.click("Lane {place + 1}")
    wait(1500ms)  // The chart unrolls.
    axes = Axes(tab, 0, last_tick, is_eastbound: lane < 2)

    expect tab.texts(css(".way")) == [if lane < 2 { "Traffic →" } else { "← Traffic" }]
    expect tab.texts(css(".milestone"))
      == if lane < 2 {
        ["150 m", "100 m", "50 m", "Ducks", "50 m"]
      } else {
        ["50 m", "Ducks", "50 m", "100 m", "150 m"]
      }

    expect middle_of(tab, css(".milestone", text: "Ducks")).0.is_near(axes.across(6000), 1.5)
    expect middle_of(tab, css(".time", text: "1:00")).1.is_near(axes.down(60 * 30), 1.5)
    check_jams(tab, played, lane, axes)
    check_flaps(tab, played, lane, axes)
    check_mother(tab, played, lane, axes)
  }
}
