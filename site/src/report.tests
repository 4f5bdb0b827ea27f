import test_tabs { BrowserTab, css, role, wait }

import ./chart_helpers { Axes, color_at, middle_of }
import ./helpers {
  Move, clock_text, continue_walk, follow_tips, open_game, open_menu, progress, score, start_walk,
  tip,
}
import ./rules/crossing { Crossing }
import ./rules/journal { Journal }
import ./rules/level { Level }
import ./rules/units { Offset }

with test_tabs

// Plays the same moves straight on the rules, to know what the page ought to show.
fn replay(moves: [Move]) -> (Crossing, Journal) {
  var crossing = Crossing(Level.mill_lane.layout(), 1), journal = Journal(), ticks_home = 0
  all_moves = [Move.wait, Move.wait] + moves
  for tick in 0..10_000 {
    move = all_moves.get(tick / 3) else :wait
    if move == :flap and tick % 3 == 0 { _ = crossing.flap() }
    events = crossing.advance(Offset { y: if move == :walk { 1000 } else { 0 } })
    journal.record(crossing, events)
    if crossing.phase == :arrived { ticks_home += 1 }

    // The page records three seconds of swimming, and then twelve more of traffic.
    if ticks_home > 15 * 30 { break }
  }

  (crossing, journal)
}

fn axes_of(tab: BrowserTab, journal: Journal) -> Axes {
  Axes(tab, journal.snapshots[0].tick, journal.snapshots[journal.snapshots.size - 1].tick)
}

fn is_red_at(tab: BrowserTab, axes: Axes, x: Int, tick: Int) -> Bool {
  (red, green, _) = color_at(tab, axes, x, tick)
  red > 220 and green < 90
}

fn check_chart(tab: BrowserTab, journal: Journal, lane: Int) {
  tab.click("Lane {lane + 1}")
  wait(2s)
  axes = axes_of(tab, journal)
  strokes = journal.strokes(lane)
  standing = strokes.filter(stroke => stroke.pace == :stopped and stroke.from_x > -160_000)
  expect standing.size > 100
  for index in 0..standing.size * 3 / 4 by standing.size / 8 {
    expect is_red_at(tab, axes, standing[index].to_x, standing[index].to_tick)
  }

  // Past the ducks, nobody was held up.
  expect not is_red_at(tab, axes, 50_000, 400)

  flaps = journal.flaps.filter(flap => flap.lane == lane)
  expect flaps.size == 1 and tab.count(css(".plot .flap-mark")) == 1
  expect tab.name_of(css(".plot .flap-mark")) == "Flap at {clock_text(flaps[0].tick)}"
  (across, down) = middle_of(tab, css(".plot .flap-mark"))
  expect across.is_near(axes.across(flaps[0].x), 1.5)
  expect down.is_near(axes.down(flaps[0].tick), 1.5)
}

test "the report's figures and chart are those of the crossing that was played" {
  set_time_limit(4m)
  tab = open_game()

  // Nothing from an abandoned try may show in the report.
  tab.press("space")
  wait(2s)
  tab.press("r")
  wait(200ms)

  (crossing, journal) = replay(follow_tips(tab))
  expect not tab.is_visible(role(:heading, "All nine are home"))
  wait(3200ms)
  expect tab.is_visible(role(:heading, "All nine are home"))
  expect tab.is_visible("Mill Lane, in {clock_text(crossing.ticks)}")
  expect tab.texts(css(".delays dt"))
    == ["Drivers slowed", "Longest queue", "Time they lost", "Ducklings hurt"]
  expect tab.texts(css(".delays dd")) == [
    "{journal.drivers_slowed()}",
    "{journal.longest_queue}",
    "{journal.ticks_lost() / 1800} min {journal.ticks_lost() / 30 % 60} s",
    "0",
  ]

  expect tab.texts(css(".awards li")) == ["Everyone across", "No close calls", "2 flaps, par 2"]
  expect tab.count(css(".awards .earned")) == 3
  expect tab.texts(role(:tab)) == ["Lane 1", "Lane 2"]
  expect tab.texts(css(".milestone")) == ["150 m", "100 m", "50 m", "Ducks", "50 m"]
  axes = axes_of(tab, journal)
  expect middle_of(tab, css(".time", text: "0:05")).1.is_near(axes.down(150), 1.5)
  expect middle_of(tab, css(".milestone", text: "Ducks")).0.is_near(axes.across(6000), 1.5)
  check_chart(tab, journal, 0)
  check_chart(tab, journal, 1)

  tab.click("Next: Quarry Road")
  expect tab.texts(css("h1")) == ["Quarry Road"] and score(tab) == ["0:00", "0", "0"]

  tab.reload()
  expect tab.texts(css(".roads time")) == [clock_text(crossing.ticks)]
  expect tab.count(css("[aria-label='Mill Lane'] .earned")) == 3
}

test "a close call costs a star, and Escape goes from the report to the menu" {
  set_time_limit(4m)
  tab = open_game()
  tab.key_down("up")
  wait(1s)
  tab.key_up("up")
  _ = follow_tips(tab)
  close_calls = score(tab)[2]
  wait(3200ms)
  expect tab.texts(css(".awards li"))[1].starts_with("{close_calls} close call")
  expect tab.count(css(".awards li:nth-child(2) .earned")) == 0

  tab.resize(360, 640)
  next = tab.bounding_box("Next: Quarry Road")
  expect next.y + next.height < 640.0 and not tab.overflows_horizontally(css(".report"))

  stars = tab.count(css(".awards .earned"))
  tab.press("escape")
  expect tab.is_visible("Start") and tab.count(css(".roads .earned")) == stars
}

test "no key that's still down when the report opens skips the chart" {
  set_time_limit(4m)
  tab = open_game()
  _ = follow_tips(tab)

  // Escape is held from the press that ends this pause.
  tab.press("escape")
  keys = ["escape", "space", "enter"]
  for key in keys { tab.key_down(key) }
  wait(3200ms)
  for key in reverse keys {
    for _ in 0..3 { tab.key_repeat(key) }
    tab.key_up(key)
    expect tab.is_visible(role(:heading, "All nine are home"))
  }

  tab.press("space")
  expect tab.texts(css("h1")) == ["Quarry Road"]
}

test "between a walk's roads, the report has the feathers and the next road, but no second try" {
  set_time_limit(4m)
  tab = open_menu()
  start_walk(tab, 7)
  _ = follow_tips(tab)
  time = score(tab)[0]
  wait(3200ms)
  expect tab.is_visible("Road 1 of 9, in {time}") and tab.is_visible(css("#waves"))
  expect tab.texts(css(".awards li")) == ["Everyone across", "No close calls", "2 flaps, par 2"]
  expect progress(tab) == "Road 1 of 9, 4 feathers"
  expect tab.is_visible("Next come 2 lanes in clear weather, with cars and vans. Par 2.")
  expect tab.texts(css(".report footer button")) == ["Next: Road 2 of 9", "All roads"]

  tab.click("Next: Road 2 of 9")
  expect progress(tab) == "Road 2 of 9, 4 feathers" and score(tab) == ["0:00", "0", "0"]
  expect tab.stored(:local, "records") is none
}

test "one big flap is par on two lanes, and the chart marks it in both" {
  set_time_limit(4m)
  tab = open_menu()
  start_walk(tab, 7)
  tab.press("f")
  _ = follow_tips(tab, most_flaps: 0)
  wait(3200ms)
  expect tab.texts(css(".awards li")) == ["Everyone across", "No close calls", "2 flaps, par 2"]
  expect tab.count(css(".awards .earned")) == 3 and progress(tab) == "Road 1 of 9, 4 feathers"
  for lane in ["Lane 1", "Lane 2"] {
    tab.click(lane)
    expect tab.count(css(".plot .flap-mark")) == 1
    expect tab.name_of(css(".plot .flap-mark")) == "Flap at 0:00"
  }
}

test "road 8 leads to the river and another road, and road 9 to the lake and no other" {
  set_time_limit(4m)
  (road, water, arrival, buttons) = each(
    (8, "river", "All nine are across!", "Next: Road 9 of 9, All roads"),
    (9, "lake", "The lake! All nine are home.", "All roads"),
  )
  tab = open_menu(road: road, feathers: 3)
  continue_walk(tab)
  _ = follow_tips(tab, last_tip: "On to the")
  expect tip(tab) == "On to the {water}, until all nine are over!"
  _ = follow_tips(tab)
  expect tip(tab) == arrival
  wait(3200ms)
  expect tab.texts(css(".report footer button")).join(", ") == buttons
  expect tab.is_focused(css(".report footer button:first-of-type"))
}

test "after the last of the five roads there's no Next, and Enter crosses it again" {
  set_time_limit(4m)
  tab = open_menu()
  tab.click("Night Freeway")
  tab.click("Start")
  _ = follow_tips(tab)
  wait(3200ms)
  expect tab.texts(css("dialog h2")) == ["All nine are home"]
  expect tab.texts(css(".report footer button")) == ["Cross again", "All roads"]
  expect tab.is_focused("Cross again")
  tab.press("enter")
  expect tab.texts(css("h1")) == ["Night Freeway"] and score(tab) == ["0:00", "0", "0"]
}
