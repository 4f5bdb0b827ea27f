import test_tabs { BrowserTab, becomes_true, css, open_blank_tab, wait }

import ./draw/point { Point }

// The window has its size before the page loads. Walk 7 is saved on that road, if one is given.
pub fn open_menu(
  width: Int = 1000,
  height: Int = 600,
  road: Int? = none,
  feathers: Int = 1,
  browser: Str = "tab",
) -> BrowserTab {
  tab = open_blank_tab(browser: browser)

  // A slow frame rate keeps the tests quick, and changes nothing in the rules.
  tab.set_frame_rate(10)
  tab.resize(width, height)
  if road is some(number) { store_walk(tab, 7, road: number, feathers: feathers) }
  tab.visit("/")
  tab
}

pub fn open_game() -> BrowserTab {
  tab = open_menu()
  tab.click("Start")
  wait(200ms)
  tab
}

pub fn start_walk(tab: BrowserTab, number: Int) {
  tab.type("Walk number", "{number}")
  tab.click("Walk it")
}

pub fn continue_walk(tab: BrowserTab) { tab.click(css(".unfinished")) }

// The road and the feathers, from the dialog if one is open.
pub fn progress(tab: BrowserTab) -> Text {
  within = if tab.count(css("dialog")) > 0 { "dialog" } else { ".top-bar" }
  feathers = tab.name_of(css("{within} .feathers"))
  expect feathers.starts_with("{tab.count(css("{within} .feathers .kept"))} ")
  "{tab.texts(css("{within} .progress strong")).join("")}, {feathers}"
}

// Saves a walk that's to go on from that road. Each road before it took 20 seconds and two flaps.
pub fn store_walk(tab: BrowserTab, number: Int, road: Int = 1, feathers: Int = 1) {
  crossed = List.filled(road - 1, `{"ticks":600,"flaps":2,"close_calls":0}`).join(",")
  current = `{"ticks":0,"flaps":0,"close_calls":0}`
  fields =
    "\"number\":{number},\"feathers\":{feathers},\"crossed\":[{crossed}],\"current\":{current}"
  tab.store(:local, "walk", `{"walk":{` + fields + "}}")
}

pub fn best_shown(tab: BrowserTab, number: Int) -> Text {
  tab.type("Walk number", "{number}")
  tab.texts(css(".best")).join("")
}

pub fn step_into_traffic(tab: BrowserTab) {
  tab.key_down("up")
  expect becomes_true(3s, () => tip(tab).contains("too near"))
  tab.key_up("up")
}

pub fn land(tab: BrowserTab) {
  expect becomes_true(4s, () => not tip(tab).contains("flying back"))
}

// Each of these is in the window, and clear of the others.
pub fn check_in_view(tab: BrowserTab, targets: [Str], width: Int, height: Int) {
  boxes = targets.map(target => tab.bounding_box(target))
  for index, a in boxes {
    expect a.x >= 0.0
      and a.x + a.width <= F64(width)
      and a.y >= 0.0
      and a.y + a.height <= F64(height)
    expect not tab.overflows_horizontally(targets[index])
    for b in boxes[..index] {
      expect a.x + a.width <= b.x
        or b.x + b.width <= a.x
        or a.y + a.height <= b.y
        or b.y + b.height <= a.y
    }
  }
}

pub type Device = mouse | finger

// This scrolls the target into view first.
pub fn place_of(tab: BrowserTab, target: Str) -> Point {
  tab.hover(target)
  box = tab.bounding_box(target)
  Point { x: box.x + box.width / 2.0, y: box.y + box.height / 2.0 }
}

// Presses whatever is at that place in the window.
pub fn Device.press(self, tab: BrowserTab, place: Point) {
  front = css(if tab.count(css("dialog")) > 0 { "dialog" } else { "main" })
  box = tab.bounding_box(front)
  (x, y) = (place.x - box.x, place.y - box.y)
  if self == :finger { return tab.finger_down(front, x, y) }
  tab.point_at(front, x, y)
  tab.pointer_down()
}

pub fn Device.lift(self, tab: BrowserTab) {
  if self == :finger { tab.finger_up() } else { tab.pointer_up() }
}

pub fn Device.click(self, tab: BrowserTab, place: Point) {
  @press(tab, place)
  @lift(tab)
}

pub fn tip(tab: BrowserTab) -> Text { tab.texts(css(".tip")).join("") }

// The time, the flaps and the close calls.
pub fn score(tab: BrowserTab) -> List<Text> { tab.texts(css(".score dd")) }

// The tests' own way of writing a time, to check the page's.
pub fn clock_text(ticks: Int) -> Text { "{ticks / 1800}:{(ticks / 30 % 60).zero_pad(2)}" }

// Crosses walk 7's first road in 0:15 with three flaps, and loses every feather on its second. It
// returns as the last flight begins.
pub fn wear_out_on_second_road(tab: BrowserTab) {
  start_walk(tab, 7)
  tab.press("space")
  wait(8s)
  _ = follow_tips(tab)
  expect score(tab) == ["0:15", "3", "0"]
  wait(3200ms)
  tab.click("Next: Road 2 of 9")
  for left in ["2 feathers", "1 feather", "0 feathers"] {
    land(tab)
    step_into_traffic(tab)
    expect progress(tab) == "Road 2 of 9, {left}"
  }
}

// What the player did in a tenth of a second.
pub type Move = wait | flap | walk | gather

// Plays by doing just what the page says, until the tip has those words in it.
pub fn follow_tips(
  tab: BrowserTab,
  most_flaps: Int? = none,
  last_tip: Str = "All nine are",
) -> List<Move> {
  var moves = List<Move>()
  while not tip(tab).contains(last_tip) {
    expect moves.size < 600
    said = tip(tab)
    is_walking =
      said.ends_with("Go!") or said.starts_with("Step up") or said.starts_with("On to the")
    is_flapping = said.ends_with("Flap!") and moves.count(it => it == :flap) != most_flaps
    move: Move = if is_flapping {
      :flap
    } else if is_walking {
      :walk
    } else if said.starts_with("Walk along") {
      :gather
    } else {
      :wait
    }

    if move == :flap { tab.press("space") }
    if move == :walk and moves.last() != :walk { tab.key_down("up") }
    if move != :walk and moves.last() == :walk { tab.key_up("up") }
    if move == :gather and moves.last() != :gather { tab.key_down("right") }
    if move != :gather and moves.last() == :gather { tab.key_up("right") }
    moves.push(move)
    wait(100ms)
  }

  tab.key_up("up")
  moves
}
