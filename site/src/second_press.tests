import test_tabs { BrowserTab, TestColor, css, wait }

import ./draw/point { Point }
import ./helpers { Device, continue_walk, follow_tips, open_menu, place_of, progress, score }

with test_tabs

const screens: List<(Int, Int, Device)> = [
  (1280, 800, :mouse), (390, 800, :finger), (740, 360, :finger),
]

fn double_click(tab: BrowserTab, target: Str, device: Device, pause: Duration = 150ms) {
  place = place_of(tab, target)
  device.click(tab, place)
  wait(pause)
  device.click(tab, place)
}

test "a double click on Continue keeps the last feather, and the walk" {
  set_time_limit(120s)
  (width, height, device) = each(screens)
  tab = open_menu(width: width, height: height, road: 9)
  double_click(tab, css(".unfinished"), device)
  wait(3s)
  expect progress(tab) == "Road 9 of 9, 1 feather" and score(tab) == ["0:03", "0", "0"]
  tab.reload()
  expect tab.is_visible("Road 9 of 9, with 1 feather")
}

test "a double click that begins a walk leaves three feathers" {
  set_time_limit(120s)
  (width, height, device) = each(screens)
  button = each(css(".today"), "Walk it", "Start walk 8")
  is_giving_up = button == "Start walk 8"
  tab = open_menu(width: width, height: height, road: if is_giving_up { 9 } else { none })
  tab.type("Walk number", "8")
  if is_giving_up { tab.press("enter") }
  double_click(tab, button, device)
  wait(3s)
  expect progress(tab) == "Road 1 of 9, 3 feathers" and score(tab) == ["0:03", "0", "0"]
}

test "a double tap on Start spends no big flap, and a tap a second later does" {
  tab = open_menu(width: 390, height: 800)
  double_click(tab, "Start", :finger)
  expect score(tab)[1] == "0" and tab.count(css(".breath .full")) == 3
  wait(1s)
  tab.tap("Big flap")
  expect score(tab)[1] == "2"
}

test "a key, or a press somewhere else, works straight after Start" {
  tab = open_menu(width: 390, height: 800)
  tab.click("Start")
  if each(true, false) {
    tab.press("f")
    expect score(tab)[1] == "2"
  } else {
    tab.tap("Flap")
    expect score(tab)[1] == "1"
  }
}

// Every way to begin or resume play with a pointer.
type Opening =
  | start
  | continue_walk
  | todays_walk
  | typed_walk
  | ask_to_give_up
  | give_up
  | resume
  | click_outside_pause
  | start_over
  | next_level
  | cross_again
  | next_road

// Opens a page that's ready for that press, and says where to make it.
fn Opening.prepare(self, width: Int, height: Int, browser: Str) -> (BrowserTab, Point) {
  has_walk = self is :continue_walk | :ask_to_give_up | :give_up | :next_road
  tab = open_menu(road: if has_walk { 1 } else { none }, browser: browser)
  match self {
    :start | :continue_walk | :todays_walk | :ask_to_give_up => {}
    :typed_walk => tab.type("Walk number", "8")
    :give_up => {
      tab.type("Walk number", "8")
      tab.press("enter")
    }
    :resume | :click_outside_pause | :start_over => {
      tab.press("enter")
      tab.press("escape")
    }
    :next_level | :cross_again | :next_road => {
      if has_walk { continue_walk(tab) } else { tab.click("Start") }
      _ = follow_tips(tab)
      wait(3200ms)
    }
  }

  tab.resize(width, height)
  target = match self {
    :start => "Start"
    :continue_walk => css(".unfinished")
    :todays_walk | :ask_to_give_up => css(".today")
    :typed_walk => "Walk it"
    :give_up => "Start walk 8"
    :resume => "Resume"
    :click_outside_pause => return (tab, Point { x: F64(width) - 5.0, y: F64(height) / 2.0 })
    :start_over => "Start over"
    :next_level => "Next: Quarry Road"
    :cross_again => "Cross again"
    :next_road => "Next: Road 2 of 9"
  }

  (tab, place_of(tab, target))
}

// The words, the control that has the focus, and a diagonal of the picture, which follows her.
fn appearance(tab: BrowserTab) -> (Text, List<Text>, List<TestColor>) {
  box = tab.bounding_box(css("#stage"))
  pixels = List.filled_by(19, index => {
    along = F64(index + 1) / 20.0
    tab.color_at(css("#stage"), box.width * along, box.height * along)
  })

  (tab.screen(), tab.texts(css("button:focus")), pixels)
}

// The later presses stray a little, and the last is held.
fn check_same_as_one_press(opening: Opening, width: Int, height: Int, device: Device) {
  (once, place) = opening.prepare(width, height, "once")
  (again, _) = opening.prepare(width, height, "again")
  before = once.screen()
  device.click(once, place)
  device.click(again, place)
  expect once.screen() != before
  for stray in [Point {}, Point { x: -20.0, y: -20.0 }] {
    wait(200ms)
    device.click(again, place + stray)
  }

  wait(90ms)
  device.press(again, place + Point { y: 10.0 })
  wait(1s)
  device.lift(again)
  expect appearance(again) == appearance(once)
}

const after_a_crossing: List<Opening> = [:next_level, :cross_again, :next_road]

test "however play is begun or resumed, more presses there within half a second change nothing" {
  set_time_limit(120s)
  (width, height, device) = each(screens)
  opening = each(Opening.all.filter(it => not after_a_crossing.has(it)))
  check_same_as_one_press(opening, width, height, device)
}

test "that goes for the report's buttons too" {
  set_time_limit(4m)
  check_same_as_one_press(each(after_a_crossing), 740, 360, :finger)
}

test "a press leads her if it's later or farther off than that, or if a key began play" {
  set_time_limit(120s)
  tab = open_menu(width: 1280, height: 800, road: 9, feathers: 3)
  var place = place_of(tab, css(".unfinished"))
  Device.mouse.click(tab, place)
  match each("later", "farther", "key") {
    "later" => wait(510ms)
    "farther" => place.x -= 50.0
    else => {
      tab.press("escape")
      tab.press("escape")
    }
  }

  Device.mouse.click(tab, place)
  wait(3s)
  expect progress(tab) == "Road 9 of 9, 2 feathers"
}
