import test_tabs { BrowserTab, css, role, wait }

import ./helpers { Device, open_at_size, place_of, progress, score }

with test_tabs

const screens: List<(Int, Int, Device)> = [
  (1280, 800, :mouse), (390, 800, :finger), (740, 360, :finger),
]

fn double_click(tab: BrowserTab, target: Str, device: Device, pause: Duration = 150ms) {
  place = place_of(tab, target)
  device.click(tab, place)
  wait(pause)
  device.click(tab, place)
}

test "a double click on Continue keeps the last feather, and the walk" {
  set_time_limit(120s)
  (width, height, device) = each(screens)
  tab = open_at_size(width, height, road: 9)
  double_click(tab, css(".unfinished"), device)
  wait(3s)
  expect progress(tab) == "Road 9 of 9, 1 feather" and score(tab) == ["0:03", "0", "0"]
  tab.reload()
  expect tab.is_visible("Road 9 of 9, with 1 feather")
}

test "a double click that begins a walk leaves three feathers" {
  set_time_limit(120s)
  (width, height, device) = each(screens)
  button = each(css(".today"), "Walk it", "Start walk 8")
  is_giving_up = button == "Start walk 8"
  tab = open_at_size(width, height, road: if is_giving_up { 9 } else { none })
  tab.type("Walk number", "8")
  if is_giving_up { tab.press("enter") }
  double_click(tab, button, device)
  wait(3s)
  expect progress(tab) == "Road 1 of 9, 3 feathers" and score(tab) == ["0:03", "0", "0"]
}

test "a double tap on Start spends no big flap, and a tap a second later does" {
  tab = open_at_size(390, 800)
  double_click(tab, "Start", :finger)
  expect score(tab)[1] == "0" and tab.count(css(".breath .full")) == 3
  wait(1s)
  tab.tap("Big flap")
  expect score(tab)[1] == "2"
}

test "a key, or a press somewhere else, works straight after Start" {
  tab = open_at_size(390, 800)
  tab.click("Start")
  if each(true, false) {
    tab.press("f")
    expect score(tab)[1] == "2"
  } else {
    tab.tap("Flap")
    expect score(tab)[1] == "1"
  }
}
