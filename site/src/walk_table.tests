import test_tabs { BrowserTab, css, role, wait }

import ./helpers {
  best_shown, clock_text, continue_walk, follow_tips, land, open_menu, progress, score, store_walk,
  tip, wear_out_on_second_road,
}

with test_tabs

fn line(tab: BrowserTab, road: Int) -> List<Text> {
  tab.texts(css(".walk-table tbody tr:nth-child({road}) td"))
}

test "after the last feather, the brood lands and sleeps, and the last screen has each road" {
  set_time_limit(4m)
  tab = open_menu()
  wear_out_on_second_road(tab)
  final_score = score(tab)

  // Nothing reopens the walk, or counts any more.
  tab.press("r")
  tab.press("escape")
  expect tab.texts(css("dialog button")) == ["Resume", "All roads"]
  tab.press("escape")
  expect tip(tab).ends_with("flying back.")
  land(tab)
  tab.press("space")
  tab.key_down("up")
  wait(2s)
  expect tip(tab) == "That was the last feather. Time to sleep." and score(tab) == final_score

  wait(1200ms)
  expect tab.texts(css("dialog h2")) == ["Out of feathers, and fast asleep"]
  expect tab.is_visible("Walk 7: 1 road in 0:15") and not tab.screen().contains("home")
  expect progress(tab) == "Road 2 of 9, 0 feathers"
  expect tab.texts(css(".walk-table th"))
    == ["Road", "Lanes", "Weather", "Time", "Flaps", "Close calls", "Stars"]
  expect tab.count(css(".walk-table tbody tr")) == 2
  expect line(tab, 1) == ["1", "2", "clear", "0:15", "3", "0", ""]
  expect line(tab, 2) == ["2", "2", "clear", final_score[0], "0", "3", "Not crossed"]
  expect tab.name_of(css(".walk-table .stars")) == "2 of 3 stars"

  // Road 1's chart would have flaps on it.
  expect tab.is_visible("The waves you caused on road 2") and tab.is_visible(css("#waves"))
  expect tab.texts(css(".plot .time")) == ["0:05", "0:10", "0:15"]
  for lane in ["Lane 1", "Lane 2"] {
    tab.click(role(:tab, lane))
    expect tab.count(css(".plot .flap-mark")) == 0
  }

  tab.click("All roads")
  expect tab.is_visible("Start") and tab.count(css(".roads .earned")) == 0
}

test "crossing road 9 ends the walk at the lake, with a line for all nine roads" {
  set_time_limit(4m)
  tab = open_menu()
  store_walk(tab, 7, road: 9, feathers: 4)
  continue_walk(tab)
  tab.resize(400, 300)
  _ = follow_tips(tab)
  expect tip(tab) == "The lake! All nine are home."
  [time, flaps, close_calls] = score(tab) else panic("the score is missing")
  tab.resize(1000, 600)
  tab.press("r")
  wait(3200ms)

  seconds = 160 + (time[2..].to_int() else 0)
  result = "9 roads in {clock_text(30 * seconds)}"
  expect tab.texts(css("dialog h2")) == ["All nine are home at the lake!"]
  expect tab.is_visible("Walk 7: {result}") and tab.count(css(".parade span")) == 9
  expect tab.texts(css(".walk-table td:nth-child(2)")).join(" ") == "2 2 3 3 2+2 2+3 4 3+2 3+3"
  expect tab.texts(css(".walk-table td:nth-child(3)")).join(" ")
    == "clear clear night clear fog clear night fog night"
  expect line(tab, 9) == ["9", "3+3", "night", time, flaps, close_calls, ""]
  expect tab.count(css(".walk-table .stars")) == 9 and tab.count(role(:tab)) == 6

  tab.resize(360, 640)
  table = tab.bounding_box(css(".walk-table table"))
  expect table.x + table.width <= 352.0 and not tab.overflows_horizontally(css(".report"))
  tab.press("escape")
  expect not tab.is_visible(css(".unfinished")) and best_shown(tab, 7) == "Best: {result}"
}

test "a continued walk's last screen has the roads that were crossed before it was saved" {
  set_time_limit(120s)
  tab = open_menu(road: 3, feathers: 1)
  continue_walk(tab)
  tab.key_down("up")
  wait(1s)
  tab.key_up("up")
  wait(5s)
  expect tab.texts(css("dialog h2")) == ["Out of feathers, and fast asleep"]
  expect tab.is_visible("Walk 7: 2 roads in 0:40")
  for road in [1, 2] {
    expect tab.name_of(css(".walk-table tr:nth-child({road}) .stars")) == "3 of 3 stars"
  }

  expect line(tab, 3) == ["3", "3", "night", "0:00", "0", "1", "Not crossed"]
  expect tab.texts(css("dialog h3")) == ["The waves you caused on road 3"]
}
