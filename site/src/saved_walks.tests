import test_tabs { BrowserTab, css, role, wait }

import ./helpers {
  best_shown, continue_walk, follow_tips, land, open_menu, progress, score, start_walk,
  step_into_traffic, store_walk, tip, wear_out_on_second_road,
}

with test_tabs

fn reload(tab: BrowserTab) {
  tab.reload()
  tab.set_frame_rate(10)
}

fn offer(tab: BrowserTab) -> List<Text> { tab.texts(css(".unfinished > *")) }

// On this walk's first road, lane changes open the second lane, so one flap can be enough.
test "a reload keeps the feathers and the road's score, so the stars count every try" {
  set_time_limit(4m)
  tab = open_menu()
  start_walk(tab, 23)
  step_into_traffic(tab)
  land(tab)
  tab.press("space")
  while score(tab)[0] != "0:20" { wait(500ms) }
  reload(tab)
  expect offer(tab) == ["Continue walk 23", "Road 1 of 9, with 2 feathers", "No road crossed yet"]
  continue_walk(tab)
  expect progress(tab) == "Road 1 of 9, 2 feathers" and score(tab) == ["0:20", "1", "1"]

  wait(200ms)
  _ = follow_tips(tab, most_flaps: 1)
  wait(3200ms)
  expect tab.texts(css(".awards li")) == ["Everyone across", "1 close call", "2 flaps, par 2"]
  expect tab.count(css(".awards .earned")) == 2 and progress(tab) == "Road 1 of 9, 2 feathers"

  // The chart goes by the road's clock.
  tab.click("Lane 1")
  expect tab.name_of(css(".plot .flap-mark")) == "Flap at 0:20"
}

test "no way of stopping undoes a flap or a close call, however soon it comes" {
  way = each("r", "Start over", "All roads", "reload")
  tab = open_menu()
  start_walk(tab, 7)
  wait(1s)
  step_into_traffic(tab)
  for flaps in ["0", "1"] {
    if flaps == "1" { tab.press("space") }
    match way {
      "r" => tab.press("r")
      "reload" => reload(tab)
      else => {
        tab.press("escape")
        tab.click(way)
      }
    }

    if way is "All roads" | "reload" { continue_walk(tab) }
    expect progress(tab) == "Road 1 of 9, 2 feathers" and score(tab) == ["0:01", flaps, "1"]
    expect not tip(tab).contains("flying back")
  }
}

test "a reload keeps a big flap that was made before the first tick" {
  tab = open_menu()
  start_walk(tab, 7)
  tab.press("f")
  expect score(tab) == ["0:00", "2", "0"] and tab.count(css(".breath .full")) == 1
  reload(tab)
  continue_walk(tab)
  expect progress(tab) == "Road 1 of 9, 3 feathers" and score(tab) == ["0:00", "2", "0"]
}

test "a reload during the last flight leaves no walk to continue, and keeps its result" {
  set_time_limit(4m)
  tab = open_menu()
  wear_out_on_second_road(tab)
  expect tip(tab).ends_with("flying back.")
  reload(tab)
  expect offer(tab).is_empty() and best_shown(tab, 7) == "Best: 1 road in 0:15"
  expect best_shown(tab, 8) == "No road crossed yet"
}

test "after a reload at a report, and a close call on Mill Lane, the walk goes on unharmed" {
  set_time_limit(4m)
  tab = open_menu()
  stars = `{"best":{"mill_lane":{"stars":2,"ticks":1950}}}`
  tab.store(:local, "records", stars)
  store_walk(tab, 7, road: 3, feathers: 2)
  continue_walk(tab)
  _ = follow_tips(tab)
  seconds = 40 + (score(tab)[0][2..].to_int() else 0)
  wait(3200ms)
  expect progress(tab) == "Road 3 of 9, 3 feathers"
  expect tab.is_visible("Next come 3 lanes in clear weather, with cars, vans and trucks. Par 3.")

  reload(tab)
  tab.click("Start")
  step_into_traffic(tab)
  tab.press("escape")
  tab.click("All roads")
  expect offer(tab)
    == ["Continue walk 7", "Road 4 of 9, with 3 feathers", "Best: 3 roads in 0:{seconds}"]
  continue_walk(tab)
  expect progress(tab) == "Road 4 of 9, 3 feathers" and score(tab) == ["0:00", "0", "0"]
  expect tab.stored(:local, "records") == stars
}

test "starting another walk asks first, even if Enter is held, and keeps the old one's best" {
  tab = open_menu()
  store_walk(tab, 20_270_108, road: 5, feathers: 1)
  tab.store(
    :local,
    "walk_records",
    `{"best":[[20270108,{"roads":4,"ticks":3900}],[20270301,{"roads":1,"ticks":450}]]}`,
  )
  expect tab.texts(css(".today > *")) == ["Today's walk, 20270301", "Best: 1 road in 0:15"]
  tab.type("Walk number", "8")
  tab.key_down("enter")
  for _ in 0..3 { tab.key_repeat("enter") }
  tab.key_up("enter")
  expect tab.is_visible(role(:heading, "Give up your walk?"))
  tab.click("Keep it")
  expect offer(tab)
    == ["Continue walk 20270108", "Road 5 of 9, with 1 feather", "Best: 4 roads in 2:10"]

  tab.click(css(".today"))
  tab.click("Start walk 20270301")
  expect progress(tab) == "Road 1 of 9, 3 feathers"
  reload(tab)
  expect offer(tab) == ["Continue walk 20270301", "Road 1 of 9, with 3 feathers"]
  expect best_shown(tab, 20_270_108) == "Best: 4 roads in 2:10"
}

test "a saved walk that can't be read is dropped, and the records are kept" {
  tab = open_menu()
  tab.store(:local, "records", `{"best":{"mill_lane":{"stars":2,"ticks":1950}}}`)
  tab.store(:local, "walk_records", `{"best":[[7,{"roads":4,"ticks":3900}]]}`)
  for (number, road, feathers) in [(0, 2, 3), (7, 10, 3), (7, 11, 3), (7, 2, 0), (7, 2, 6)] {
    store_walk(tab, number, road: road, feathers: feathers)
    reload(tab)
    expect offer(tab).is_empty()
  }

  for damaged in [`{"walk":{"number":7}}`, `{"walk":{"num`, "ducks"] {
    tab.store(:local, "walk", damaged)
    reload(tab)
    expect offer(tab).is_empty()
  }

  expect best_shown(tab, 7) == "Best: 4 roads in 2:10" and tab.texts(css(".roads time")) == ["1:05"]
  start_walk(tab, 7)
  reload(tab)
  expect offer(tab)[0] == "Continue walk 7"
}

test "a tab that has fallen behind can't bring back a feather, or a walk that has ended" {
  set_time_limit(120s)
  close_calls = each(1, 3)
  first = open_menu()
  start_walk(first, 7)
  first.press("escape")

  second = open_menu()
  continue_walk(second)
  for _ in 0..close_calls {
    land(second)
    step_into_traffic(second)
  }

  second.close()
  first.click(each("Resume", "Start over"))
  wait(1500ms)
  expect first.is_visible("That walk was played on or given up in another tab.")
  expect offer(first).get(1)
    == (if close_calls == 1 { some("Road 1 of 9, with 2 feathers") } else { none })
}

test "if two tabs play a walk at once, one of them leaves it" {
  set_time_limit(120s)
  first = open_menu()
  start_walk(first, 7)
  second = open_menu()
  continue_walk(second)
  wait(2500ms)
  expect [first, second].count(tab => tab.is_visible(css(".top-bar"))) == 1
}

test "a walk can be played even if the browser has no room to save it" {
  tab = open_menu()
  tab.set_storage_full(true)
  start_walk(tab, 7)
  step_into_traffic(tab)
  wait(2s)
  expect progress(tab) == "Road 1 of 9, 2 feathers"
}
