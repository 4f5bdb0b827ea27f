import clock
import test_tabs { css, open_blank_tab, role, wait }

import ./helpers { open_menu, progress, score, start_walk }

with test_tabs

// It's three seconds before midnight on 8 January 2027 in Los Angeles, and the 9th in UTC.
test "the menu offers the walk of the player's own date, and the next one after midnight"
    with Clock = clock.FakeClock { ms: 1_799_481_597_000 } {
  set_time_limit(120s)
  tab = open_blank_tab()
  tab.set_time_zone("America/Los_Angeles")
  tab.set_frame_rate(10)
  tab.visit("/")
  expect tab.texts(css(".today strong")) == ["Today's walk, 20270108"]
  wait(4s)
  expect tab.texts(css(".today strong")) == ["Today's walk, 20270109"]
  tab.click(css(".today"))
  tab.press("escape")
  expect tab.has_text(role(:dialog), "Walk 20270109:")
}

test "a typed number starts that walk, on its first road and with three feathers" {
  tab = open_menu()
  start_walk(tab, 7)
  expect progress(tab) == "Road 1 of 9, 3 feathers" and score(tab) == ["0:00", "0", "0"]
  tab.press("space")
  expect score(tab)[1] == "1"
  tab.press("escape")
  expect progress(tab) == "Road 1 of 9, 3 feathers"
  expect tab.is_visible("Walk 7: 2 lanes in clear weather, with cars and vans. Par 2.")
}

test "anything else is refused with a message, and nothing starts" {
  tab = open_menu()
  for typed in ["0", "100000000", "12.5", "ducks", ""] {
    tab.type("Walk number", typed)
    tab.click("Walk it")
    expect tab.texts(role(:alert)) == ["Type a whole number from 1 to 99999999."]
    expect not tab.is_visible(css(".top-bar"))
    tab.type("Walk number", "7")
    expect not tab.is_visible(role(:alert))
  }
}

test "on a phone, today's walk is in view, and then so are the road and the feathers" {
  (width, height) = each((320, 568), (360, 640), (412, 800), (667, 375))
  tab = open_menu()
  tab.resize(width, height)
  today = tab.bounding_box(css(".today"))
  expect today.y + today.height < tab.bounding_box(css(".menu footer")).y
  tab.click(css(".today"))
  (shown, counts) = (tab.bounding_box(css(".progress")), tab.bounding_box(css(".score")))
  expect tab.is_visible("Road 1 of 9") and tab.is_visible(css(".feathers"))
  expect shown.x + shown.width <= counts.x and counts.x + counts.width <= F64(width)
}

test "in a low window, the pause dialog opens with the feathers in view" {
  tab = open_menu()
  start_walk(tab, 7)
  tab.resize(667, 375)
  tab.press("escape")
  shown = tab.bounding_box(css("dialog .progress"))
  expect shown.y > 0.0 and shown.y + shown.height < 375.0
}

test "typing the unfinished walk's own number asks first, and Escape keeps the walk" {
  tab = open_menu(road: 5, feathers: 2)
  tab.type("Walk number", " 007 ")
  tab.press("enter")
  expect tab.texts(css("dialog p"))
    == ["Walk 7 is on Road 5 of 9, with 2 feathers. Its best result will be kept."]
  expect tab.texts(css("dialog button")) == ["Keep it", "Start walk 7"]
  tab.press("escape")
  expect tab.count(css("dialog")) == 0
  expect tab.texts(css(".unfinished > *"))[..2]
    == ["Continue walk 7", "Road 5 of 9, with 2 feathers"]
}
