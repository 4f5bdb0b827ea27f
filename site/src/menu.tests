import test_tabs { BrowserTab, css, role, wait }

import ./helpers { check_in_view, continue_walk, open_game, open_menu, score, store_walk }

with test_tabs

test "choosing a road shows its advice, and Start plays it from the beginning" {
  tab = open_menu()
  expect tab.texts(css(".roads small")) == ["2 lanes", "3 lanes", "4 lanes", "4 lanes", "6 lanes"]
  tab.click("Quarry Road")
  expect tab.has_text(css(".advice"), "truck")

  // By now, the game behind the menu has flapped.
  wait(4s)
  tab.click("Start")
  expect tab.texts(css("h1")) == ["Quarry Road"] and score(tab) == ["0:00", "0", "0"]
}

test "the Space that starts the game isn't a flap too" {
  tab = open_menu()
  tab.press("space")
  expect score(tab) == ["0:00", "0", "0"]
  tab.press("space")
  expect score(tab)[1] == "1"
}

test "the menu and the pause dialog both name the big flap" {
  tab = open_menu()
  expect tab.texts(css(".how b")).has("Big flap")
  tab.click("Start")
  tab.press("escape")
  expect tab.texts(css("dialog .how b")).has("Big flap")
  expect tab.texts(css("dialog dt")).has("Big flap") and tab.texts(css("dialog kbd")).has("F")
}

test "pausing stops the clock, and lets go of the keys" {
  tab = open_game()
  wait(1s)
  tab.key_down("up")
  tab.press("escape")
  tab.key_up("up")
  wait(3s)
  expect tab.is_visible(role(:dialog, "Paused")) and score(tab) == ["0:01", "0", "0"]

  tab.press("escape")
  wait(2s)
  expect not tab.is_visible(role(:dialog, "Paused")) and score(tab) == ["0:03", "0", "0"]
}

test "holding Escape pauses the game, and leaves it paused" {
  tab = open_game()
  tab.key_down("escape")
  wait(500ms)
  tab.key_repeat("escape")
  tab.key_up("escape")
  expect tab.is_visible(role(:dialog, "Paused"))
}

test "the pause dialog answers a new press of a key, and not one that was already down" {
  key = each("escape", "space", "enter")
  tab = open_game()
  tab.key_down(key)
  tab.hide()
  tab.show()
  for _ in 0..3 { tab.key_repeat(key) }
  tab.key_up(key)
  expect tab.is_visible(role(:dialog, "Paused"))
  tab.press(key)
  expect not tab.is_visible(role(:dialog, "Paused"))
}

test "leaving the tab pauses the game" {
  tab = open_game()
  tab.hide()
  tab.show()
  expect tab.is_visible(role(:dialog, "Paused"))
}

test "starting over clears the score, and Space flaps after the dialog has gone" {
  tab = open_game()
  tab.press("space")
  wait(1s)
  tab.click("Pause")
  tab.click("Start over")
  expect score(tab) == ["0:00", "0", "0"]

  tab.press("space")
  expect score(tab)[1] == "1" and not tab.is_visible(role(:dialog, "Paused"))
  tab.press("r")
  expect score(tab)[1] == "0"
}

test "the menu and the game fit a phone" {
  tab = open_menu()
  tab.resize(360, 640)
  start = tab.bounding_box("Start")
  expect start.y + start.height < 640.0 and not tab.overflows_horizontally(css(".menu"))
  tab.click("Start")
  expect not tab.overflows_horizontally(css(".top-bar"))
    and not tab.overflows_horizontally(css(".dock"))
}

// Whether all of the target is inside the card, and above the footer that lies over it.
fn is_uncovered(tab: BrowserTab, target: Str) -> Bool {
  box = tab.bounding_box(target)
  box.y >= tab.bounding_box(css(".menu")).y
    and box.y + box.height <= tab.bounding_box(css(".menu footer")).y
}

test "the menu opens with the name, the walks and Start in view, and scrolls to the rest" {
  set_time_limit(120s)
  (width, height) =
    each((390, 664), (375, 667), (360, 640), (390, 800), (1366, 650), (740, 360), (568, 320))
  tab = open_menu(width: width, height: height, road: 9)
  if each(false, true) {
    tab.press("enter")
    tab.press("escape")
    tab.click("All roads")
  }

  wait(200ms)
  wanted = [css("h1"), css(".unfinished"), css(".today")]
  expect wanted.all(target => is_uncovered(tab, target))
  check_in_view(tab, wanted + ["Start"], width, height)

  how_to = List.filled_by(4, index => css(".how li:nth-child({index + 1})"))
  var unseen = how_to + Level.all.map(level => "{level.title}")
  for _ in 0..8 {
    unseen.retain(target => not is_uncovered(tab, target))
    tab.scroll_by(css(".menu"), 0.0, 80.0)
  }

  expect unseen.is_empty()
}

fn check_opens_at_top(tab: BrowserTab, width: Int, height: Int) {
  wait(100ms)
  name = tab.bounding_box(css(".menu h1"))
  tab.scroll_by(css(".menu"), 0.0, -2000.0)
  expect tab.bounding_box(css(".menu h1")) == name and is_uncovered(tab, css(".menu h1"))
  check_in_view(tab, [css(".menu h1"), "Start"], width, height)
  expect tab.is_focused("Start")
  tab.scroll_by(css(".menu"), 0.0, 2000.0)
}

// These sizes are on both sides of each point where menu.css changes the layout.
test "at any size, however it's reached, the menu opens at its top, and Enter presses Start" {
  set_time_limit(120s)
  (width, height) = (each(320, 560, 561, 819, 820), each(300, 480, 481, 800))
  tab = open_menu(width: width, height: height, road: 9)
  check_opens_at_top(tab, width, height)
  tab.reload()
  check_opens_at_top(tab, width, height)

  tab.press("enter")
  tab.press("escape")
  tab.click("All roads")
  check_opens_at_top(tab, width, height)

  // Another tab takes over the walk.
  continue_walk(tab)
  store_walk(tab, 8, road: 1, feathers: 3)
  check_opens_at_top(tab, width, height)
}

test "the game that plays itself behind the menu earns no stars" {
  set_time_limit(2m)
  tab = open_menu()
  wait(20s)
  expect tab.count(css(".roads .star")) == 15 and tab.count(css(".roads .earned")) == 0
}

test "the menu shows what's saved for each road" {
  tab = open_menu()
  tab.store(:local, "records", `{"best":{"airport_run":{"stars":2,"ticks":1950}}}`)
  tab.reload()
  expect tab.texts(css(".roads time")) == ["1:05"]
  expect tab.name_of(css("[aria-label='Airport Run'] .stars")) == "2 of 3 stars"
}

test "clicking about at random breaks nothing" {
  set_time_limit(4m)
  tab = open_menu()
  tab.run_random_steps(40)
  expect tab.is_visible(css("#stage"))
}

test "F, R and M do nothing in the menu, or while the game is paused" {
  tab = open_menu()
  for key in ["f", "r", "m"] { tab.press(key) }
  tab.click("Start")
  wait(1200ms)
  expect score(tab) == ["0:01", "0", "0"] and tab.is_visible("Turn sound off")
  tab.press("escape")
  for key in ["f", "r", "m"] { tab.press(key) }
  tab.press("escape")
  expect score(tab) == ["0:01", "0", "0"] and tab.is_visible("Turn sound off")
}
