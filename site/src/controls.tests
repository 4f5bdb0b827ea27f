import test_tabs { BrowserTab, css, wait }

import ./helpers { follow_tips, open_game, score, tip }

with test_tabs

const too_close = "That driver came too near! All are safe, and flying back."

test "doing what the tips say gets all nine across" {
  set_time_limit(120s)
  tab = open_game()
  expect tab.name_of(css(".brood")) == "0 of 9 ducklings across"
  _ = follow_tips(tab)
  expect tab.name_of(css(".brood")) == "9 of 9 ducklings across"
  expect tab.count(css(".brood .across")) == 9
}

test "a key that's held through a close call doesn't cause another" {
  tab = open_game()
  tab.key_down("w")
  wait(900ms)
  expect tip(tab) == too_close
  for _ in 0..4 {
    tab.key_repeat("w")
    wait(1s)
  }

  expect tip(tab) != too_close and score(tab) == ["0:05", "0", "1"]
}

test "she walks to where the player clicks, and a close call makes her forget it" {
  tab = open_game()
  tab.point_at(css("#stage"), 660.0, 100.0)
  tab.pointer_down()
  tab.pointer_up()
  wait(5s)
  expect score(tab)[2] == "1"
}

test "each press is one flap, from the keys or the button, and takes one breath" {
  tab = open_game()
  expect tab.count(css(".breath .full")) == 3
  tab.key_down("space")
  wait(700ms)
  tab.key_repeat("space")
  tab.key_up("space")
  expect score(tab)[1] == "1" and tab.count(css(".breath .full")) == 2

  tab.click("Flap")
  wait(700ms)
  expect score(tab)[1] == "2" and tab.count(css(".breath .full")) == 1
  tab.press("space")
  expect score(tab)[1] == "3"
}

test "a right click neither leads her nor flaps" {
  tab = open_game()
  tab.point_at(css("#stage"), 660.0, 100.0)
  tab.right_click(css("#stage"))
  tab.right_click("Flap")
  wait(2s)
  expect score(tab) == ["0:02", "0", "0"]
}

test "the sound stays off after a reload, and Space doesn't press its button again" {
  tab = open_game()
  tab.click("Turn sound off")
  tab.press("space")
  expect score(tab)[1] == "1" and tab.is_visible("Turn sound on")

  tab.reload()
  tab.click("Start")
  expect tab.is_visible("Turn sound on")
  tab.press("m")
  expect tab.is_visible("Turn sound off")
}

// Whether the strip at the bottom shows a duck on the near bank, that far from the middle of the
// map.
fn is_duck_at(tab: BrowserTab, meters: F64) -> Bool {
  box = tab.bounding_box(css("#long-view"))
  color =
    tab.color_at(css("#long-view"), box.width * (170.0 + meters) / 250.0, box.height * 10.7 / 12.0)
  color.r > 200 and color.g > 200
}

// She starts 6 m from the middle, and waddles 3.45 m in a second.
test "she waddles along the edge while a key is held, and stops when it's let go" {
  tab = open_game()
  expect is_duck_at(tab, 6.0) and not is_duck_at(tab, -0.9)
  tab.key_down("left")
  wait(2s)
  tab.key_up("left")
  wait(1s)
  expect is_duck_at(tab, -0.9) and not is_duck_at(tab, -2.5)
}

test "in a tall window, the road is to her right" {
  tab = open_game()
  tab.resize(390, 800)
  tab.key_down("up")
  wait(1s)
  tab.key_up("up")
  expect score(tab)[2] == "0"
  tab.key_down("right")
  wait(1s)
  expect score(tab)[2] == "1"
}

// She's drawn at (667, 396), and a meter is 1000 / 48 pixels.
test "one finger leads her while another flaps, and a canceled touch stops leading" {
  tab = open_game()
  tab.finger_down(css("#stage"), 563.0, 396.0)
  tab.finger_down("Flap", 20.0, 20.0, finger: 2)
  tab.cancel_touch()
  expect score(tab)[1] == "1"
  wait(4s)
  expect is_duck_at(tab, 1.0) and not is_duck_at(tab, -0.5)
}
