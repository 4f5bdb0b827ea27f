import test_tabs { css, wait }

import ./helpers { follow_tips, open_game, score, tip }

with test_tabs

const too_close = "A close call! Everyone is safe, and flying back."

test "doing what the tips say gets all nine across" {
  set_time_limit(120s)
  tab = open_game()
  expect tab.name_of(css(".brood")) == "0 of 9 ducklings across"
  _ = follow_tips(tab)
  expect tab.name_of(css(".brood")) == "9 of 9 ducklings across"
  expect tab.count(css(".brood .across")) == 9
}

test "a key that's held through a close call doesn't cause another" {
  tab = open_game()
  tab.key_down("w")
  wait(900ms)
  expect tip(tab) == too_close
  for _ in 0..4 {
    tab.key_repeat("w")
    wait(1s)
  }

  expect tip(tab) != too_close and score(tab) == ["0:05", "0", "1"]
}

test "she walks to where the player clicks, and a close call makes her forget it" {
  tab = open_game()
  tab.point_at(css("#stage"), 660.0, 100.0)
  tab.pointer_down()
  tab.pointer_up()
  wait(5s)
  expect score(tab)[2] == "1"
}

test "each press is one flap, from the keys or the button, and takes one breath" {
  tab = open_game()
  expect tab.count(css(".breath .full")) == 3
  tab.key_down("space")
  wait(700ms)
  tab.key_repeat("space")
  tab.key_up("space")
  expect score(tab)[1] == "1" and tab.count(css(".breath .full")) == 2

  tab.click("Flap")
  wait(700ms)
  expect score(tab)[1] == "2" and tab.count(css(".breath .full")) == 1
  tab.press("space")
  expect score(tab)[1] == "3"
}

test "the sound stays off after a reload, and Space doesn't press its button again" {
  tab = open_game()
  tab.click("Turn sound off")
  tab.press("space")
  expect score(tab)[1] == "1" and tab.is_visible("Turn sound on")

  tab.reload()
  tab.click("Start")
  expect tab.is_visible("Turn sound on")
  tab.press("m")
  expect tab.is_visible("Turn sound off")
}
