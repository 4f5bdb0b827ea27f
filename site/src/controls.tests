import test_tabs { BrowserTab, css, wait }

import ./draw/point { Point }
import ./helpers {
  Device, check_in_view, continue_walk, follow_tips, land, open_game, open_menu, progress, score,
  step_into_traffic, tip,
}

with test_tabs

const too_close = "That driver came too near! All are safe, and flying back."

test "doing what the tips say gets all nine across" {
  set_time_limit(120s)
  tab = open_game()
  expect tab.name_of(css(".brood")) == "0 of 9 ducklings across"
  _ = follow_tips(tab)
  expect tab.name_of(css(".brood")) == "9 of 9 ducklings across"
  expect tab.count(css(".brood .across")) == 9
}

test "from 3 m back the tip is to step up, whenever from her starting place it's to go" {
  set_time_limit(120s)
  is_far_back = each(true, false)
  tab = open_menu()
  tab.click("Start")
  if is_far_back { tab.key_down("down") }
  wait(1s)
  if is_far_back { tab.key_up("down") }
  wait(2500ms)
  tab.press("space")
  for tenth in 36..136 {
    wait(100ms)
    is_green = tenth is 69..=74 | 89..=91 | 106 | 107 | 121
    expect tip(tab).ends_with("Go!") == (is_green and not is_far_back)
    if is_green and is_far_back { expect tip(tab) == "Step up to the edge of the next lane." }
  }
}

test "a key that's held through a close call doesn't cause another" {
  tab = open_game()
  tab.key_down("w")
  wait(900ms)
  expect tip(tab) == too_close
  for _ in 0..4 {
    tab.key_repeat("w")
    wait(1s)
  }

  expect tip(tab) != too_close and score(tab) == ["0:05", "0", "1"]
}

test "she walks to where the player clicks, and a close call makes her forget it" {
  tab = open_game()
  tab.point_at(css("#stage"), 660.0, 100.0)
  tab.pointer_down()
  tab.pointer_up()
  wait(5s)
  expect score(tab)[2] == "1"
}

test "a double click on the road costs one feather, and a click after they land leads her again" {
  set_time_limit(120s)
  (width, device, key, far_side) = each(
    (1280, Device.mouse, "up", Point { x: 850.0, y: 200.0 }),
    (390, Device.finger, "right", Point { x: 330.0, y: 520.0 }),
  )
  is_held = each(false, true)
  tab = open_menu(width: width, height: 800, road: 2, feathers: 2)
  continue_walk(tab)
  tab.key_down(key)
  wait(200ms)
  tab.key_up(key)
  device.click(tab, far_side)
  wait(200ms)
  expect tip(tab) == too_close
  if is_held { device.press(tab, far_side) } else { device.click(tab, far_side) }
  wait(3s)
  expect progress(tab) == "Road 2 of 9, 1 feather" and score(tab) == ["0:03", "0", "1"]
  expect tip(tab) != too_close

  if is_held { device.lift(tab) }
  device.click(tab, far_side)
  wait(3s)
  expect progress(tab) == "Road 2 of 9, 0 feathers"
}

test "each press is one flap, from the keys or the button, and takes one breath" {
  tab = open_game()
  expect tab.count(css(".breath .full")) == 3
  tab.key_down("space")
  wait(700ms)
  tab.key_repeat("space")
  tab.key_up("space")
  expect score(tab)[1] == "1" and tab.count(css(".breath .full")) == 2

  tab.click("Flap")
  wait(700ms)
  expect score(tab)[1] == "2" and tab.count(css(".breath .full")) == 1
  tab.press("space")
  expect score(tab)[1] == "3"
}

test "a right click neither leads her nor flaps" {
  tab = open_game()
  tab.point_at(css("#stage"), 660.0, 100.0)
  tab.right_click(css("#stage"))
  tab.right_click("Flap")
  wait(2s)
  expect score(tab) == ["0:02", "0", "0"]
}

test "the sound stays off after a reload, and Space doesn't press its button again" {
  tab = open_game()
  tab.click("Turn sound off")
  tab.press("space")
  expect score(tab)[1] == "1" and tab.is_visible("Turn sound on")

  tab.reload()
  tab.click("Start")
  expect tab.is_visible("Turn sound on")
  tab.press("m")
  expect tab.is_visible("Turn sound off")
}

// Whether the strip at the bottom shows a duck on the near bank, that far from the middle of the
// map.
fn is_duck_at(tab: BrowserTab, meters: F64) -> Bool {
  box = tab.bounding_box(css("#long-view"))
  color =
    tab.color_at(css("#long-view"), box.width * (170.0 + meters) / 250.0, box.height * 10.7 / 12.0)
  color.r > 200 and color.g > 200
}

// She starts 6 m from the middle, and waddles 3.45 m in a second.
test "she waddles along the edge while a key is held, and stops when it's let go" {
  tab = open_game()
  expect is_duck_at(tab, 6.0) and not is_duck_at(tab, -0.9)
  tab.key_down("left")
  wait(2s)
  tab.key_up("left")
  wait(1s)
  expect is_duck_at(tab, -0.9) and not is_duck_at(tab, -2.5)
}

type Gesture = click | hold | drag

// A flight from the first lane takes a little over half a second.
test "no press that begins during a flight leads her, over the road or along the grass" {
  set_time_limit(120s)
  (device, gesture) = (each(Device.all), each(Gesture.all))
  (delay, place) = each((0ms, Point { x: 660.0, y: 100.0 }), (400ms, Point { x: 300.0, y: 396.0 }))
  tab = open_game()
  step_into_traffic(tab)
  wait(delay)
  expect tip(tab) == too_close
  device.press(tab, place)
  if gesture == :click { device.lift(tab) }
  land(tab)
  if gesture == :drag {
    if device == :mouse {
      tab.point_at(css("#stage"), 400.0, 100.0)
    } else {
      tab.finger_move(css("#stage"), 400.0, 100.0)
    }
  }

  wait(1500ms)
  expect score(tab)[2] == "1" and is_duck_at(tab, 6.0) and not is_duck_at(tab, 4.0)
}

test "a walking key that goes down during a flight leads her once they land, despite a click" {
  tab = open_game()
  step_into_traffic(tab)
  tab.key_down("left")
  Device.mouse.click(tab, Point { x: 660.0, y: 100.0 })
  land(tab)
  wait(2s)
  expect score(tab)[2] == "1" and is_duck_at(tab, -0.9)
}

test "in a tall window, the road is to her right" {
  tab = open_game()
  tab.resize(390, 800)
  tab.key_down("up")
  wait(1s)
  tab.key_up("up")
  expect score(tab)[2] == "0"
  tab.key_down("right")
  wait(1s)
  expect score(tab)[2] == "1"
}

// She's drawn at (667, 396), and a meter is 1000 / 48 pixels.
test "one finger leads her while another flaps, and a canceled touch stops leading" {
  tab = open_game()
  tab.finger_down(css("#stage"), 563.0, 396.0)
  tab.finger_down("Flap", 20.0, 20.0, finger: 2)
  tab.cancel_touch()
  expect score(tab)[1] == "1"
  wait(4s)
  expect is_duck_at(tab, 1.0) and not is_duck_at(tab, -0.5)
}

fn open_at_three_seconds() -> BrowserTab {
  tab = open_game()
  wait(2800ms)
  tab
}

fn is_big_flap_dimmed(tab: BrowserTab) -> Bool { tab.count(css(".flap.big.spent")) == 1 }

test "a flap and then a big one count as three, and leave no breath" {
  tab = open_at_three_seconds()
  tab.press("space")
  wait(100ms)
  tab.press("f")
  expect score(tab) == ["0:03", "3", "0"]
  wait(100ms)
  tab.press("space")
  expect score(tab) == ["0:03", "3", "0"]
}

test "Big flap is dimmed until she has the breath again, and holding F gives only one" {
  is_held = each(false, true)
  tab = open_at_three_seconds()
  expect not is_big_flap_dimmed(tab)
  tab.key_down("f")
  if not is_held { tab.key_up("f") }
  wait(1s)
  if is_held { tab.key_repeat("f") } else { tab.press("f") }
  tab.click("Big flap")
  expect is_big_flap_dimmed(tab) and score(tab) == ["0:04", "2", "0"]
  expect tab.count(css(".flap.spent")) == 1

  wait(2s)
  if is_held { tab.key_repeat("f") }
  expect not is_big_flap_dimmed(tab) and score(tab) == ["0:06", "2", "0"]
  tab.click("Big flap")
  expect score(tab)[1] == "4"
}

test "there's no big flap while the game is paused or the brood is flying back, or from Ctrl+F" {
  tab = open_game()
  tab.press("ctrl+f")
  tab.press("escape")
  tab.press("f")
  expect is_big_flap_dimmed(tab)
  tab.press("escape")
  expect not is_big_flap_dimmed(tab) and score(tab)[1] == "0"

  step_into_traffic(tab)
  tab.press("f")
  tab.click("Big flap")
  expect is_big_flap_dimmed(tab) and score(tab)[1] == "0"
  land(tab)
  expect not is_big_flap_dimmed(tab)
}

test "on a small screen, both buttons and the whole of a long tip are in view" {
  (width, height) = each((390, 800), (740, 360), (320, 568), (568, 320), (561, 800))
  tab = open_game()
  step_into_traffic(tab)
  tab.resize(width, height)
  expect tip(tab) == too_close
  check_in_view(tab, ["Flap", "Big flap", css(".tip")], width, height)
  (words, dock) = (tab.bounding_box(css(".tip")), tab.bounding_box(css(".dock")))
  expect words.y >= dock.y and words.y + words.height <= dock.y + dock.height
}

// A startled driver has a red badge, and these rows of pixels run through its top in each lane.
fn startled_lanes(tab: BrowserTab) -> List<Bool> {
  [326.0, 251.0].map(y => {
    46.any_below(step => {
      color = tab.color_at(css("#stage"), 300.0 + 8.0 * F64(step), y)
      (color.r, color.g, color.b) == (229, 65, 45)
    })
  })
}

test "on a phone, a tap on Big flap startles a driver in each lane, and doesn't send her walking" {
  set_time_limit(120s)
  (width, height) = each((390, 800), (740, 360))
  tab = open_at_three_seconds()
  expect startled_lanes(tab) == [false, false]
  tab.resize(width, height)
  tab.tap("Big flap")
  wait(500ms)

  // By now it's dimmed.
  tab.tap("Big flap")
  wait(500ms)
  tab.resize(1000, 600)
  wait(100ms)
  expect startled_lanes(tab) == [true, true]
  wait(2s)
  expect score(tab) == ["0:06", "2", "0"] and is_duck_at(tab, 6.0)
}
