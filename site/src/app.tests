import test_tabs { BrowserTab, css, wait }

import ./helpers { continue_walk, open_game, open_menu, score, store_walk, tip }
import ./rules/crossing { Crossing }
import ./rules/level { Level }
import ./rules/units { Offset }
import ./rules/vehicle { Vehicle }

with test_tabs

test "the picture has a meadow at the bottom and a river at the top" {
  tab = open_game()
  meadow = tab.color_at(css("#stage"), 500.0, 420.0)
  expect meadow.g > meadow.r and meadow.g > meadow.b
  river = tab.color_at(css("#stage"), 500.0, 70.0)
  expect river.b > river.g > river.r
}

// On the first road, a meter is 1000 / 48 pixels. The mother starts 8 m right of the middle, at
// x = 667, and this is the near lane's edge of the strip that's painted when it's safe.
fn is_green_ahead(tab: BrowserTab) -> Bool {
  color = tab.color_at(css("#stage"), 667.0, 361.0)
  color.g > color.r + 60 and color.g > color.b + 40
}

test "the lane ahead is painted green when the tip says to go, and not before" {
  set_time_limit(120s)
  tab = open_game()
  expect not is_green_ahead(tab)
  tab.press("space")
  for _ in 0..100 {
    if tip(tab).ends_with("Go!") { break }
    wait(100ms)
  }

  expect tip(tab) == "The next lane is green here. Go!" and is_green_ahead(tab)
}

// How many of some points along a lane of the strip are red. The near lane's middle is 4.2 m
// up a strip that's 12 m deep, and the mother is 70% of the way along it.
fn reds_in_long_view(tab: BrowserTab, meters_up: F64, from: F64) -> Int {
  box = tab.bounding_box(css("#long-view"))
  List.filled_by(16, index => from + 0.01 * F64(index)).count(along => {
    color =
      tab.color_at(css("#long-view"), along * box.width, box.height * (1.0 - meters_up / 12.0))
    color.r > 220 and color.g < 90
  })
}

test "the strip shows a jam in the lane that was flapped at, behind the ducks and not past them" {
  set_time_limit(120s)
  tab = open_game()
  expect reds_in_long_view(tab, 4.2, 0.42) == 0
  tab.press("space")
  wait(8s)
  expect reds_in_long_view(tab, 4.2, 0.42) >= 4
  expect reds_in_long_view(tab, 4.2, 0.8) == 0
}

test "the night is dark, and the fog is pale" {
  tab = open_menu()
  tab.click("Night Freeway")
  wait(200ms)
  night = tab.color_at(css("#stage"), 990.0, 590.0)
  expect night.r + night.g + night.b < 250

  tab.click("Marsh Causeway")
  wait(200ms)
  fog = tab.color_at(css("#stage"), 990.0, 590.0)
  expect fog.r + fog.g + fog.b > 450
}

test "night and fog look the same on a walk" {
  (road, is_night) = each((3, true), (5, false))
  tab = open_menu()
  store_walk(tab, 7, road: road, feathers: 3)
  continue_walk(tab)
  wait(200ms)
  color = tab.color_at(css("#stage"), 990.0, 590.0)
  brightness = color.r + color.g + color.b
  expect if is_night { brightness < 250 } else { brightness > 450 }
}

// The eye's badge is yellow, and this row of pixels runs through its top in the near lane.
fn is_eye_in_near_lane(tab: BrowserTab) -> Bool {
  46.any_below(step => {
    color = tab.color_at(css("#stage"), 160.0 + 8.0 * F64(step), 326.0)
    (color.r, color.g, color.b) == (255, 210, 61)
  })
}

test "an eye marks the driver whom a flap would catch, until she has" {
  set_time_limit(120s)
  tab = open_game()
  expect tip(tab) == "A driver can see you. Flap!" and is_eye_in_near_lane(tab)
  tab.press("space")
  wait(200ms)
  expect not is_eye_in_near_lane(tab)
}

// Plays a tenth of a second on the page, and the same on the rules.
fn play_both(tab: BrowserTab, edit crossing: Crossing, is_walking: Bool = false) {
  if is_walking { tab.key_down("up") }
  wait(100ms)
  if is_walking { tab.key_up("up") }
  for _ in 0..3 {
    _ = crossing.advance(Offset { y: if is_walking { 1000 } else { 0 } })
  }
}

fn open_both() -> (BrowserTab, Crossing) {
  var crossing = Crossing(Level.mill_lane.layout(), 1)
  for _ in 0..6 { _ = crossing.advance(Offset {}) }
  (open_game(), crossing)
}

// The ids of the near lane's vehicles that have a ring along their far side.
fn ringed(tab: BrowserTab, crossing: Crossing) -> List<Int> {
  shown =
    crossing.highway.roads[0].vehicles.filter(it => it.lane == 0 and -20_000 < it.front < 22_000)
  shown
    .filter(it => {
      x = 542.0 + F64(it.front - it.kind.length / 2) / 48.0
      color = tab.color_at(css("#stage"), x, 373.0 - F64(it.y + it.kind.half_width + 700) / 48.0)
      (color.r, color.g, color.b) == (255, 45, 85)
    })
    .map(it => it.id)
}

// The near lane's last vehicle that hasn't yet reached the mother.
fn next_to_come(crossing: Crossing) -> Vehicle {
  coming = crossing.highway.roads[0].vehicles.filter(it => it.lane == 0 and it.front < 6000)
  coming.max_by(it => it.front) else panic("the lane is empty")
}

fn check_ring_until_landed(tab: BrowserTab, edit crossing: Crossing, id: Int, said: Str) {
  expect crossing.phase == :fluttering and score(tab)[2] == "1"
  while crossing.phase == :fluttering {
    expect tip(tab) == said and ringed(tab, crossing) == [id]
    play_both(tab, edit crossing)
  }

  expect tip(tab) != said and ringed(tab, crossing).is_empty()
}

test "a car that she steps in front of is ringed until they land, and the tip says why" {
  set_time_limit(120s)
  var (tab, crossing) = open_both()
  for _ in 0..3 { play_both(tab, edit crossing, is_walking: true) }
  while not 0 < next_to_come(crossing).front < 1500 { play_both(tab, edit crossing) }
  car = next_to_come(crossing)
  expect car.speed > 0 and ringed(tab, crossing).is_empty()
  while crossing.phase == :walking { play_both(tab, edit crossing, is_walking: true) }
  said = "That driver came too near! All are safe, and flying back."
  check_ring_until_landed(tab, edit crossing, car.id, said)
}

test "a driver who is kept waiting is ringed, and the tip names the horn" {
  set_time_limit(120s)
  var (tab, crossing) = open_both()
  tab.press("space")
  expect crossing.flap()
  while not tip(tab).ends_with("Go!") { play_both(tab, edit crossing) }
  while crossing.mother().y < 1500 { play_both(tab, edit crossing, is_walking: true) }
  for _ in 0..30 { play_both(tab, edit crossing) }
  driver = next_to_come(crossing)
  expect driver.speed == 0
  while crossing.phase == :walking { play_both(tab, edit crossing) }
  said = "That driver sounded the horn! All are safe, and flying back."
  check_ring_until_landed(tab, edit crossing, driver.id, said)
}

// Whether a white ring crosses the meadow more than 6 m to her left.
fn is_ring_far_out(tab: BrowserTab) -> Bool {
  70.any_below(step => {
    color = tab.color_at(css("#stage"), 540.0 - 3.0 * F64(step), 396.0)
    color.r > 240 and color.b > 240
  })
}

test "a big flap's rings go out farther than an ordinary one's" {
  set_time_limit(120s)
  key = each("space", "f")
  tab = open_game()
  tab.press(key)
  wait(300ms)
  expect is_ring_far_out(tab) == (key == "f")
}
