// Whose eye an ordinary flap catches, and who can't see it.
import random

import ./autopilot
import ./crossing { Crossing }
import ./driver { tap_ticks }
import ./helpers { all_vehicles, courses, just_startled, on_map, wait_for_target }
import ./level { Level }
import ./players { take_tip }
import ./units { Offset, ticks_per_second }

fn surprised_lanes(crossing: Crossing) -> List<Int> {
  vehicles = crossing.highway.roads[0].vehicles
  vehicles.filter(vehicle => vehicle.mood.surprise > 0).map(vehicle => Int(vehicle.lane)).sorted()
}

test "a flap catches one driver's eye, and the next flap goes to the next lane" {
  var crossing = Crossing(Level.mill_lane.layout(), 1)
  wait_for_target(edit crossing)
  expect crossing.flap()
  expect crossing.advance(Offset {}) == [:caught_eye(0)]
  expect surprised_lanes(crossing) == [0]

  wait_for_target(edit crossing)
  expect crossing.flap()
  _ = crossing.advance(Offset {})
  expect surprised_lanes(crossing) == [0, 1] and crossing.flaps == 2
}

// Each carriageway numbers its own vehicles, and in these games two with the same id can see her.
test "a flap doesn't startle a second driver on the other carriageway" {
  first_flap = each(60, 135)
  var crossing = Crossing(Level.night_freeway.layout(), 1)
  for tick in 0..500 {
    _ = take_tip(edit crossing, may_flap: tick >= first_flap)
    expect just_startled(crossing) <= 1
  }

  expect crossing.flaps >= 2
}

// In these games, a van comes between the mother and the driver in the very tick that she flaps.
test "a flap goes on until a driver has really seen it" {
  first_flap = each(105, 150)
  var crossing = Crossing(Level.mill_lane.layout(), 1), caught = 0
  for tick in 0..300 {
    events = take_tip(edit crossing, may_flap: tick >= first_flap)
    eyes = events.count(event => event is :caught_eye(_))
    expect eyes == just_startled(crossing)
    caught += eyes
  }

  expect caught == 2 and crossing.flaps == 2
}

// Walks over the map from the driver's seat to the mother, to see whether any van or truck is in
// the way. Each of them is grown by `slack`.
pub fn is_screened(crossing: Crossing, driver: Vehicle, slack: Int) -> Bool {
  (eye, mother) = (on_map(crossing, driver, driver.front - 1400), crossing.mother())
  all_vehicles(crossing).any(other => {
    other.kind.is_tall
      and other.front.abs() < 70_000
      and other != driver
      and 401.any_below(step => {
        x = on_map(crossing, other, eye + (mother.x - eye) * step / 400)
        y = driver.y + (mother.y - driver.y) * step / 400
        other.rear() - slack < x < other.front + slack
          and (y - other.y).abs() < other.kind.half_width + slack
      })
  })
}

// She stops the three near lanes from the bank, and then flaps at the far side.
test "a van or a truck hides her flap from the other carriageway too" {
  var crossing = Crossing(Level.night_freeway.layout(), 1)
  for _ in 0..145 {
    if target(crossing.highway, crossing.mother()) is some((0, _)) { _ = crossing.flap() }
    _ = crossing.advance(Offset {})
  }

  expect crossing.flap()
  while crossing.flapping > 0 {
    before = copy crossing
    _ = crossing.advance(Offset {})
    expect not all_vehicles(crossing).any(driver => {
      driver.mood.surprise == tap_ticks
        and is_screened(before, driver, -100)
        and is_screened(crossing, driver, -100)
    })
  }
}

// Whether she's well within that driver's view, and far enough off for a glance.
pub fn is_in_plain_view(crossing: Crossing, driver: Vehicle) -> Bool {
  distance = on_map(crossing, driver, crossing.mother().x) - driver.front
  7000 <= distance <= crossing.layout.weather.visibility
    and (crossing.mother().y - driver.y).abs() <= distance
    and not is_screened(crossing, driver, 100)
}

// The eye marks someone who can see her, and nobody nearer in their lane is passed over.
fn check_eye(crossing: Crossing) {
  (_, driver) = target(crossing.highway, crossing.mother()) else return
  expect not is_screened(crossing, driver, -100)
  for other in all_vehicles(crossing) {
    if other.lane == driver.lane and other.front > driver.front {
      expect not is_in_plain_view(crossing, other)
    }
  }
}

test "wherever she flaps from, it's at the nearest driver with a clear view over the whole map" {
  set_time_limit(120s)
  seed = each(0..3)
  var rng = random.new(seed), crossing = Crossing(each(courses).layout, seed)
  var way = Offset {}, startled = 0
  for _ in 0..30 * ticks_per_second {
    if rng.chance(0.05) {
      way = Offset { x: rng.between(-1000, 1000), y: rng.between(-300, 100) }
    }

    if target(crossing.highway, crossing.mother()) is not none { _ = crossing.flap() }
    check_eye(crossing)

    // Drivers take turns within a tick, so a view counts as blocked if it is at both ends of one.
    before = copy crossing
    step = if crossing.ticks > 15 * ticks_per_second { autopilot.way(crossing) } else { way }
    _ = crossing.advance(step)
    for driver in all_vehicles(crossing) {
      if driver.mood.surprise != tap_ticks { continue }
      startled += 1
      expect not (is_screened(before, driver, -100) and is_screened(crossing, driver, -100))
    }
  }

  expect startled >= 2
}
