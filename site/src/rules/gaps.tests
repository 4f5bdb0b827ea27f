import ./brood { waddle }
import ./coach
import ./crossing { Crossing }
import ./driver { react }
import ./helpers { courses, wait_for_target }
import ./level { Level }
import ./players { take_tip }
import ./sight { Figure, Visibility, look, vehicle_ahead }
import ./units { Offset, lane_width, stride, takeoff_ticks, ticks_per_second }

test "left alone, the traffic never leaves a gap for even one duck to cross a lane" {
  set_time_limit(120s)
  var crossing = each(courses).start()
  ticks_to_cross = lane_width / waddle
  for _ in 0..60 {
    for _ in 0..ticks_per_second { _ = crossing.advance(Offset {}) }
    for road in crossing.highway.roads {
      for vehicle in road.vehicles {
        ahead = vehicle_ahead(vehicle, road.vehicles) else continue
        expect vehicle.gap_to(ahead) / stride(vehicle.speed) < ticks_to_cross
      }
    }

    expect coach.open_gaps(crossing).is_empty()
  }
}

// The gap that's nearest to the start of the road.
fn last_gap(crossing: Crossing) -> Gap {
  gaps_in(crossing.highway.roads[0], 0).first() else panic("the lane has no gap")
}

test "a flap opens gaps, and they ripple backward along the lane" {
  var crossing = Crossing(Level.mill_lane.layout(), each(1, 2, 3))
  wait_for_target(edit crossing)
  expect crossing.flap()
  for _ in 0..3 * ticks_per_second { _ = crossing.advance(Offset {}) }
  early = last_gap(crossing)
  for _ in 0..5 * ticks_per_second { _ = crossing.advance(Offset {}) }
  expect last_gap(crossing).to < early.from - 20 * meter
}

// Whether the driver, alone with a duck that stands there, ever comes near enough for a close call.
fn would_frighten(start: Vehicle, duck: Figure, visibility: Visibility) -> Bool {
  var driver = start
  for _ in 0..8 * ticks_per_second {
    (speed, mood) = react(driver, look(driver, [driver], [], [duck], visibility))
    driver = Vehicle { ..driver, front: driver.front + stride(speed), speed, mood }
    if driver.could_reach(duck.x, duck.y, takeoff_ticks) { return true }
  }

  false
}

// At this moment, a truck is coming through the fog at full speed, with a long hole ahead of it.
test "it isn't green where a truck would see a duckling too late, and lose it under the hood" {
  var crossing = Crossing(Level.marsh_causeway.layout(), 1)
  for tick in 0..=590 {
    if 186 <= tick < 400 and coach.tip(crossing) == :flap { _ = crossing.flap() }
    _ = crossing.advance(Offset {})
  }

  road = crossing.highway.roads[0]
  truck = road.vehicles.first_where(it => {
    it.kind == :truck
      and it.lane == 0
      and it.speed == it.cruise
      and it.front.abs() < 50_000
      and vehicle_ahead(it, road.vehicles) is some(ahead)
      and it.gap_to(ahead) > 21_000
  }) else panic("the truck isn't there")

  duckling = Figure { x: truck.front + 20_500, y: 1800, pose: :duckling }
  expect would_frighten(truck, duckling, 16_000)
  expect not gaps_in(road, 0).any(gap => gap.from <= duckling.x <= gap.to)
}

// Tries a duckling at the corners and the middle of the green, and returns how many gaps there
// were.
fn check_green(road: Road, lane: Lane) -> Int {
  gaps = gaps_in(road, lane)
  for gap in gaps {
    for place in [gap.from, (gap.from + gap.to) / 2, gap.to] {
      x = road.plan.heading.along(place)
      coming = road.vehicles.filter(it => it.lane == lane and it.is_settled() and it.rear() < x)
      driver = coming.max_by(it => it.front) else continue
      for side in [-1350, 0, 1350] {
        duckling = Figure { x, y: center_of(lane) + side, pose: :duckling }
        expect not would_frighten(driver, duckling, road.plan.visibility)
      }
    }
  }

  gaps.size
}

test "on every road, the next driver stops in time for a duckling anywhere on the green" {
  set_time_limit(120s)
  var crossing = Crossing(each(courses).layout, each(1, 2)), gaps = 0
  for tick in 0..40 * ticks_per_second {
    _ = take_tip(edit crossing)
    if tick % 60 != 0 { continue }
    for road in crossing.highway.roads {
      for lane in road.plan.first_lane..=road.plan.last_lane { gaps += check_green(road, lane) }
    }
  }

  expect gaps > 100
}
