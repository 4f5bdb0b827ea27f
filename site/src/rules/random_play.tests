// What has to hold after any tick: the blame is fair, brakes are enough, and every flight ends.
import random

import ./crossing { Crossing, Event, FlapSize }
import ./driver { hardest_braking }
import ./helpers { all_vehicles, courses, just_startled, on_map }
import ./layout { Layout }
import ./units { Offset, ticks_per_second }

// The one vehicle that's blamed is honking, or has a duck just ahead of it or at its side.
fn check_blame(crossing: Crossing, events: [Event]) {
  blamed = crossing.fright else panic("nobody is blamed")
  [vehicle] = all_vehicles(crossing).filter(it => {
    it.id == blamed.id and (it.lane < crossing.layout.near_lanes) == (blamed.heading == :east)
  }) else panic("the vehicle isn't there")

  expect (blamed.cause == :horn) == events.has(:horn)
  expect if blamed.cause == :horn {
    vehicle.is_honking()
  } else {
    crossing.brood.ducks.any(duck => {
      x = on_map(crossing, vehicle, duck.spot.x)
      vehicle.rear() - 400 <= x <= vehicle.front + 600 + vehicle.speed / 4
        and (duck.spot.y - vehicle.y).abs() <= 2000
    })
  }
}

// Wanders about, mostly toward the river, and checks after every tick what no claim covers.
fn play_at_random(layout: Layout, seed: Int, size: FlapSize = :ordinary) {
  var rng = random.new(seed)
  var crossing = Crossing(layout, seed)
  var way = Offset {}
  var ticks_aloft = 0
  for _ in 0..40 * ticks_per_second {
    if rng.chance(0.1) {
      way = Offset { x: rng.between(-1000, 1000), y: rng.between(-500, 1000) }
    }

    if rng.chance(0.03) { _ = crossing.flap(size: size) }
    speeds = crossing.highway.roads.map(road => Map.of(road.vehicles, it => (it.id, it.speed)))
    events = crossing.advance(way)
    if events.any(event => event is :close_call(_) | :horn) { check_blame(crossing, events) }
    for index, road in crossing.highway.roads {
      for vehicle in road.vehicles {
        expect (speeds[index].get(vehicle.id) else 0) - vehicle.speed <= hardest_braking
      }
    }

    expect just_startled(crossing) == events.count(event => event is :caught_eye(_))
    ticks_aloft = if crossing.phase == :fluttering { ticks_aloft + 1 } else { 0 }
    expect ticks_aloft <= 5 * ticks_per_second
  }
}

test "in random play, brakes are enough, a flap startles one driver, and every flight ends" {
  set_time_limit(120s)
  play_at_random(each(courses).layout, each(0..3))
}

test "in random play with big flaps, brakes are still enough, and every flight ends" {
  set_time_limit(120s)
  play_at_random(each(courses).layout, each(0..2), size: :big)
}
