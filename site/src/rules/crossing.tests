import ./helpers { wait_for_target }

const north = Offset { y: 1000 }

fn play(edit crossing: Crossing, seconds: Int, way: Offset = Offset {}) -> List<Event> {
  var events = List<Event>()
  for _ in 0..seconds * ticks_per_second { events.append(crossing.advance(way)) }
  events
}

fn surprised_lanes(crossing: Crossing) -> List<Int> {
  vehicles = crossing.highway.roads[0].vehicles
  vehicles.filter(vehicle => vehicle.mood.surprise > 0).map(vehicle => Int(vehicle.lane)).sorted()
}

test "walking straight out is a close call, and the brood flutters back to the bank" {
  var crossing = Crossing(each(Level.all), 1)
  while crossing.phase == :walking { _ = crossing.advance(north) }
  expect crossing.phase == :fluttering and crossing.close_calls == 1
  expect not crossing.flap()

  _ = play(edit crossing, 3)
  expect crossing.phase == :walking and crossing.close_calls == 1
  expect crossing.brood.ducks.all(duck => duck.height == 0 and duck.spot.y == -1100)
}

test "a flap catches one driver's eye, and the next flap goes to the next lane" {
  var crossing = Crossing(:mill_lane, 1)
  wait_for_target(edit crossing)
  expect crossing.flap()
  expect crossing.advance(Offset {}) == [:caught_eye(0)]
  expect surprised_lanes(crossing) == [0]

  wait_for_target(edit crossing)
  expect crossing.flap()
  _ = crossing.advance(Offset {})
  expect surprised_lanes(crossing) == [0, 1] and crossing.flaps == 2
}

test "she has breath for three flaps, and gets one back every two seconds on the grass" {
  var crossing = Crossing(:airport_run, 1)
  for _ in 0..3 {
    while not crossing.flap() { _ = crossing.advance(Offset {}) }
  }

  _ = crossing.advance(Offset {})
  expect not crossing.flap() and crossing.flaps == 3
  _ = play(edit crossing, 2)
  expect crossing.flap()
}

test "the mother can't wander off the map" {
  var crossing = Crossing(:mill_lane, 1)
  _ = play(edit crossing, 15, way: Offset { x: 1000, y: -1000 })
  expect crossing.mother() == Spot { x: 28_000, y: -3000 }
}
