import ./helpers { vehicle_at }
import ./sight { Figure, eye_of }

// Where the driver is after ten seconds with the same outlook.
fn after_a_while(start: Vehicle, outlook: Outlook) -> Vehicle {
  var driver = start
  for _ in 0..10 * ticks_per_second {
    (speed, mood) = react(driver, outlook)
    expect speed >= driver.speed - hardest_braking
    driver = Vehicle { ..driver, front: driver.front + stride(speed), speed, mood }
  }

  driver
}

test "on an open road, a driver gets up to cruising speed and stays there" {
  expect after_a_while(vehicle_at(0), Outlook {}).speed == 12_500
}

test "a driver pulls up behind a queue, with space for a duck to pass" {
  parked = vehicle_at(40_000)
  stopped = after_a_while(vehicle_at(0, speed: 12_500), Outlook { ahead: parked })
  expect stopped.speed == 0
  expect 2000 <= stopped.gap_to(parked) <= 3500
}

test "a driver takes a moment to pull away" {
  (_, mood) = react(vehicle_at(0), Outlook { ahead: vehicle_at(6600) })
  (speed, _) = react(Vehicle { ..vehicle_at(0), mood }, Outlook {})
  expect speed == 0
}

test "a driver stops short of a duck in the lane, and drives past one on the grass" {
  driver = vehicle_at(0, speed: 12_500)
  in_lane =
    after_a_while(driver, Outlook { ducks: [Figure { x: 20_000, y: 1800, pose: :duckling }] })
  expect in_lane.speed == 0 and 17_000 < in_lane.front < 19_000

  on_grass =
    after_a_while(driver, Outlook { ducks: [Figure { x: 20_000, y: -100, pose: :mother }] })
  expect on_grass.speed == 12_500
}

test "only the driver who is flapped at taps the brakes" {
  driver = vehicle_at(0, speed: 12_500)
  flap = Figure { x: 20_000, y: -500, pose: :flapping_at([eye_of(driver)]) }
  expect react(driver, Outlook { ducks: [flap] }).0 == 12_300
  expect react(Vehicle { ..driver, id: 7 }, Outlook { ducks: [flap] }).0 == 12_500
  expect react(driver.placed_in(3), Outlook { ducks: [flap] }).0 == 12_500
}

test "a taxi runs out of patience with ducks before a truck does, and nobody honks at a queue" {
  ducks = Outlook { ducks: [Figure { x: 1500, y: 1800, pose: :mother }] }
  expect after_a_while(vehicle_at(0, kind: :taxi), ducks).is_honking()
  expect not after_a_while(vehicle_at(0, kind: :truck), ducks).is_honking()
  expect not after_a_while(vehicle_at(0, kind: :taxi), Outlook { ahead: vehicle_at(6600) })
    .is_honking()
}
