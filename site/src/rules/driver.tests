import ./helpers { vehicle_at }

// Where the driver is after ten seconds with the same outlook.
fn after_a_while(start: Vehicle, outlook: Outlook) -> Vehicle {
  var driver = start
  for _ in 0..10 * ticks_per_second {
    (speed, mood) = react(driver, outlook)
    expect speed >= driver.speed - hardest_braking
    driver = Vehicle { ..driver, front: driver.front + stride(speed), speed, mood }
  }

  driver
}

test "on an open road, a driver gets up to cruising speed and stays there" {
  expect after_a_while(vehicle_at(0), Outlook {}).speed == 12_500
}

test "a driver pulls up behind a queue, with space for a duck to pass" {
  parked = vehicle_at(40_000)
  stopped = after_a_while(vehicle_at(0, speed: 12_500), Outlook { ahead: parked })
  expect stopped.speed == 0
  expect 2000 <= stopped.gap_to(parked) <= 3500
}

test "a driver takes a moment to pull away" {
  (_, mood) = react(vehicle_at(0), Outlook { ahead: vehicle_at(6600) })
  (speed, _) = react(Vehicle { ..vehicle_at(0), mood }, Outlook {})
  expect speed == 0
}
