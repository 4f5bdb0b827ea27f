import ./helpers { plan_with }

test "left alone, every lane stays full and nobody slows down" {
  var road = Road(plan_with(3), each(1, 2, 3))
  for _ in 0..60 * ticks_per_second {
    road.advance()
    expect road.vehicles.all(vehicle => vehicle.speed == vehicle.cruise)
  }

  for lane in 0..3 {
    expect road.vehicles.count(vehicle => vehicle.lane == lane) >= 14
  }
}
