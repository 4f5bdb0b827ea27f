import ./helpers { plan_with }

test "left alone, every lane stays full and nobody slows down" {
  var road = Road(plan_with(3), each(1, 2, 3))
  for _ in 0..60 * ticks_per_second {
    road.advance([], [])
    expect road.vehicles.all(vehicle => vehicle.speed == vehicle.cruise)
  }

  for lane in 0..3 {
    expect road.vehicles.count(vehicle => vehicle.lane == lane) >= 14
  }
}

fn flap_at(driver: Vehicle) -> Figure {
  Figure { x: 0, y: -500, pose: :flapping_at([sight.eye_of(driver)]) }
}

// A flap from the bank at a driver in the near lane, or nothing if none of them can see it.
fn flap(road: Road) -> List<Figure> {
  watching = road.vehicles.filter(vehicle => {
    vehicle.lane == 0 and sight.can_see(vehicle, flap_at(vehicle), road.vehicles, [], 30 * meter)
  })

  target = watching.max_by(vehicle => vehicle.front) else return []
  [flap_at(target)]
}

fn tap(edit road: Road) {
  while flap(road).is_empty() { road.advance([], []) }
  ducks = flap(road)
  road.advance([], ducks)
}

// The middle of the near lane's standing traffic.
fn jam_center(road: Road) -> Int {
  standing = road.vehicles.filter(vehicle => vehicle.lane == 0 and vehicle.speed == 0)
  expect standing.size >= 2
  standing.sum(vehicle => vehicle.front) / standing.size
}

test "one tap of the brakes grows into a jam, which travels backward and then clears" {
  var road = Road(plan_with(1), each(1, 2, 3))
  tap(edit road)
  for _ in 0..7 * ticks_per_second { road.advance([], []) }
  early = jam_center(road)
  for _ in 0..6 * ticks_per_second { road.advance([], []) }
  expect jam_center(road) < early - 30 * meter

  for _ in 0..60 * ticks_per_second { road.advance([], []) }
  expect road.vehicles.all(vehicle => vehicle.speed > 10 * meter)
}

test "in a jam, nobody has to stop harder than brakes can" {
  var road = Road(plan_with(3), each(1, 2, 3))
  for tick in 0..60 * ticks_per_second {
    speeds = Map.of(road.vehicles, vehicle => (vehicle.id, vehicle.speed))
    ducks = if tick % 450 < 30 { flap(road) } else { [] }
    road.advance([], ducks)
    for vehicle in road.vehicles {
      if speeds.get(vehicle.id) is some(before) {
        expect before - vehicle.speed <= driver.hardest_braking
      }
    }
  }
}

fn has_hole(road: Road, lane: Lane) -> Bool {
  road.vehicles.any(vehicle => {
    ahead = sight.vehicle_ahead(vehicle, road.vehicles) else return false
    vehicle.lane == lane and vehicle.gap_to(ahead) > 16 * meter
  })
}

test "more often than not, lane changes after a tap open a hole in the next lane" {
  var opened = 0
  for seed in 0..10 {
    var road = Road(plan_with(2), seed)
    expect not has_hole(road, 1)
    tap(edit road)

    // A hole drives off the end of the road in a few seconds, so look for one all along.
    for _ in 0..15 * ticks_per_second {
      road.advance([], [])
      if has_hole(road, 1) {
        opened += 1
        break
      }
    }
  }

  expect opened > 5
}
