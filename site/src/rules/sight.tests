import ./helpers { vehicle_at }
import ./vehicle { Kind }

const viewer = vehicle_at(0, lane: 1)

fn sees(x: Int, y: Int, pose: Pose, others: List<Vehicle> = []) -> Bool {
  can_see(viewer, Figure { x, y, pose }, others + [viewer], [], 30_000)
}

test "a driver sees ahead, but not behind, far to the side or past the weather" {
  expect sees(30_000, -500, :mother)
  expect not sees(30_001, -500, :mother)
  expect not sees(-100, 5400, :mother)
  expect not sees(2000, -500, :mother)
}

test "a car hides a duck until she flaps, and a van hides her even then" {
  expect not sees(20_000, -500, :mother, others: [vehicle_at(14_000)])
  expect sees(20_000, -500, :flapping_at([eye_of(viewer)]), others: [vehicle_at(14_000)])
  expect not sees(20_000, -500, :flapping_at([eye_of(viewer)]), others: [
    vehicle_at(14_000, kind: :van),
  ])
  expect sees(20_000, -500, :mother, others: [vehicle_at(5000, kind: :van)])
}

// The line from the seat to the duck crosses lane 0 about 9 m along the viewer's road.
test "an oncoming van hides a flap only where it really is, and an oncoming car doesn't" {
  flap = Figure { x: 20_000, y: -1800, pose: :flapping_at([eye_of(viewer)]) }
  expect not can_see(viewer, flap, [viewer], [vehicle_at(-8000, kind: :van)], 30_000)
  expect can_see(viewer, flap, [viewer], [vehicle_at(12_000, kind: :van)], 30_000)
  expect can_see(viewer, flap, [viewer], [vehicle_at(-8000)], 30_000)
}

test "a truck's hood hides a duckling, but not its mother" {
  truck = vehicle_at(0, kind: :truck)
  expect can_see(truck, Figure { x: 2000, y: 1800, pose: :mother }, [truck], [], 30_000)
  expect not can_see(truck, Figure { x: 2000, y: 1800, pose: :duckling }, [truck], [], 30_000)
  expect can_see(truck, Figure { x: 4000, y: 1800, pose: :duckling }, [truck], [], 30_000)
}

// A slow model of `hides`, which walks along the line of sight. The vehicle is grown by `slack`.
fn walk_meets(other: Vehicle, driver: Vehicle, duck: Figure, slack: Int) -> Bool {
  eye = driver.front - seat
  1001.any_below(step => {
    x = eye + (duck.x - eye) * step / 1000
    y = driver.y + (duck.y - driver.y) * step / 1000
    other.rear() - slack < x < other.front + slack
      and (y - other.y).abs() < other.kind.half_width + slack
  })
}

test "hiding agrees with a walk along the line of sight" (x: u8, y: u8, front: u8, from: i8) {
  driver = vehicle_at(Int(from) * 200, lane: each(0, 1, 2))
  duck = Figure { x: driver.front + Int(x) * 120, y: Int(y) * 60 - 2000, pose: :duckling }
  for lane in 0..3 {
    for kind in Kind.all {
      other = vehicle_at(driver.front + Int(front) * 120, lane: lane, kind: kind)
      if walk_meets(other, driver, duck, -50) { expect hides(other, driver, duck) }
      if not walk_meets(other, driver, duck, 50) { expect not hides(other, driver, duck) }
    }
  }
}
