// What a driver knows of the world.
import ./units { Across, Along, Lane, lane_width, meter }
import ./vehicle { Vehicle }

// How far the weather lets a driver see.
pub type Visibility = Int where 0 <= it <= 100 * meter

// A driver whom a flap is aimed at. Each carriageway numbers its own vehicles, so an id alone could
// be someone's on the other side too.
pub data Eye { id: Int, lane: Lane }

pub fn eye_of(driver: Vehicle) -> Eye { Eye { id: driver.id, lane: driver.lane } }

pub type Pose = duckling | mother | flapping_at(List<Eye>)

pub fn Pose.is_aimed_at(self, driver: Vehicle) -> Bool {
  claim result
    == (self is :flapping_at(eyes)
      and any eye in eyes { eye.id == driver.id and eye.lane == driver.lane })

  self is :flapping_at(eyes) and eyes.has(eye_of(driver))
}

// A duck, as it looks from a road.
pub data Figure { x: Along, y: Across, pose: Pose }

pub data Outlook {
  ahead: Vehicle? = none,
  // A driver who is between two lanes has a vehicle ahead in each, and this is the farther one.
  also_ahead: Vehicle? = none,
  ducks: List<Figure> = [],
}

// How far behind the front bumper the driver sits.
pub const seat = 1400

// `oncoming` is the traffic on the other carriageway, which can only get in the way of the view.
pub fn look(
  viewer: Vehicle,
  traffic: [Vehicle],
  oncoming: [Vehicle],
  ducks: [Figure],
  visibility: Visibility,
) -> Outlook {
  claim result.ahead == vehicle_ahead(viewer, traffic)
  claim result.ducks == ducks.filter(duck => can_see(viewer, duck, traffic, oncoming, visibility))

  // Only a driver who is changing lanes minds a second vehicle. It's a real one, and the nearest
  // ahead in its lane, even counting those that are halfway into that lane or out of it.
  claim if result.also_ahead is some(second) {
    not viewer.is_settled()
      and traffic.has(second)
      and viewer.is_behind(second)
      and every other in traffic {
        is_in_its_lane = other.lane == second.lane or other.shares_path(second)
        if viewer.is_behind(other) and is_in_its_lane { second.rear() <= other.rear() }
      }
  }

  ahead = vehicle_ahead(viewer, traffic)
  Outlook {
    ahead,
    also_ahead: ahead_in_other_lane(viewer, ahead, traffic),
    ducks: ducks.filter(duck => can_see(viewer, duck, traffic, oncoming, visibility)),
  }
}

pub fn vehicle_ahead(viewer: Vehicle, traffic: [Vehicle]) -> Vehicle? {
  claim (result is none) == not traffic.any(other => viewer.is_behind(other))
  claim if result is some(ahead) {
    traffic.has(ahead) and viewer.is_behind(ahead) and every other in traffic {
      if viewer.is_behind(other) { ahead.rear() <= other.rear() }
    }
  }

  var nearest: Vehicle? = none
  for other in traffic {
    if not viewer.is_behind(other) { continue }
    if nearest is some(found) and found.rear() <= other.rear() { continue }
    nearest = other
  }

  nearest
}

fn ahead_in_other_lane(viewer: Vehicle, ahead: Vehicle?, traffic: [Vehicle]) -> Vehicle? {
  if viewer.is_settled() { return none }
  nearest = try ahead
  second = try vehicle_ahead(viewer, traffic.filter(other => not other.shares_path(nearest)))

  // That left out anyone who straddles both lanes, and they may be in between.
  is_beyond_another = traffic.any(other => {
    viewer.is_behind(other) and other.shares_path(second) and other.rear() < second.rear()
  })

  if is_beyond_another { none } else { second }
}

pub fn can_see(
  viewer: Vehicle,
  duck: Figure,
  traffic: [Vehicle],
  oncoming: [Vehicle],
  visibility: Visibility,
) -> Bool {
  // Nobody sees a duck that's behind them, lost in the weather or hidden by another vehicle.
  claim if result { viewer.front <= duck.x <= viewer.front + visibility }
  claim if result {
    every other in traffic { other.id == viewer.id or not hides(other, viewer, duck) }
  }

  claim if result {
    every other in oncoming { not oncoming_hides(other, viewer, duck) }
  }

  // Nobody misses a duck that's in their lane, past any hood, with no vehicle on the way to it.
  spec is_road_open = every other in traffic {
    other.id == viewer.id or other.front <= viewer.front - seat or other.rear() >= duck.x
  }

  spec is_oncoming_aside = every other in oncoming { (other.y - viewer.y).abs() >= lane_width }
  claim if is_road_open and is_oncoming_aside and (duck.y - viewer.y).abs() <= 1800 {
    if viewer.front + 3200 <= duck.x <= viewer.front + visibility { result }
  }

  is_in_view(viewer, duck, visibility)
    and not traffic.any(other => other.id != viewer.id and hides(other, viewer, duck))
    and not oncoming.any(other => oncoming_hides(other, viewer, duck))
}

// The view spreads out through the windshield, at 45 degrees to each side.
fn is_in_view(viewer: Vehicle, duck: Figure, visibility: Visibility) -> Bool {
  distance = duck.x - viewer.front
  nearest = if duck.pose == :duckling { viewer.kind.blind_spot() } else { 0 }
  nearest <= distance <= visibility and (duck.y - viewer.y).abs() <= distance + 2 * seat
}

fn hides(other: Vehicle, viewer: Vehicle, duck: Figure) -> Bool {
  is_in_line(other, other.rear(), other.front, viewer, duck)
}

// An oncoming vehicle's place is measured the other way along the road.
fn oncoming_hides(other: Vehicle, viewer: Vehicle, duck: Figure) -> Bool {
  is_in_line(other, -other.front, -other.rear(), viewer, duck)
}

// Whether the line from the driver's seat to the duck passes through the other vehicle, which
// stretches from `near` to `far` along the driver's road.
fn is_in_line(other: Vehicle, near: Int, far: Int, viewer: Vehicle, duck: Figure) -> Bool {
  // A flapping duck leaps high enough to be seen over a car.
  if duck.pose is :flapping_at(_) and not other.kind.is_tall { return false }

  eye = viewer.front - seat
  (from, to) = (max(near, eye), min(far, duck.x))
  if from >= to { return false }

  // How far to the side the line is at each end of the vehicle. To keep these whole, they and the
  // vehicle's sides are all multiplied by the line's run.
  run = duck.x - eye
  (start, end) = ((from - eye) * (duck.y - viewer.y), (to - eye) * (duck.y - viewer.y))
  min(start, end) < (other.y + other.kind.half_width - viewer.y) * run
    and max(start, end) > (other.y - other.kind.half_width - viewer.y) * run
}
