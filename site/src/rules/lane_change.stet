// When a driver moves over to the next lane.
import ./driver { stopping_distance }
import ./sight { Outlook, vehicle_ahead }
import ./units { Across, Lane, center_of, meter, stride }
import ./vehicle { Vehicle, most_drift }

// The least space that a driver leaves at each end when cutting in.
pub const merge_gap = 1200

// A driver who is this close to the vehicle ahead would like to be somewhere else.
const crowded_gap = 14 * meter

// Below this speed, there's no steering out of a queue.
const steering_speed = 2 * meter

// The lane that the driver heads for, out of `first..=last`.
pub fn choose_lane(
  driver: Vehicle,
  outlook: Outlook,
  traffic: [Vehicle],
  first: Lane,
  last: Lane,
) -> Lane {
  claim if result != driver.lane {
    first <= result <= last
      and (result - driver.lane).abs() == 1
      and driver.is_settled()
      and has_room(driver.placed_in(result), outlook, traffic)
  }

  ahead = outlook.ahead else return driver.lane
  if not wants_out(driver, ahead) { return driver.lane }

  for lane in [driver.lane + 1, driver.lane - 1] {
    if not first <= lane <= last { continue }
    there = driver.placed_in(lane)
    if has_room(there, outlook, traffic) and is_better(there, ahead, traffic) { return lane }
  }

  driver.lane
}

fn wants_out(driver: Vehicle, ahead: Vehicle) -> Bool {
  driver.is_restless
    and driver.is_settled()
    and driver.speed >= steering_speed
    and driver.mood.surprise == 0
    and driver.gap_to(ahead) < crowded_gap
}

// A lane is better if it has a much longer hole, or if it's moving much faster.
fn is_better(there: Vehicle, ahead: Vehicle, traffic: [Vehicle]) -> Bool {
  next = vehicle_ahead(there, traffic) else return false
  next.rear() > ahead.rear() + 12 * meter or next.speed > ahead.speed + 3 * meter
}

// Whether a vehicle would fit `there`, with nobody forced to brake harder than they safely can.
pub fn has_room(there: Vehicle, outlook: Outlook, traffic: [Vehicle]) -> Bool {
  claim if result {
    every other in traffic {
      not there.shares_path(other)
        or there.gap_to(other) >= merge_gap
        or other.gap_to(there) >= merge_gap
    }
  }

  claim if result {
    every duck in outlook.ducks { not there.heads_for(duck.y) }
  }

  not outlook.ducks.any(duck => there.heads_for(duck.y)) and traffic.all(other => {
    not there.shares_path(other) or can_follow(there, other) or can_follow(other, there)
  })
}

fn can_follow(behind: Vehicle, ahead: Vehicle) -> Bool {
  behind.gap_to(ahead) >= merge_gap + max(stopping_distance(behind) - stopping_distance(ahead), 0)
}

// Where a vehicle is after one more tick of sliding toward its lane.
pub fn drifted(vehicle: Vehicle) -> Across {
  step = (stride(vehicle.speed) / 2).clamp(most_drift / 4, most_drift)
  center_of(vehicle.lane).clamp(vehicle.y - step, vehicle.y + step)
}
