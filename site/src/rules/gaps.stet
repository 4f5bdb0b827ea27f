// The stretches of each lane where a duck could step out, which the page paints green.
import ./driver { stopping_distance }
import ./road { Road, exit }
import ./sight { Visibility }
import ./units { Lane, center_of, meter, stride }
import ./vehicle { Vehicle, duck_radius }

// `from` and `to` are places on the map, with `from` the smaller.
pub data Gap { lane: Lane, from: Int, to: Int }

// Anything narrower is too fiddly to aim for.
const narrowest = 700

pub fn gaps_in(road: Road, lane: Lane) -> List<Gap> {
  in_lane = road.vehicles.filter(vehicle => vehicle.heads_for(center_of(lane)))
  queue = in_lane.sorted_by(vehicle => vehicle.front)

  var gaps = List<Gap>()
  for place, behind in queue {
    start = behind.front + room_needed_by(behind)
    var end = (queue.get(place + 1)?.rear() else exit) - 2 * duck_radius
    if outruns_sight(behind, road.plan.visibility) {
      end = min(end, behind.front + road.plan.visibility)
    }

    if end - start < narrowest { continue }
    (a, b) = (road.plan.heading.along(start), road.plan.heading.along(end))
    gaps.push(Gap { lane, from: min(a, b), to: max(a, b) })
  }

  gaps
}

// The driver has to be able to stop, with a quarter of a second to spare.
pub fn room_needed_by(driver: Vehicle) -> Int { room_to_stop(driver) + driver.speed / 4 }

// Whether a duck that comes into sight at full speed is already too near, as for a truck in fog.
fn outruns_sight(driver: Vehicle, visibility: Visibility) -> Bool {
  room_to_stop(Vehicle { ..driver, speed: driver.cruise }) + stride(driver.cruise) > visibility
}

// A driver has to stop far enough back to see the ducklings.
pub fn room_to_stop(driver: Vehicle) -> Int {
  stopping_distance(driver) + max(driver.kind.blind_spot(), meter * 9 / 10)
}
