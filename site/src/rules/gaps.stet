// The stretches of each lane where a duck could step out, which the page paints green.
import ./driver { stopping_distance }
import ./road { Road, exit }
import ./units { Lane, center_of, meter }
import ./vehicle { Vehicle, duck_radius }

// `from` and `to` are places on the map, with `from` the smaller.
pub data Gap { lane: Lane, from: Int, to: Int }

// Anything narrower is too fiddly to aim for.
const narrowest = 700

pub fn gaps_in(road: Road, lane: Lane) -> List<Gap> {
  in_lane = road.vehicles.filter(vehicle => vehicle.heads_for(center_of(lane)))
  queue = in_lane.sorted_by(vehicle => vehicle.front)

  var gaps = List<Gap>()
  for place, behind in queue {
    start = behind.front + room_needed_by(behind)
    end = (queue.get(place + 1)?.rear() else exit) - 2 * duck_radius
    if end - start < narrowest { continue }
    (a, b) = (road.plan.heading.along(start), road.plan.heading.along(end))
    gaps.push(Gap { lane, from: min(a, b), to: max(a, b) })
  }

  gaps
}

// The driver has to be able to stop, with a quarter of a second to spare, and see the ducklings.
fn room_needed_by(driver: Vehicle) -> Int {
  stopping_distance(driver) + driver.speed / 4 + max(driver.kind.blind_spot(), meter * 9 / 10)
}
