// Whose eye a flap would catch.
import ./highway { Highway }
import ./road { Road }
import ./sight { Figure, can_see, eye_of }
import ./units { Lane, Spot, lane_width, meter }
import ./vehicle { Vehicle }

// A driver who is closer than this is gone before looking up.
const nearest_glance = 7 * meter

// The mother picks the nearest lane ahead of her that's still flowing, and the nearest driver in it
// who can see her. The result has the position of that driver's road too.
pub fn target(highway: Highway, mother: Spot) -> (Int, Vehicle)? {
  for index, road in highway.roads {
    for lane in road.plan.first_lane..=road.plan.last_lane {
      if is_ahead(lane, mother) and is_flowing(road, lane, mother) {
        return (index, try nearest_watcher(highway, road, lane, mother))
      }
    }
  }

  none
}

// A big flap picks a driver in that way from every flowing lane between her and the next grass.
pub fn big_targets(highway: Highway, mother: Spot) -> List<Vehicle> {
  claim every i, a in result {
    every j, b in result { i == j or a.lane != b.lane }
  }

  claim every driver in result { is_before_next_grass(driver.lane, mother, highway) }

  road = highway.roads.first_where(it => mother.y < it.plan.end()) else return []
  var drivers = List<Vehicle>()
  for lane in road.plan.first_lane..=road.plan.last_lane {
    if not is_ahead(lane, mother) or not is_flowing(road, lane, mother) { continue }
    if nearest_watcher(highway, road, lane, mother) is some(driver) { drivers.push(driver) }
  }

  drivers
}

// She has yet to step into the lane, and needn't leave the first carriageway to get to it.
pub spec fn is_before_next_grass(lane: Lane, mother: Spot, highway: Highway) -> Bool {
  mother.y < lane * 3600 + 250
    and (mother.y >= highway.roads[0].plan.end() or lane <= highway.roads[0].plan.last_lane)
}

pub fn is_ahead(lane: Lane, mother: Spot) -> Bool { mother.y < lane * lane_width + meter / 4 }

pub fn is_flowing_at(highway: Highway, lane: Lane, mother: Spot) -> Bool {
  highway.roads.all(road => is_flowing(road, lane, mother))
}

fn is_flowing(road: Road, lane: Lane, mother: Spot) -> Bool {
  x = road.plan.heading.along(mother.x)
  not road.vehicles.any(vehicle => {
    is_slow = vehicle.front <= x and vehicle.speed < vehicle.cruise * 2 / 3

    // A driver who has braked for her counts even after sliding past, since the wave is on its way.
    is_tapping = vehicle.front <= x + 15 * meter and vehicle.mood.surprise > 0
    vehicle.lane == lane and vehicle.front >= x - road.plan.visibility and (is_slow or is_tapping)
  })
}

fn nearest_watcher(highway: Highway, road: Road, lane: Lane, mother: Spot) -> Vehicle? {
  oncoming = highway.oncoming(road.plan.heading)
  x = road.plan.heading.along(mother.x)
  watchers = road.vehicles.filter(vehicle => {
    flap = Figure { x, y: mother.y, pose: :flapping_at([eye_of(vehicle)]) }
    vehicle.lane == lane
      and vehicle.front <= x - nearest_glance
      and can_see(vehicle, flap, road.vehicles, oncoming, road.plan.visibility)
  })

  watchers.max_by(vehicle => vehicle.front)
}
