// What caused a close call, so that the page can show it.
import ./highway { Highway }
import ./road { Heading }
import ./units { Spot, takeoff_ticks }

pub type Cause = too_near | horn

// Each carriageway numbers its own vehicles, so it takes a heading and an id to name one.
pub data Fright { cause: Cause, heading: Heading, id: Int }

pub fn from_horn(highway: Highway) -> Fright? {
  claim (result is not none) == highway.is_honking()
  claim if result is some(fright) {
    fright.cause == :horn and any road in highway.roads {
      road.plan.heading == fright.heading
        and any vehicle in road.vehicles { vehicle.id == fright.id and vehicle.is_honking() }
    }
  }

  for road in highway.roads {
    vehicle = road.vehicles.first_where(it => it.is_honking()) else continue
    return Fright { cause: :horn, heading: road.plan.heading, id: vehicle.id }
  }

  none
}

// A duck may be at one vehicle's tail as another bears down on it, and then the faster is blamed.
pub fn at_spot(highway: Highway, spot: Spot) -> Fright? {
  claim (result is none) == highway.is_clear(spot, takeoff_ticks)
  claim if result is some(fright) {
    fright.cause == :too_near and any road in highway.roads {
      road.plan.heading == fright.heading and any vehicle in road.vehicles {
        vehicle.id == fright.id
          and vehicle.could_reach(fright.heading.along(spot.x), spot.y, takeoff_ticks)
      }
    }
  }

  for road in highway.roads {
    x = road.plan.heading.along(spot.x)
    near = road.vehicles.filter(it => it.could_reach(x, spot.y, takeoff_ticks))
    vehicle = near.max_by(it => it.speed) else continue
    return Fright { cause: :too_near, heading: road.plan.heading, id: vehicle.id }
  }

  none
}
