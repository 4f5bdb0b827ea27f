// The rules of a crossing, as the claims in crossing.stet state them. Nothing here runs.
import ./aim
import ./brood { Brood, is_a_step_away }
import ./crossing { Crossing }
import ./fright { Fright }
import ./highway { Highway }
import ./highway_code { coming_toward, is_startled }
import ./layout { Layout }
import ./sight { Figure, Pose }
import ./units { Spot, lane_width, takeoff_ticks }
import ./vehicle { patience }

// This is the harm that a Crossing's claims rule out, in terms that share nothing with it.
pub proof fn no_duck_is_hurt(crossing: Crossing) {
  claim every duck in crossing.brood.ducks {
    every road in crossing.highway.roads {
      every vehicle in road.vehicles {
        x = if road.plan.heading == :east { duck.spot.x } else { -duck.spot.x }
        duck.height == takeoff_ticks
          or x > vehicle.front + 250
          or x < vehicle.front - vehicle.kind.length - 250
          or (duck.spot.y - vehicle.y).abs() > vehicle.kind.half_width + 250
      }
    }
  }
}

// Oncoming traffic is always a lane or more to the side, so it hides no duck in a driver's own
// lane.
pub proof fn oncoming_traffic_keeps_aside(crossing: Crossing) {
  claim every road in crossing.highway.roads {
    every viewer in road.vehicles {
      every other in coming_toward(road.plan.heading, crossing.highway.roads) {
        (other.y - viewer.y).abs() >= lane_width
      }
    }
  }
}

pub spec fn is_laid_out(highway: Highway, layout: Layout) -> Bool {
  roads = highway.roads
  roads.size == (if layout.far_lanes == 0 { 1 } else { 2 })
    and roads[0].plan.heading == :east
    and roads[0].plan.first_lane == 0
    and roads[0].plan.last_lane == layout.near_lanes - 1
    and if layout.far_lanes > 0 {
      roads[1].plan.heading == :west
        and roads[1].plan.first_lane == layout.near_lanes + 1
        and roads[1].plan.last_lane == layout.near_lanes + layout.far_lanes
    }
}

pub spec fn is_on_middle_strip(y: Int, highway: Highway) -> Bool {
  highway.roads.size == 2 and highway.roads[0].plan.end() < y < highway.roads[1].plan.start()
}

// The refuge moves to a strip of grass once every duck has got that far, and at no other time.
pub spec fn is_last_grass_reached(before: Crossing, after: Crossing) -> Bool {
  (ducks, roads) = (after.brood.ducks, after.highway.roads)
  if roads.size == 2 and ducks.all(duck => duck.spot.y >= roads[0].plan.end()) {
    is_on_middle_strip(after.refuge.y, after.highway)
  } else if ducks.all(duck => duck.spot.y <= roads[0].plan.start()) {
    after.refuge.y < roads[0].plan.start()
  } else {
    after.refuge.y == before.refuge.y
  }
}

pub spec fn is_at_refuge(crossing: Crossing) -> Bool {
  crossing.mother() == crossing.refuge
    and every duck in crossing.brood.ducks { duck.height == 0 and duck.spot.y == crossing.refuge.y }
}

pub spec fn is_whole_brood_across(crossing: Crossing) -> Bool {
  crossing.brood.ducks.size == 10 and every duck in crossing.brood.ducks {
    duck.height == 0 and every road in crossing.highway.roads { duck.spot.y >= road.plan.end() }
  }
}

// No horn is sounding, and no duck is on the stretch that a vehicle will cover in the next 7 ticks,
// or within 67 cm to the side of it.
pub spec fn is_undisturbed(crossing: Crossing) -> Bool {
  every road in crossing.highway.roads {
    every vehicle in road.vehicles {
      vehicle.mood.waited < patience(vehicle.kind) and every duck in crossing.brood.ducks {
        x = if road.plan.heading == :east { duck.spot.x } else { -duck.spot.x }
        x > vehicle.front + 250 + 7 * (vehicle.speed / 30)
          or x < vehicle.front - vehicle.kind.length - 250
          or (duck.spot.y - vehicle.y).abs() > vehicle.kind.half_width + 670
      }
    }
  }
}

// The vehicle that's blamed is sounding its horn, or could reach somewhere within a step of a duck.
pub spec fn is_to_blame(blamed: Fright, highway: Highway, brood: Brood) -> Bool {
  any road in highway.roads {
    road.plan.heading == blamed.heading and any vehicle in road.vehicles {
      vehicle.id == blamed.id and match blamed.cause {
        :horn => vehicle.mood.waited >= patience(vehicle.kind)
        :too_near => any spot: Spot {
          x = if blamed.heading == :east { spot.x } else { -spot.x }
          is_a_step_away(brood, spot) and vehicle.could_reach(x, spot.y, takeoff_ticks)
        }
      }
    }
  }
}

// What there is for a driver to see: each duck that's on its feet, where it really is.
pub spec fn standing_ducks(brood: Brood, mothers_pose: Pose) -> [Figure] {
  range_list(0, brood.ducks.size).filter(place => brood.ducks[place].height == 0).map(place => {
    spot = brood.ducks[place].spot
    Figure { x: spot.x, y: spot.y, pose: if place == 0 { mothers_pose } else { :duckling } }
  })
}

// All that a flap does to the drivers in a tick. It's over once anybody has seen it, so it startles
// them all at once, and no two in one lane. A big one startles nobody beyond the next grass.
pub spec fn is_fair_flap(before: Crossing, after: Crossing) -> Bool {
  every road in after.highway.roads {
    every i, driver in road.vehicles {
      if is_startled(driver) {
        before.flapping > 0
          and not before.was_noticed
          and after.was_noticed
          and (before.flap_size != :big
            or aim.is_before_next_grass(driver.lane, before.mother(), before.highway))
          and every j, other in road.vehicles {
            i == j or other.lane != driver.lane or not is_startled(other)
          }
      }
    }
  }
}
