// The whole road as the ducks meet it: one carriageway, or two with grass between them.
import ./driver { tap_ticks }
import ./highway_code {
  as_met_from, coming_toward, is_fair_on_each_road, is_fair_tick, is_startled_only_if_aimed_at,
}
import ./road { Heading, Plan, Road }
import ./sight { Figure }
import ./units { Lane, Lead, Spot }
import ./vehicle { Vehicle }

pub type Highway { pub readonly roads: List<Road> }

pub fn Highway.new(plans: [Plan], seed: Int) -> Highway {
  claim result.roads.size == plans.size
  claim every i, road in result.roads { road.plan == plans[i] }

  var roads = List<Road>()
  for index, plan in plans { roads.push(Road(plan, seed * plans.size + index)) }
  Highway { roads }
}

// Where the far bank begins.
pub fn Highway.far_edge(self) -> Int { @roads.map(road => road.plan.end()).max() else 0 }

// Whether no vehicle could touch a duck at the spot within that many ticks, whatever its driver
// does.
pub fn Highway.is_clear(self, spot: Spot, ticks: Lead) -> Bool {
  @roads.all(road => road.is_clear(spot, ticks))
}

// The vehicles that come the other way, for a driver with that heading.
pub fn Highway.oncoming(self, heading: Heading) -> List<Vehicle> {
  claim result == coming_toward(heading, @roads)

  var vehicles = List<Vehicle>()
  for road in @roads {
    if road.plan.heading != heading { vehicles.extend(road.vehicles) }
  }

  vehicles
}

// The figures are placed as they are on the map, and each road turns them to face its own way.
pub fn Highway.advance(edit self, ducks: [Figure]) {
  claim is_fair_on_each_road(old @roads, @roads, ducks)
  claim every road in @roads {
    every vehicle in road.vehicles { is_startled_only_if_aimed_at(vehicle, ducks) }
  }

  claim every spot: Spot {
    every ticks: Lead {
      if ticks > 0 and (old self).is_clear(spot, ticks) { @is_clear(spot, ticks - 1) }
    }
  }

  oncoming = @roads.map(road => @oncoming(road.plan.heading))
  for index, edit road in @roads {
    seen = ducks.map(duck => Figure { ..duck, x: road.plan.heading.along(duck.x) })
    prove seen == as_met_from(road.plan.heading, ducks)
    road.advance(oncoming[index], seen)
  }
}

pub fn Highway.is_grass(self, y: Int) -> Bool {
  @roads.all(road => y <= road.plan.start() or y >= road.plan.end())
}

pub fn Highway.is_honking(self) -> Bool {
  @roads.any(road => road.vehicles.any(vehicle => vehicle.is_honking()))
}

// Whether a driver in that lane saw a flap in the last tick.
pub fn Highway.has_startled_driver_in(self, lane: Lane) -> Bool {
  @roads.any(road => road.vehicles.any(it => it.lane == lane and it.mood.surprise == tap_ticks))
}

// The lanes that have traffic, from the near bank to the far one.
pub fn Highway.lanes(self) -> List<Lane> {
  claim every lane in result {
    any road in @roads { lane <= road.plan.last_lane }
  }

  var lanes = List<Lane>()
  for road in @roads {
    for lane in road.plan.first_lane..=road.plan.last_lane { lanes.push(lane) }
  }

  lanes
}

pub fn Highway.road_of(self, lane: Lane) -> read Road {
  for road in @roads {
    if road.plan.first_lane <= lane <= road.plan.last_lane { return road }
  }

  panic("the highway has no such lane")
}
