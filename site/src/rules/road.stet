// One carriageway: a few lanes that all run the same way, and the traffic on them.
import random

import ./driver
import ./lane_change
import ./sight { Figure, Outlook, Visibility }
import ./units { Lane, Speed, center_of, meter, stride, ticks_per_second }
import ./vehicle { Kind, Vehicle, are_apart }

// Most of the road is upstream of the ducks, since that's the way that jams travel.
pub const entrance = -170 * meter
pub const exit = 80 * meter

// Vehicles arrive this far apart, plus up to the spread.
const arrival_gap = 7200
const arrival_spread = 2500

const slow_lane_speed = 12_500
const extra_speed_per_lane = 500

// The way that a road's traffic runs on the map.
pub type Heading = east | west

pub data Plan {
  heading: Heading,
  first_lane: Lane,
  last_lane: Lane,
  // Each arrival is picked from these, so a kind that's listed twice is twice as common.
  mix: List<Kind>,
  visibility: Visibility,
}

pub type Road {
  pub readonly plan: Plan,
  pub readonly vehicles: List<Vehicle> = [],
  rng: random.Rng,
  arrivals: Int = 0,
}
  // No two vehicles ever touch.
  claim every i, a in @vehicles {
    every j, b in @vehicles { i == j or are_apart(a, b) }
  }
  // Nobody leaves the road.
  claim every vehicle in @vehicles {
    @plan.first_lane <= vehicle.lane <= @plan.last_lane
      and center_of(@plan.first_lane) <= vehicle.y <= center_of(@plan.last_lane)
  }

// A road that's already full of flowing traffic.
pub fn Road.new(take plan: Plan, seed: Int) -> Road {
  var road = Road { plan, rng: random.new(seed) }
  for _ in 0..(exit - entrance) * ticks_per_second / slow_lane_speed { road.advance([]) }
  road
}

pub fn Road.advance(edit self, ducks: [Figure]) {
  for index in 0..@vehicles.size { @drive(index, ducks) }
  @vehicles.retain(vehicle => vehicle.front < exit)
  for lane in @plan.first_lane..=@plan.last_lane { @admit(lane) }
}

fn Road.drive(edit self, index: Int, ducks: [Figure]) {
  require 0 <= index < @vehicles.size
  claim @vehicles.size == old @vehicles.size

  vehicle = @vehicles[index]
  outlook = sight.look(vehicle, @vehicles, ducks, @plan.visibility)
  (speed, mood) = driver.react(vehicle, outlook)
  front = vehicle.front + stride(speed)
  @vehicles[index] = Vehicle { ..vehicle, front, y: lane_change.drifted(vehicle), speed, mood }
  @steer(index, outlook)
}

// This is the only place where a vehicle's lane changes.
fn Road.steer(edit self, index: Int, outlook: Outlook) {
  require 0 <= index < @vehicles.size
  claim @vehicles.size == old @vehicles.size
  claim @vehicles[index].lane == old @vehicles[index].lane
    or lane_change.has_room(
      @vehicles[index].placed_in(@vehicles[index].lane),
      outlook,
      old @vehicles,
    )

  vehicle = @vehicles[index]
  lane = lane_change.choose_lane(vehicle, outlook, @vehicles, @plan.first_lane, @plan.last_lane)
  @vehicles[index].lane = lane
}

// Lets a new vehicle into the lane, if the last one has gone far enough.
fn Road.admit(edit self, lane: Lane) {
  require @plan.first_lane <= lane <= @plan.last_lane

  kind = @rng.choice(@plan.mix) else return
  gap = arrival_gap + @rng.below(arrival_spread)
  cruise = @plan.cruise_in(lane)
  var arrival = Vehicle {
    id: @arrivals,
    kind,
    front: entrance,
    y: center_of(lane),
    lane,
    speed: cruise,
    cruise,
    is_restless: kind == :taxi or (kind != :truck and @rng.chance(0.55)),
  }

  if @vehicles.any(other => arrival.shares_path(other) and arrival.gap_to(other) < gap) { return }
  if sight.vehicle_ahead(arrival, @vehicles) is some(ahead) {
    arrival.speed = min(cruise, ahead.speed)
  }

  @vehicles.push(arrival)
  @arrivals += 1
}

// Traffic keeps to the right, so the lanes get faster toward the driver's left.
fn Plan.cruise_in(self, lane: Lane) -> Speed {
  lanes_out = if @heading == :east { lane - @first_lane } else { @last_lane - lane }
  slow_lane_speed + lanes_out * extra_speed_per_lane
}
