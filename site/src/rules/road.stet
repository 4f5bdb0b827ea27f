// One carriageway: a few lanes that all run the same way, and the traffic on them.
import random

import ./driver
import ./sight
import ./units { Lane, Speed, center_of, meter, stride, ticks_per_second }
import ./vehicle { Kind, Vehicle, are_apart }

// Most of the road is upstream of the ducks, since that's the way that jams travel.
pub const entrance = -170 * meter
pub const exit = 80 * meter

// Vehicles arrive this far apart, plus up to the spread.
const arrival_gap = 7800
const arrival_spread = 2500

const slow_lane_speed = 12_500
const extra_speed_per_lane = 500

// The way that a road's traffic runs on the map.
pub type Heading = east | west

pub data Plan {
  heading: Heading,
  first_lane: Lane,
  last_lane: Lane,
  // Each arrival is picked from these, so a kind that's listed twice is twice as common.
  mix: List<Kind>,
}

pub type Road {
  pub readonly plan: Plan,
  pub readonly vehicles: List<Vehicle> = [],
  rng: random.Rng,
  arrivals: Int = 0,
}
  // No two vehicles ever touch.
  claim every i, a in @vehicles {
    every j, b in @vehicles { i == j or are_apart(a, b) }
  }

// A road that's already full of flowing traffic.
pub fn Road.new(take plan: Plan, seed: Int) -> Road {
  var road = Road { plan, rng: random.new(seed) }
  for _ in 0..(exit - entrance) * ticks_per_second / slow_lane_speed { road.advance() }
  road
}

pub fn Road.advance(edit self) {
  for index in 0..@vehicles.size { @drive(index) }
  @vehicles.retain(vehicle => vehicle.front < exit)
  for lane in @plan.first_lane..=@plan.last_lane { @admit(lane) }
}

fn Road.drive(edit self, index: Int) {
  require 0 <= index < @vehicles.size
  claim @vehicles.size == old @vehicles.size

  vehicle = @vehicles[index]
  (speed, mood) = driver.react(vehicle, sight.look(vehicle, @vehicles))
  @vehicles[index] = Vehicle { ..vehicle, front: vehicle.front + stride(speed), speed, mood }
}

// Lets a new vehicle into the lane, if the last one has gone far enough.
fn Road.admit(edit self, lane: Lane) {
  kind = @rng.choice(@plan.mix) else return
  gap = arrival_gap + @rng.below(arrival_spread)
  cruise = @plan.cruise_in(lane)
  var arrival = Vehicle {
    id: @arrivals,
    kind,
    front: entrance,
    y: center_of(lane),
    lane,
    speed: cruise,
    cruise,
  }

  if @vehicles.any(other => arrival.shares_path(other) and arrival.gap_to(other) < gap) { return }
  if sight.vehicle_ahead(arrival, @vehicles) is some(ahead) {
    arrival.speed = min(cruise, ahead.speed)
  }

  @vehicles.push(arrival)
  @arrivals += 1
}

// Traffic keeps to the right, so the lanes get faster toward the driver's left.
fn Plan.cruise_in(self, lane: Lane) -> Speed {
  lanes_out = if @heading == :east { lane - @first_lane } else { @last_lane - lane }
  slow_lane_speed + lanes_out * extra_speed_per_lane
}
