// One carriageway: a few lanes that all run the same way, and the traffic on them.
import random

import ./driver
import ./highway_code {
  is_fair_round, is_fair_tick, is_fair_turn, is_newcomer, is_startled_only_if_aimed_at,
  only_come_and_go,
}
import ./lane_change
import ./sight { Figure, Outlook, Visibility }
import ./units {
  Along, Lane, Lead, Speed, Spot, center_of, lane_width, meter, stride, takeoff_ticks,
  ticks_per_second,
}
import ./vehicle { Kind, Vehicle, are_apart, is_one_tick_on }

// Most of the road is upstream of the ducks, since that's the way that jams travel.
pub const entrance = -170 * meter
pub const exit = 80 * meter

// Vehicles arrive this far apart, plus up to the spread.
const arrival_gap = 7200
const arrival_spread = 2500

const crawling_speed = 2500
const slow_lane_speed = 12_500
const extra_speed_per_lane = 500

// The way that a road's traffic runs on the map.
pub type Heading = east | west

// Turns a place on the map into a place along the road, and also back again.
pub fn Heading.along(self, x: Along) -> Along {
  if self == :east { x } else { -x }
}

pub data Plan {
  heading: Heading,
  first_lane: Lane,
  last_lane: Lane,
  // Each arrival is picked from these, so a kind that's listed twice is twice as common.
  mix: List<Kind>,
  visibility: Visibility,
}

pub fn Plan.start(self) -> Int { @first_lane * lane_width }
pub fn Plan.end(self) -> Int { (@last_lane + 1) * lane_width }

pub type Road {
  pub readonly plan: Plan,
  pub readonly vehicles: List<Vehicle> = [],
  rng: random.Rng,
  arrivals: Int = 0,
}
  // No two vehicles ever touch.
  claim every i, a in @vehicles {
    every j, b in @vehicles { i == j or are_apart(a, b) }
  }
  // A flap, a line of sight and the chart all tell vehicles apart by their ids.
  claim every i, a in @vehicles {
    a.id < @arrivals and every j, b in @vehicles { i == j or a.id != b.id }
  }
  // Nobody is content to crawl, and whoever stands still has a reason.
  claim every vehicle in @vehicles { vehicle.cruise >= slow_lane_speed }
  // Nobody brakes for a flap for longer than one tap.
  claim every vehicle in @vehicles { vehicle.mood.surprise <= driver.tap_ticks }
  // Nobody leaves the road.
  claim every vehicle in @vehicles {
    @plan.first_lane <= vehicle.lane <= @plan.last_lane
      and center_of(@plan.first_lane) <= vehicle.y <= center_of(@plan.last_lane)
  }

// This is the harm that the first claim above rules out, in terms that share nothing with it.
pub proof fn nobody_crashes(road: Road) {
  claim every i, a in road.vehicles {
    every j, b in road.vehicles {
      i == j
        or a.front < b.front - b.kind.length
        or b.front < a.front - a.kind.length
        or (a.y - b.y).abs() >= a.kind.half_width + b.kind.half_width
    }
  }
}

// A road that's already full of flowing traffic.
pub fn Road.new(take plan: Plan, seed: Int) -> Road {
  claim result.plan == plan

  var road = Road { plan, rng: random.new(seed) }
  for _ in 0..(exit - entrance) * ticks_per_second / slow_lane_speed { road.advance([], []) }
  road
}

pub fn Road.is_clear(self, spot: Spot, ticks: Lead) -> Bool {
  // A duck on the grass has nothing to fear.
  claim if spot.y <= @plan.start() or spot.y >= @plan.end() { result }

  not @vehicles.any(vehicle => vehicle.could_reach(@plan.heading.along(spot.x), spot.y, ticks))
}

// Whether a vehicle that's too slow to frighten a duck is in the way.
pub fn Road.has_obstacle_at(self, spot: Spot) -> Bool {
  @vehicles.any(vehicle => {
    vehicle.speed < crawling_speed
      and vehicle.could_reach(@plan.heading.along(spot.x), spot.y, takeoff_ticks)
  })
}

pub fn Road.advance(edit self, oncoming: [Vehicle], ducks: [Figure]) {
  claim @plan == old @plan
  claim is_fair_tick(old @vehicles, @vehicles, oncoming, ducks, @plan)
  claim every vehicle in @vehicles { is_startled_only_if_aimed_at(vehicle, ducks) }

  // Danger never comes closer by more than one tick at a time.
  claim every spot: Spot {
    every ticks: Lead {
      if ticks > 0 and (old self).is_clear(spot, ticks) { @is_clear(spot, ticks - 1) }
    }
  }

  @drive_all(oncoming, ducks)
  spec driven = @vehicles
  @vehicles.retain(vehicle => vehicle.front < exit)
  for lane in @plan.first_lane..@plan.last_lane + 1 {
    // New vehicles appear only at the entrance, which is far from any place that a duck can be.
    invariant every vehicle in @vehicles { driven.has(vehicle) or vehicle.front == entrance }
    invariant only_come_and_go(driven, @vehicles)

    @admit(lane)
  }
}

fn Road.drive_all(edit self, oncoming: [Vehicle], ducks: [Figure]) {
  claim @plan == old @plan and @vehicles.size == old @vehicles.size
  claim every i in 0..@vehicles.size { is_one_tick_on(old @vehicles[i], @vehicles[i]) }
  claim is_fair_round(old @vehicles, @vehicles, oncoming, ducks, @plan)
  claim every vehicle in @vehicles { is_startled_only_if_aimed_at(vehicle, ducks) }

  for index in 0..@vehicles.size {
    invariant every i in index..@vehicles.size { @vehicles[i] == old @vehicles[i] }

    @drive(index, oncoming, ducks)
  }
}

fn Road.drive(edit self, index: Int, oncoming: [Vehicle], ducks: [Figure]) {
  require 0 <= index < @vehicles.size
  claim @plan == old @plan and @vehicles.size == old @vehicles.size
  claim is_one_tick_on(old @vehicles[index], @vehicles[index])
  claim every i in 0..@vehicles.size { i == index or @vehicles[i] == old @vehicles[i] }
  claim is_fair_turn(old @vehicles[index], @vehicles[index], old @vehicles, oncoming, ducks, @plan)
  claim is_startled_only_if_aimed_at(@vehicles[index], ducks)

  vehicle = @vehicles[index]
  outlook = sight.look(vehicle, @vehicles, oncoming, ducks, @plan.visibility)
  (speed, mood) = driver.react(vehicle, outlook)
  prove mood.surprise < driver.tap_ticks or any duck in ducks { duck.pose.is_aimed_at(vehicle) }
  front = vehicle.front + stride(speed)
  @vehicles[index] = Vehicle { ..vehicle, front, y: lane_change.drifted(vehicle), speed, mood }
  spec moved = @vehicles[index]
  prove @vehicles
    == (old @vehicles).map(other => if other.id == vehicle.id { moved } else { other })
  @steer(index, outlook)
}

// This is the only place where a vehicle's lane changes.
fn Road.steer(edit self, index: Int, outlook: Outlook) {
  require 0 <= index < @vehicles.size
  claim @vehicles.size == old @vehicles.size
  claim @vehicles[index].lane == old @vehicles[index].lane
    or lane_change.has_room(
      @vehicles[index].placed_in(@vehicles[index].lane),
      outlook,
      old @vehicles,
    )

  vehicle = @vehicles[index]
  lane = lane_change.choose_lane(vehicle, outlook, @vehicles, @plan.first_lane, @plan.last_lane)
  @vehicles[index].lane = lane
}

// Lets a new vehicle into the lane, if the last one has gone far enough.
fn Road.admit(edit self, lane: Lane) {
  require @plan.first_lane <= lane <= @plan.last_lane
  claim @plan == old @plan
  claim every vehicle in @vehicles { (old @vehicles).has(vehicle) or vehicle.front == entrance }
  claim @vehicles == old @vehicles
    or (@vehicles.last() is some(last)
      and is_newcomer(last)
      and @vehicles == old @vehicles + [last])

  kind = @rng.choice(@plan.mix) else return
  gap = arrival_gap + @rng.below(arrival_spread)
  cruise = @plan.cruise_in(lane)
  var arrival = Vehicle {
    id: @arrivals,
    kind,
    front: entrance,
    y: center_of(lane),
    lane,
    speed: cruise,
    cruise,
    is_restless: kind == :taxi or (kind != :truck and @rng.chance(0.55)),
  }

  if @vehicles.any(other => arrival.shares_path(other) and arrival.gap_to(other) < gap) { return }
  if sight.vehicle_ahead(arrival, @vehicles) is some(ahead) {
    arrival.speed = min(cruise, ahead.speed)
  }

  @vehicles.push(arrival)
  @arrivals += 1
}

// Traffic keeps to the right, so the lanes get faster toward the driver's left.
fn Plan.cruise_in(self, lane: Lane) -> Speed {
  lanes_out = if @heading == :east { lane - @first_lane } else { @last_lane - lane }
  slow_lane_speed + lanes_out * extra_speed_per_lane
}
