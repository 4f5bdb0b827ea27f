// The brief's rules for drivers, as claims state them. Nothing here runs.
import ./driver { tap_ticks }
import ./lane_change
import ./road { Heading, Plan, Road, entrance, exit }
import ./sight { Figure, Outlook }
import ./units { center_of, stride }
import ./vehicle { Mood, Vehicle }

// All that happens on the carriageways in a tick, when the ducks are at these places on the map.
pub spec fn is_fair_on_each_road(before: [Road], after: [Road], ducks: [Figure]) -> Bool {
  after.size == before.size and every i, road in before {
    after[i].plan == road.plan
      and is_fair_tick(
        road.vehicles,
        after[i].vehicles,
        coming_toward(road.plan.heading, before),
        as_met_from(road.plan.heading, ducks),
        road.plan,
      )
  }
}

// The map's x grows toward the east, so westbound drivers meet the ducks in the opposite order.
pub spec fn as_met_from(heading: Heading, ducks: [Figure]) -> [Figure] {
  ducks.map(duck => Figure { ..duck, x: if heading == :west { -duck.x } else { duck.x } })
}

// Every vehicle that runs the other way, where it was when the tick began.
pub spec fn coming_toward(heading: Heading, roads: [Road]) -> [Vehicle] {
  roads.flat_map(road => if road.plan.heading == heading { [] } else { road.vehicles })
}

// All that happens on one carriageway in a tick.
pub spec fn is_fair_tick(
  before: [Vehicle],
  after: [Vehicle],
  oncoming: [Vehicle],
  ducks: [Figure],
  plan: Plan,
) -> Bool {
  opaque

  any driven: List<Vehicle> {
    is_fair_round(before, driven, oncoming, ducks, plan) and only_come_and_go(driven, after)
  }
}

// Vehicles leave only at the exit, and join only at the entrance, with nothing on their minds.
pub spec fn only_come_and_go(driven: [Vehicle], after: [Vehicle]) -> Bool {
  staying = driven.filter(vehicle => vehicle.front < exit)
  after.size >= staying.size
    and after[..staying.size] == staying
    and every i in staying.size..after.size { is_newcomer(after[i]) }
}

pub spec fn is_newcomer(vehicle: Vehicle) -> Bool {
  vehicle.front == entrance and vehicle.y == center_of(vehicle.lane) and vehicle.mood == Mood {}
}

// In a tick, the drivers take their turns in order. So each one finds those before it in the list
// already moved, and the rest where they were.
pub spec fn is_fair_round(
  before: [Vehicle],
  after: [Vehicle],
  oncoming: [Vehicle],
  ducks: [Figure],
  plan: Plan,
) -> Bool {
  after.size == before.size and every i in 0..before.size {
    is_fair_turn(before[i], after[i], after[..i] + before[i..], oncoming, ducks, plan)
  }
}

pub spec fn is_fair_turn(
  before: Vehicle,
  after: Vehicle,
  traffic: [Vehicle],
  oncoming: [Vehicle],
  ducks: [Figure],
  plan: Plan,
) -> Bool {
  opaque

  seen = sight.look(before, traffic, oncoming, ducks, plan.visibility)
  reacts_only_to(seen, before, after)
    and steers_only_by(seen, traffic, plan, before, after)
    and (after.lane == before.lane or has_room_to_turn(before, after, traffic, seen))
}

// The speed and the mood come from what the driver sees, and the vehicle's place from those and its
// lane. Nothing else about it changes, so there's no other way to carry something to a later tick.
pub spec fn reacts_only_to(seen: Outlook, before: Vehicle, after: Vehicle) -> Bool {
  (after.speed, after.mood) == driver.react(before, seen)
    and after.front == before.front + stride(after.speed)
    and min(before.y, center_of(before.lane)) <= after.y <= max(before.y, center_of(before.lane))
    and before == Vehicle {
      ..after,
      front: before.front,
      y: before.y,
      lane: before.lane,
      speed: before.speed,
      mood: before.mood,
    }
}

// Having moved, the driver picks a lane from what they saw and the traffic. No other duck counts.
pub spec fn steers_only_by(
  seen: Outlook,
  traffic: [Vehicle],
  plan: Plan,
  before: Vehicle,
  after: Vehicle,
) -> Bool {
  moved = Vehicle { ..after, lane: before.lane }
  around = traffic.map(other => if other.id == before.id { moved } else { other })
  after.lane == lane_change.choose_lane(moved, seen, around, plan.first_lane, plan.last_lane)
}

// Whether the driver saw a flap in the last tick.
pub spec fn is_startled(vehicle: Vehicle) -> Bool { vehicle.mood.surprise == tap_ticks }

pub spec fn is_startled_only_if_aimed_at(vehicle: Vehicle, ducks: [Figure]) -> Bool {
  not is_startled(vehicle) or any duck in ducks { duck.pose.is_aimed_at(vehicle) }
}

// This shares nothing with lane_change.stet, so that a slip there can't change it too.
pub spec fn has_room_to_turn(
  before: Vehicle,
  after: Vehicle,
  traffic: [Vehicle],
  seen: Outlook,
) -> Bool {
  middle = center_of(after.lane)
  (after.lane - before.lane).abs() == 1
    and (every duck in seen.ducks { (duck.y - middle).abs() > 1500 })
    and every other in traffic {
      // A vehicle that's on its way out of the lane counts too, until it's out of the way.
      is_there = other.lane == after.lane
        or (other.y - middle).abs() < other.kind.half_width + after.kind.half_width
      other.id == before.id
        or not is_there
        or can_stop_behind(after, other)
        or can_stop_behind(other, after)
    }
}

// The two are at least 1.2 m apart, and would still be if both braked to a stop at 6 m/s².
pub spec fn can_stop_behind(behind: Vehicle, ahead: Vehicle) -> Bool {
  gap = ahead.front - ahead.kind.length - behind.front
  gap >= 1200
    and gap + ahead.speed * ahead.speed / 12_000 - behind.speed * behind.speed / 12_000 >= 1200
}
