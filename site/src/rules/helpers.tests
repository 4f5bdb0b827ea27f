import ./aim
import ./coach { Tip }
import ./crossing { Crossing, Event }
import ./driver { tap_ticks }
import ./layout { Layout }
import ./level { Level, traffic_seed }
import ./road { Plan }
import ./route { layouts, seed_of }
import ./units { Lane, Offset, Speed, center_of, ticks_per_second }
import ./vehicle { Kind, Vehicle }

// Straight over the road, toward the river.
pub const north = Offset { y: 1000 }

// A road as the game has it, with the seed of its traffic.
pub data Course { layout: Layout, seed: Int, is_on_walk: Bool }

// The five roads, and the first of each kind that comes up on a walk.
pub const courses = find_courses()

fn find_courses() -> List<Course> {
  var found = List<Course>()
  for number in 1..100 {
    for index, layout in layouts(number) {
      if found.any(it => it.layout == layout) { continue }
      found.push(Course { layout, seed: seed_of(number, index + 1), is_on_walk: true })
    }
  }

  Level.all.map(level => course_of(level, traffic_seed)) + found
}

pub fn course_of(level: Level, seed: Int) -> Course {
  Course { layout: level.layout(), seed, is_on_walk: false }
}

pub fn Course.tip(self, crossing: Crossing) -> Tip { coach.tip(crossing, is_careful: @is_on_walk) }

pub fn Course.start(self) -> Crossing { Crossing(@layout, @seed) }

pub fn all_vehicles(crossing: Crossing) -> List<Vehicle> {
  crossing.highway.roads.flat_map(road => copy road.vehicles)
}

// Turns a place along that vehicle's road into one on the map, and also back again.
pub fn on_map(crossing: Crossing, vehicle: Vehicle, x: Int) -> Int {
  if vehicle.lane < crossing.layout.near_lanes { x } else { -x }
}

// How many drivers saw a flap in the last tick.
pub fn just_startled(crossing: Crossing) -> Int {
  crossing.highway.roads.sum(road => road.vehicles.count(it => it.mood.surprise == tap_ticks))
}

pub fn vehicle_at(front: Int, lane: Lane = 0, speed: Speed = 0, kind: Kind = :car) -> Vehicle {
  Vehicle { id: front + lane, kind, front, y: center_of(lane), lane, speed, cruise: 12_500 }
}

pub fn plan_with(lanes: Int) -> Plan {
  Plan {
    heading: :east,
    first_lane: 0,
    last_lane: lanes - 1,
    mix: [:car, :car, :taxi, :van, :truck],
    visibility: 30_000,
  }
}

pub fn wait_for_target(edit crossing: Crossing) {
  while aim.target(crossing.highway, crossing.mother()) is none { _ = crossing.advance(Offset {}) }
}

// Leads her the same way for that many seconds.
pub fn play(edit crossing: Crossing, seconds: Int, way: Offset = Offset {}) -> List<Event> {
  var events = List<Event>()
  for _ in 0..seconds * ticks_per_second { events.append(crossing.advance(way)) }
  events
}
