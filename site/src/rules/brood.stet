// The mother and her nine ducklings, on foot and in the air.
import ./duck { Duck }
import ./highway { Highway }
import ./units { Offset, Spot, field_edge, takeoff_ticks }

pub const duckling_count = 9

// These are the distances that a duck covers in a tick.
pub const waddle = 115
const scurry = 150
const flight = 260

// How far apart the ducks stand when they're at rest. The mother's tail takes some more room.
const huddle = 820
const tail = 500

pub type Brood {
  // The mother comes first, and each duckling follows the duck before it.
  pub readonly ducks: List<Duck>,
}
  claim @ducks.size == 1 + duckling_count

pub fn Brood.new(mother: Spot) -> Brood {
  Brood { ducks: List.filled_by(1 + duckling_count, place => Duck { spot: perch(mother, place) }) }
}

pub fn Brood.mother(self) -> Duck { @ducks[0] }

pub fn Brood.is_on_foot(self) -> Bool { @ducks.all(duck => duck.height == 0) }

pub fn Brood.is_beyond(self, y: Int) -> Bool {
  @is_on_foot() and @ducks.all(duck => duck.spot.y >= y)
}

spec fn is_within_a_step(from: Spot, to: Spot) -> Bool {
  (to.x - from.x).abs() <= 150 and (to.y - from.y).abs() <= 150
}

pub spec fn is_one_step_on(before: Brood, after: Brood) -> Bool {
  every place, duck in before.ducks {
    after.ducks[place].height == duck.height
      and is_within_a_step(duck.spot, after.ducks[place].spot)
  }
}

pub spec fn is_a_step_away(brood: Brood, spot: Spot) -> Bool {
  any duck in brood.ducks { is_within_a_step(duck.spot, spot) }
}

pub spec fn is_in_danger_nearby(brood: Brood, highway: Highway) -> Bool {
  any duck in brood.ducks {
    any spot: Spot {
      is_within_a_step(duck.spot, spot) and not Duck { ..duck, spot }.is_safe(highway)
    }
  }
}

// Leads the brood one step. If that would be a close call, nobody moves, and the result is the spot
// where it would have been.
pub fn Brood.walk(edit self, way: Offset, highway: Highway) -> Spot? {
  claim if result is none {
    every duck in @ducks { duck.is_safe(highway) }
  }

  claim is_one_step_on(old self, self)
  claim if result is not none {
    identical(self, old self) and is_in_danger_nearby(self, highway)
  }

  claim if result is some(spot) and @is_on_foot() {
    is_a_step_away(self, spot) and not highway.is_clear(spot, takeoff_ticks)
  }

  // No duckling goes farther back than the duck that it follows.
  claim @ducks[0].spot.y >= old @ducks[0].spot.y + min(way.y, 0)
  claim every place in 1..@ducks.size {
    @ducks[place].spot.y >= min(old @ducks[place].spot.y, old @ducks[place - 1].spot.y)
  }

  next = List.filled_by(@ducks.size, place => {
    duck = @ducks[place]
    step = if place == 0 { way.limited_to(waddle) } else { @pull_on(place) }
    Duck { ..duck, spot: step_around(duck.spot, step, highway) }
  })

  if next.first_where(duck => not duck.is_safe(highway)) is some(duck) { return duck.spot }
  @ducks = next
  none
}

// The farther a duckling falls behind, the faster it runs, so the line stretches like a spring.
fn Brood.pull_on(self, place: Int) -> Offset {
  to_leader = @ducks[place].spot.offset_to(@ducks[place - 1].spot)
  eagerness = if place == duckling_count { 16 } else { 30 }  // There's always one who dawdles.
  slack = to_leader.length() - huddle - (if place == 1 { tail } else { 0 })
  to_leader.limited_to((slack * eagerness / 100).clamp(0, scurry))
}

// A duck sidles along a vehicle that's standing or crawling, and doesn't take fright at it.
fn step_around(from: Spot, step: Offset, highway: Highway) -> Spot {
  for attempt in [step, Offset { x: step.x }, Offset { y: step.y }] {
    to = from.moved(attempt)
    if not highway.roads.any(road => road.has_obstacle_at(to)) { return to }
  }

  from
}

// Flies the brood one tick toward a line that starts at `refuge`.
pub fn Brood.flutter(edit self, refuge: Spot, highway: Highway) {
  proved require every duck in @ducks { duck.can_escape(highway) }
  claim every duck in @ducks { duck.is_safe(highway) }

  // Nobody sets foot anywhere else.
  claim every duck in @ducks { duck.height > 0 or duck.spot.y == refuge.y }

  @ducks = List.filled_by(@ducks.size, place => {
    duck = @ducks[place]
    next = flown(duck, perch(refuge, place))
    if next.is_safe(highway) { next } else { duck.risen() }
  })
}

pub fn Brood.has_landed_at(self, refuge: Spot) -> Bool { @ducks == Brood(refuge).ducks }

// A duck goes straight up, then across, and then straight down.
fn flown(duck: Duck, to: Spot) -> Duck {
  if duck.spot == to { return Duck { ..duck, height: max(duck.height - 1, 0) } }
  if duck.height < takeoff_ticks { return duck.risen() }
  Duck { ..duck, spot: duck.spot.moved(duck.spot.offset_to(to).limited_to(flight)) }
}

// The ducklings line up on the mother's right, unless the field ends there.
fn perch(mother: Spot, place: Int) -> Spot {
  if place == 0 { return mother }
  side = if mother.x + tail + duckling_count * huddle <= field_edge { 1 } else { -1 }
  mother.moved(Offset { x: side * (tail + place * huddle) })
}
