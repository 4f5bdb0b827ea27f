import random

import ./autopilot
import ./driver { hardest_braking, tap_ticks }
import ./helpers { Course, all_vehicles, courses, north, wait_for_target }
import ./level { Level }
import ./players { Move, prompt_move, take_tip }
import ./route
import ./vehicle { Kind, Vehicle }

fn play(edit crossing: Crossing, seconds: Int, way: Offset = Offset {}) -> List<Event> {
  var events = List<Event>()
  for _ in 0..seconds * ticks_per_second { events.append(crossing.advance(way)) }
  events
}

fn surprised_lanes(crossing: Crossing) -> List<Int> {
  vehicles = crossing.highway.roads[0].vehicles
  vehicles.filter(vehicle => vehicle.mood.surprise > 0).map(vehicle => Int(vehicle.lane)).sorted()
}

test "walking straight out is a close call, and the brood flutters back to the bank" {
  var crossing = each(courses).start()
  while crossing.phase == :walking { _ = crossing.advance(north) }
  expect crossing.phase == :fluttering and crossing.close_calls == 1
  expect not crossing.flap()

  _ = play(edit crossing, 3)
  expect crossing.phase == :walking and crossing.close_calls == 1
  expect crossing.brood.ducks.all(duck => duck.height == 0 and duck.spot.y == -1100)
}

test "a flap catches one driver's eye, and the next flap goes to the next lane" {
  var crossing = Crossing(Level.mill_lane.layout(), 1)
  wait_for_target(edit crossing)
  expect crossing.flap()
  expect crossing.advance(Offset {}) == [:caught_eye(0)]
  expect surprised_lanes(crossing) == [0]

  wait_for_target(edit crossing)
  expect crossing.flap()
  _ = crossing.advance(Offset {})
  expect surprised_lanes(crossing) == [0, 1] and crossing.flaps == 2
}

// How many drivers saw a flap in the last tick.
fn just_startled(crossing: Crossing) -> Int {
  crossing.highway.roads.sum(road => road.vehicles.count(it => it.mood.surprise == tap_ticks))
}

// Each carriageway numbers its own vehicles, and in these games two with the same id can see her.
test "a flap doesn't startle a second driver on the other carriageway" {
  first_flap = each(60, 135)
  var crossing = Crossing(Level.night_freeway.layout(), 1)
  for tick in 0..500 {
    _ = take_tip(edit crossing, may_flap: tick >= first_flap)
    expect just_startled(crossing) <= 1
  }

  expect crossing.flaps >= 2
}

// In these games, a van comes between the mother and the driver in the very tick that she flaps.
test "a flap goes on until a driver has really seen it" {
  first_flap = each(105, 150)
  var crossing = Crossing(Level.mill_lane.layout(), 1), caught = 0
  for tick in 0..300 {
    events = take_tip(edit crossing, may_flap: tick >= first_flap)
    eyes = events.count(event => event is :caught_eye(_))
    expect eyes == just_startled(crossing)
    caught += eyes
  }

  expect caught == 2 and crossing.flaps == 2
}

// Turns a place along that vehicle's road into one on the map, and also back again.
fn on_map(crossing: Crossing, vehicle: Vehicle, x: Int) -> Int {
  if vehicle.lane < crossing.layout.near_lanes { x } else { -x }
}

// Walks over the map from the driver's seat to the mother, to see whether any van or truck is in
// the way. Each of them is grown by `slack`.
fn is_screened(crossing: Crossing, driver: Vehicle, slack: Int) -> Bool {
  (eye, mother) = (on_map(crossing, driver, driver.front - 1400), crossing.mother())
  all_vehicles(crossing).any(other => {
    other.kind.is_tall
      and other.front.abs() < 70_000
      and other != driver
      and 401.any_below(step => {
        x = on_map(crossing, other, eye + (mother.x - eye) * step / 400)
        y = driver.y + (mother.y - driver.y) * step / 400
        other.rear() - slack < x < other.front + slack
          and (y - other.y).abs() < other.kind.half_width + slack
      })
  })
}

// She stops the three near lanes from the bank, and then flaps at the far side.
test "a van or a truck hides her flap from the other carriageway too" {
  var crossing = Crossing(Level.night_freeway.layout(), 1)
  for _ in 0..145 {
    if aim.target(crossing.highway, crossing.mother()) is some((0, _)) { _ = crossing.flap() }
    _ = crossing.advance(Offset {})
  }

  expect crossing.flap()
  while crossing.flapping > 0 {
    before = copy crossing
    _ = crossing.advance(Offset {})
    expect not all_vehicles(crossing).any(driver => {
      driver.mood.surprise == tap_ticks
        and is_screened(before, driver, -100)
        and is_screened(crossing, driver, -100)
    })
  }
}

// Whether she's well within that driver's view, and far enough off for a glance.
fn is_in_plain_view(crossing: Crossing, driver: Vehicle) -> Bool {
  distance = on_map(crossing, driver, crossing.mother().x) - driver.front
  7000 <= distance <= crossing.layout.weather.visibility
    and (crossing.mother().y - driver.y).abs() <= distance
    and not is_screened(crossing, driver, 100)
}

// The eye marks someone who can see her, and nobody nearer in their lane is passed over.
fn check_eye(crossing: Crossing) {
  (_, driver) = aim.target(crossing.highway, crossing.mother()) else return
  expect not is_screened(crossing, driver, -100)
  for other in all_vehicles(crossing) {
    if other.lane == driver.lane and other.front > driver.front {
      expect not is_in_plain_view(crossing, other)
    }
  }
}

test "wherever she flaps from, it's at the nearest driver with a clear view over the whole map" {
  set_time_limit(120s)
  seed = each(0..3)
  var rng = random.new(seed), crossing = Crossing(each(courses).layout, seed)
  var way = Offset {}, startled = 0
  for _ in 0..30 * ticks_per_second {
    if rng.chance(0.05) {
      way = Offset { x: rng.between(-1000, 1000), y: rng.between(-300, 100) }
    }

    if aim.target(crossing.highway, crossing.mother()) is not none { _ = crossing.flap() }
    check_eye(crossing)

    // Drivers take turns within a tick, so a view counts as blocked if it is at both ends of one.
    before = copy crossing
    step = if crossing.ticks > 15 * ticks_per_second { autopilot.way(crossing) } else { way }
    _ = crossing.advance(step)
    for driver in all_vehicles(crossing) {
      if driver.mood.surprise != tap_ticks { continue }
      startled += 1
      expect not (is_screened(before, driver, -100) and is_screened(crossing, driver, -100))
    }
  }

  expect startled >= 2
}

test "she has breath for three flaps, and gets one back every two seconds on the grass" {
  var crossing = Crossing(Level.airport_run.layout(), 1)
  for _ in 0..3 {
    while not crossing.flap() { _ = crossing.advance(Offset {}) }
  }

  _ = crossing.advance(Offset {})
  expect not crossing.flap() and crossing.flaps == 3
  _ = play(edit crossing, 2)
  expect crossing.flap()
}

test "the mother can't wander off the map" {
  var crossing = Crossing(Level.mill_lane.layout(), 1)
  _ = play(edit crossing, 15, way: Offset { x: 1000, y: -1000 })
  expect crossing.mother() == Spot { x: 28_000, y: -3000 }
}

// The one vehicle that's blamed is honking, or has a duck just ahead of it or at its side.
fn check_blame(crossing: Crossing, events: [Event]) {
  blamed = crossing.fright else panic("nobody is blamed")
  [vehicle] = all_vehicles(crossing).filter(it => {
    it.id == blamed.id and (it.lane < crossing.layout.near_lanes) == (blamed.heading == :east)
  }) else panic("the vehicle isn't there")

  expect (blamed.cause == :horn) == events.has(:horn)
  expect if blamed.cause == :horn {
    vehicle.is_honking()
  } else {
    crossing.brood.ducks.any(duck => {
      x = on_map(crossing, vehicle, duck.spot.x)
      vehicle.rear() - 400 <= x <= vehicle.front + 600 + vehicle.speed / 4
        and (duck.spot.y - vehicle.y).abs() <= 2000
    })
  }
}

// Wanders about, mostly toward the river, and checks after every tick what no claim covers.
fn play_at_random(layout: Layout, seed: Int, size: FlapSize = :ordinary) {
  var rng = random.new(seed)
  var crossing = Crossing(layout, seed)
  var way = Offset {}
  var ticks_aloft = 0
  for _ in 0..40 * ticks_per_second {
    if rng.chance(0.1) {
      way = Offset { x: rng.between(-1000, 1000), y: rng.between(-500, 1000) }
    }

    if rng.chance(0.03) { _ = crossing.flap(size: size) }
    speeds = crossing.highway.roads.map(road => Map.of(road.vehicles, it => (it.id, it.speed)))
    events = crossing.advance(way)
    if events.any(event => event is :close_call(_) | :horn) { check_blame(crossing, events) }
    for index, road in crossing.highway.roads {
      for vehicle in road.vehicles {
        expect (speeds[index].get(vehicle.id) else 0) - vehicle.speed <= hardest_braking
      }
    }

    expect just_startled(crossing) == events.count(event => event is :caught_eye(_))
    ticks_aloft = if crossing.phase == :fluttering { ticks_aloft + 1 } else { 0 }
    expect ticks_aloft <= 5 * ticks_per_second
  }
}

test "in random play, brakes are enough, a flap startles one driver, and every flight ends" {
  set_time_limit(120s)
  play_at_random(each(courses).layout, each(0..3))
}

test "in random play with big flaps, brakes are still enough, and every flight ends" {
  set_time_limit(120s)
  play_at_random(each(courses).layout, each(0..2), size: :big)
}

test "without a flap, there's no moment at which the brood can just walk over" {
  set_time_limit(120s)
  var waiting = each(courses).start()
  for _ in 0..100 {
    for _ in 0..4 { _ = waiting.advance(Offset {}) }
    var rash = copy waiting
    while rash.phase == :walking { _ = rash.advance(north) }
    expect rash.phase == :fluttering and rash.mother().y < lane_width
  }
}

// Plays 40 seconds of tips and stray flaps, and boils every tick's ducks, traffic and events down
// to one number.
fn fingerprint(course: Course) -> u32 {
  var rng = random.new(course.seed), crossing = course.start(), digest: u32 = 0
  for _ in 0..40 * ticks_per_second {
    told = prompt_move(crossing, is_careful: course.is_on_walk)
    events = Move { ..told, is_flapping: told.is_flapping or rng.chance(0.01) }.make(edit crossing)
    var numbers: List<Int> = [
      crossing.breath,
      crossing.flapping,
      crossing.flaps,
      crossing.close_calls,
      events.size,
    ]
    for event in events {
      if event is :caught_eye(lane) { numbers.push(lane) }
    }

    for duck in crossing.brood.ducks { numbers.extend([duck.spot.x, duck.spot.y, duck.height]) }
    for it in all_vehicles(crossing) {
      numbers.extend([it.front, it.y, it.speed, it.mood.surprise])
    }

    for number in numbers { digest = digest *% 31 +% u32.wrap(number) }
  }

  digest
}

// These numbers were taken from the game as it was before it had a big flap.
test "a game with no big flap plays exactly as it always has" {
  set_time_limit(120s)
  expect courses.map(fingerprint) == [
    3614034554, 3553958505, 335012797, 2306378254, 143402839, 2596112935, 4215672157, 2751451888,
    913874983, 245302563, 4032299447, 3785546029, 700967521, 1359448490, 2679210040, 2979666989,
    1941086615, 3609432673, 1146468111, 1036927145, 3796609309, 2591391897, 4013826876,
  ]
}

// The lane, kind and distance in meters of each driver who saw a flap in the last tick.
fn startled_drivers(crossing: Crossing) -> List<(Int, Kind, Int)> {
  startled = all_vehicles(crossing).filter(it => it.mood.surprise == tap_ticks)
  startled.sorted_by(it => it.lane).map(it => {
    was_at = it.front - it.speed / ticks_per_second
    (Int(it.lane), it.kind, (on_map(crossing, it, crossing.mother().x) - was_at + 500) / 1000)
  })
}

test "on walk 7, a big flap has a car in each lane brake in the same tick" {
  var crossing = Crossing(route.layout_of(7, 1), route.seed_of(7, 1))
  expect crossing.flap(size: :big) and crossing.flaps == 2 and crossing.breath == flap_breath
  expect crossing.advance(Offset {}) == [:caught_eye(0), :caught_eye(1)]
  expect startled_drivers(crossing) == [(0, :car, 16), (1, :car, 18)]
  expect play(edit crossing, 2).is_empty()
}

test "on Night Freeway, a big flap startles three drivers, and nobody beyond the middle strip" {
  var crossing = Crossing(Level.night_freeway.layout(), 1)
  expect crossing.flap(size: :big)
  expect crossing.advance(Offset {}) == [:caught_eye(0), :caught_eye(1), :caught_eye(2)]
  expect startled_drivers(crossing) == [(0, :taxi, 16), (1, :van, 19), (2, :car, 9)]
  expect play(edit crossing, 2).is_empty()
}

test "a big flap reaches the far lanes from the middle strip, and not from the lane before it" {
  var crossing = Crossing(Level.night_freeway.layout(), 1), tries = 0
  while not crossing.is_past_island() {
    expect crossing.ticks < 120 * ticks_per_second
    if 2 * lane_width + 250 <= crossing.mother().y < 3 * lane_width {
      expect aim.big_targets(crossing.highway, crossing.mother()).is_empty()
      tries += 1
    }

    _ = take_tip(edit crossing)
  }

  _ = play(edit crossing, 20)
  expect tries > 0

  // Vans and trucks hide her from some lanes at some moments.
  var has_caught_all = false
  for _ in 0..5 * ticks_per_second {
    var trial = copy crossing
    expect trial.flap(size: :big)
    events = trial.advance(Offset {})
    check_big_flap(crossing, trial, events)
    if events == [:caught_eye(4), :caught_eye(5), :caught_eye(6)] { has_caught_all = true }
    _ = crossing.advance(Offset {})
  }

  expect has_caught_all
}

test "a big flap passes over a lane that's already braking, and still costs two" {
  var crossing = Crossing(Level.mill_lane.layout(), 1)
  _ = play(edit crossing, 3)
  expect crossing.flap()
  for _ in 0..3 { _ = crossing.advance(Offset {}) }
  expect crossing.flap(size: :big) and crossing.advance(Offset {}) == [:caught_eye(1)]
  expect startled_drivers(crossing) == [(1, :van, 18)]
  expect not crossing.flap() and crossing.flaps == 3
}

test "a big flap costs two with no lane left to stop, and nothing without the breath for it" {
  var crossing = Crossing(Level.mill_lane.layout(), 1)
  _ = play(edit crossing, 3)
  expect crossing.flap(size: :big)
  for _ in 0..flap_breath {
    breath = crossing.breath
    expect not crossing.flap(size: :big) and crossing.breath == breath and crossing.flaps == 2
    _ = crossing.advance(Offset {})
  }

  expect crossing.flap(size: :big) and crossing.flaps == 4 and crossing.breath == 0
  expect play(edit crossing, 1).is_empty()
}

fn braking_in_first_lane(crossing: Crossing) -> List<Vehicle> {
  all_vehicles(crossing).filter(it => it.lane == 0 and it.mood.surprise > 0)
}

test "a driver brakes for a big flap just as for an ordinary one" {
  var big = Crossing(Level.mill_lane.layout(), 1)
  _ = play(edit big, 3)
  var ordinary = copy big
  expect big.flap(size: :big) and ordinary.flap()
  for _ in 0..tap_ticks {
    _ = (big.advance(Offset {}), ordinary.advance(Offset {}))
    expect braking_in_first_lane(big).size == 1
    expect braking_in_first_lane(big) == braking_in_first_lane(ordinary)
  }
}

// The second lane's nearest driver is 20 m away, and the fog lets them see 16.
test "a big flap doesn't reach a driver who can't see her" {
  var crossing = Crossing(Level.marsh_causeway.layout(), 1)
  expect crossing.flap(size: :big) and play(edit crossing, 2) == [:caught_eye(0)]
}

// A van in the first lane hides her from a car that's 17 m away in the second.
test "a big flap goes to the next driver in a lane, if the nearest can't see her" {
  var crossing = Crossing(Level.mill_lane.layout(), 1)
  for _ in 0..35 { _ = crossing.advance(Offset {}) }
  expect crossing.flap(size: :big)
  _ = crossing.advance(Offset {})
  expect startled_drivers(crossing) == [(0, :car, 15), (1, :van, 30)]
}

test "a big flap that nobody can see goes on until somebody does" {
  var crossing = Crossing(Level.marsh_causeway.layout(), 1)
  for _ in 0..30 { _ = crossing.advance(Offset {}) }
  expect crossing.flap(size: :big) and crossing.advance(Offset {}).is_empty()
  expect not crossing.can_flap() and play(edit crossing, 2) == [:caught_eye(0)]
}

// The lanes that she has yet to set foot in, up to the first strip with no traffic.
fn lanes_before_grass(crossing: Crossing) -> List<Int> {
  y = crossing.mother().y
  var lanes = List<Int>()
  for lane in 0..8 {
    if crossing.highway.lanes().has(lane) {
      if y < lane * 3600 + 250 { lanes.push(lane) }
    } else if y < lane * 3600 {
      break
    }
  }

  lanes
}

// Checks a tick of a big flap, lane by lane. Drivers take turns within a tick, so a view counts as
// sure only if it has a tick's travel to spare.
fn check_big_flap(before: Crossing, after: Crossing, events: [Event]) {
  distance_of = Map.of(
    all_vehicles(before),
    it => ((it.lane, it.id), on_map(before, it, before.mother().x) - it.front),
  )
  for lane in before.highway.lanes() {
    startled = all_vehicles(after).filter(it => it.lane == lane and it.mood.surprise == tap_ticks)
    expect startled.size <= 1 and events.count(it => it == :caught_eye(lane)) == startled.size
    if not lanes_before_grass(before).has(lane)
        or not aim.is_flowing_at(before.highway, lane, before.mother()) {
      expect startled.is_empty()
      continue
    }

    coming =
      all_vehicles(before).filter(it => it.lane == lane and distance_of[(lane, it.id)] >= 7000)
    if coming.max_by(it => it.front) is some(nearest)
        and is_in_plain_view(before, nearest)
        and not is_screened(before, nearest, 600) {
      expect startled.map(it => it.id) == [nearest.id]
    }

    [braking] = startled else continue
    [driver] = coming.filter(it => it.id == braking.id) else panic("the driver was too near")
    expect distance_of[(lane, driver.id)] <= before.layout.weather.visibility
    expect not (is_screened(before, driver, -100) and is_screened(after, braking, -100))
    expect not coming.any(it => it.front > driver.front and is_in_plain_view(before, it))
  }
}

// At many moments on the way over, a copy of the crossing makes a big flap.
test "wherever she makes a big flap, the nearest driver who sees it in each flowing lane brakes" {
  set_time_limit(120s)
  course = each(courses)
  var crossing = course.start(), caught = 0
  for tick in 0..40 * ticks_per_second {
    if tick % 7 == 0 and crossing.can_flap(size: :big) {
      var trial = copy crossing, moments = 0
      expect trial.flap(size: :big)
      while trial.flapping > 0 {
        before = copy trial
        events = trial.advance(north)
        if moments == 0 { check_big_flap(before, trial, events) }
        if just_startled(trial) > 0 { moments += 1 }
      }

      expect moments <= 1
      caught += moments
    }

    may_flap = tick > 5 * ticks_per_second
    move = prompt_move(crossing, may_flap: may_flap, is_careful: course.is_on_walk)
    _ = move.make(edit crossing)
  }

  expect caught >= 10
}
