// Whom a big flap stops, and what it costs.
import ./aim { is_in_plain_view, is_screened }
import ./crossing { Crossing, Event, flap_breath }
import ./driver { tap_ticks }
import ./helpers { all_vehicles, courses, just_startled, north, on_map, play }
import ./level { Level }
import ./players { prompt_move, take_tip }
import ./route
import ./units { Offset, lane_width, ticks_per_second }
import ./vehicle { Kind, Vehicle }

// The lane, kind and distance in meters of each driver who saw a flap in the last tick.
fn startled_drivers(crossing: Crossing) -> List<(Int, Kind, Int)> {
  startled = all_vehicles(crossing).filter(it => it.mood.surprise == tap_ticks)
  startled.sorted_by(it => it.lane).map(it => {
    was_at = it.front - it.speed / ticks_per_second
    (Int(it.lane), it.kind, (on_map(crossing, it, crossing.mother().x) - was_at + 500) / 1000)
  })
}

test "on walk 7, a big flap has a car in each lane brake in the same tick" {
  var crossing = Crossing(route.layout_of(7, 1), route.seed_of(7, 1))
  expect crossing.flap(size: :big) and crossing.flaps == 2 and crossing.breath == flap_breath
  expect crossing.advance(Offset {}) == [:caught_eye(0), :caught_eye(1)]
  expect startled_drivers(crossing) == [(0, :car, 16), (1, :car, 18)]
  expect play(edit crossing, 2).is_empty()
}

test "on Night Freeway, a big flap startles three drivers, and nobody beyond the middle strip" {
  var crossing = Crossing(Level.night_freeway.layout(), 1)
  expect crossing.flap(size: :big)
  expect crossing.advance(Offset {}) == [:caught_eye(0), :caught_eye(1), :caught_eye(2)]
  expect startled_drivers(crossing) == [(0, :taxi, 16), (1, :van, 19), (2, :car, 9)]
  expect play(edit crossing, 2).is_empty()
}

test "a big flap reaches the far lanes from the middle strip, and not from the lane before it" {
  var crossing = Crossing(Level.night_freeway.layout(), 1), tries = 0
  while not crossing.has_reached_strip() {
    expect crossing.ticks < 120 * ticks_per_second
    if 2 * lane_width + 250 <= crossing.mother().y < 3 * lane_width {
      expect aim.big_targets(crossing.highway, crossing.mother()).is_empty()
      tries += 1
    }

    _ = take_tip(edit crossing)
  }

  _ = play(edit crossing, 20)
  expect tries > 0

  // Vans and trucks hide her from some lanes at some moments.
  var has_caught_all = false
  for _ in 0..5 * ticks_per_second {
    var trial = copy crossing
    expect trial.flap(size: :big)
    events = trial.advance(Offset {})
    check_big_flap(crossing, trial, events)
    if events == [:caught_eye(4), :caught_eye(5), :caught_eye(6)] { has_caught_all = true }
    _ = crossing.advance(Offset {})
  }

  expect has_caught_all
}

test "a big flap passes over a lane that's already braking, and still costs two" {
  var crossing = Crossing(Level.mill_lane.layout(), 1)
  _ = play(edit crossing, 3)
  expect crossing.flap()
  for _ in 0..3 { _ = crossing.advance(Offset {}) }
  expect crossing.flap(size: :big) and crossing.advance(Offset {}) == [:caught_eye(1)]
  expect startled_drivers(crossing) == [(1, :van, 18)]
  expect not crossing.flap() and crossing.flaps == 3
}

test "a big flap costs two with no lane left to stop, and nothing without the breath for it" {
  var crossing = Crossing(Level.mill_lane.layout(), 1)
  _ = play(edit crossing, 3)
  expect crossing.flap(size: :big)
  for _ in 0..flap_breath {
    breath = crossing.breath
    expect not crossing.flap(size: :big) and crossing.breath == breath and crossing.flaps == 2
    _ = crossing.advance(Offset {})
  }

  expect crossing.flap(size: :big) and crossing.flaps == 4 and crossing.breath == 0
  expect play(edit crossing, 1).is_empty()
}

fn braking_in_first_lane(crossing: Crossing) -> List<Vehicle> {
  all_vehicles(crossing).filter(it => it.lane == 0 and it.mood.surprise > 0)
}

test "a driver brakes for a big flap just as for an ordinary one" {
  var big = Crossing(Level.mill_lane.layout(), 1)
  _ = play(edit big, 3)
  var ordinary = copy big
  expect big.flap(size: :big) and ordinary.flap()
  for _ in 0..tap_ticks {
    _ = (big.advance(Offset {}), ordinary.advance(Offset {}))
    expect braking_in_first_lane(big).size == 1
    expect braking_in_first_lane(big) == braking_in_first_lane(ordinary)
  }
}

// The second lane's nearest driver is 20 m away, and the fog lets them see 16.
test "a big flap doesn't reach a driver who can't see her" {
  var crossing = Crossing(Level.marsh_causeway.layout(), 1)
  expect crossing.flap(size: :big) and play(edit crossing, 2) == [:caught_eye(0)]
}

// A van in the first lane hides her from a car that's 17 m away in the second.
test "a big flap goes to the next driver in a lane, if the nearest can't see her" {
  var crossing = Crossing(Level.mill_lane.layout(), 1)
  for _ in 0..35 { _ = crossing.advance(Offset {}) }
  expect crossing.flap(size: :big)
  _ = crossing.advance(Offset {})
  expect startled_drivers(crossing) == [(0, :car, 15), (1, :van, 30)]
}

test "a big flap that nobody can see goes on until somebody does" {
  var crossing = Crossing(Level.marsh_causeway.layout(), 1)
  for _ in 0..30 { _ = crossing.advance(Offset {}) }
  expect crossing.flap(size: :big) and crossing.advance(Offset {}).is_empty()
  expect not crossing.can_flap() and play(edit crossing, 2) == [:caught_eye(0)]
}

// The lanes that she has yet to set foot in, up to the first strip with no traffic.
fn lanes_before_grass(crossing: Crossing) -> List<Int> {
  y = crossing.mother().y
  var lanes = List<Int>()
  for lane in 0..8 {
    if crossing.highway.lanes().has(lane) {
      if y < lane * 3600 + 250 { lanes.push(lane) }
    } else if y < lane * 3600 {
      break
    }
  }

  lanes
}

// Checks a tick of a big flap, lane by lane. Drivers take turns within a tick, so a view counts as
// sure only if it has a tick's travel to spare.
fn check_big_flap(before: Crossing, after: Crossing, events: [Event]) {
  distance_of = Map.of(
    all_vehicles(before),
    it => ((it.lane, it.id), on_map(before, it, before.mother().x) - it.front),
  )
  for lane in before.highway.lanes() {
    startled = all_vehicles(after).filter(it => it.lane == lane and it.mood.surprise == tap_ticks)
    expect startled.size <= 1 and events.count(it => it == :caught_eye(lane)) == startled.size
    if not lanes_before_grass(before).has(lane)
        or not aim.is_flowing_at(before.highway, lane, before.mother()) {
      expect startled.is_empty()
      continue
    }

    coming =
      all_vehicles(before).filter(it => it.lane == lane and distance_of[(lane, it.id)] >= 7000)
    if coming.max_by(it => it.front) is some(nearest)
        and is_in_plain_view(before, nearest)
        and not is_screened(before, nearest, 600) {
      expect startled.map(it => it.id) == [nearest.id]
    }

    [braking] = startled else continue
    [driver] = coming.filter(it => it.id == braking.id) else panic("the driver was too near")
    expect distance_of[(lane, driver.id)] <= before.layout.weather.visibility
    expect not (is_screened(before, driver, -100) and is_screened(after, braking, -100))
    expect not coming.any(it => it.front > driver.front and is_in_plain_view(before, it))
  }
}

// At many moments on the way over, a copy of the crossing makes a big flap.
test "wherever she makes a big flap, the nearest driver who sees it in each flowing lane brakes" {
  set_time_limit(120s)
  course = each(courses)
  var crossing = course.start(), caught = 0
  for tick in 0..40 * ticks_per_second {
    if tick % 7 == 0 and crossing.can_flap(size: :big) {
      var trial = copy crossing, moments = 0
      expect trial.flap(size: :big)
      while trial.flapping > 0 {
        before = copy trial
        events = trial.advance(north)
        if moments == 0 { check_big_flap(before, trial, events) }
        if just_startled(trial) > 0 { moments += 1 }
      }

      expect moments <= 1
      caught += moments
    }

    may_flap = tick > 5 * ticks_per_second
    move = prompt_move(crossing, may_flap: may_flap, is_careful: course.is_on_walk)
    _ = move.make(edit crossing)
  }

  expect caught >= 10
}
