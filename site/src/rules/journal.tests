import ./helpers { all_vehicles, wait_for_target }
import ./level { Level }
import ./players { take_tip }
import ./vehicle { Vehicle }

fn watch(edit journal: Journal, edit crossing: Crossing, seconds: Int) {
  for _ in 0..seconds * ticks_per_second {
    events = crossing.advance(Offset {})
    journal.record(crossing, events)
  }
}

test "while nothing happens, nobody is delayed and only the last moments are kept" {
  var crossing = Crossing(Level.marsh_causeway.layout(), 1), journal = Journal()
  watch(edit journal, edit crossing, 10)
  expect journal.drivers_slowed() == 0 and journal.ticks_lost() == 0 and journal.longest_queue == 0
  expect journal.snapshots.map(snapshot => snapshot.tick) == List.filled_by(10, i => 240 + 6 * i)

  // The near lanes run east, and the far ones west.
  expect journal.strokes(0).all(stroke => stroke.to_x - stroke.from_x == 6 * 416)
  expect journal.strokes(4).all(stroke => stroke.to_x - stroke.from_x == -6 * 416)
  expect journal.strokes(4).size > 100 and journal.strokes(2).is_empty()
}

test "the figures agree with a count that's kept by hand" {
  var crossing = Crossing(Level.mill_lane.layout(), 1), journal = Journal()
  wait_for_target(edit crossing)
  expect crossing.flap()

  var slowed = Set<Int>(), queue = 0, meters_lost = 0.0
  for _ in 0..15 * ticks_per_second {
    events = crossing.advance(Offset {})
    journal.record(crossing, events)
    var standing = [0, 0]
    for vehicle in crossing.highway.roads[0].vehicles {
      if vehicle.speed < 9000 { slowed.add(vehicle.id) }
      if vehicle.speed == 0 { standing[vehicle.lane] += 1 }
      meters_lost += F64(vehicle.cruise - vehicle.speed) / 30_000.0
    }

    queue = max(queue, max(standing[0], standing[1]))
  }

  expect journal.flaps == [Flap { tick: 0, x: 6000, lane: 0 }]
  expect journal.drivers_slowed() == slowed.size and slowed.size > 15
  expect journal.longest_queue == queue and queue > 5

  // The two lanes cruise at 12.5 and 13 meters a second.
  expect meters_lost / 13.1 < F64(journal.ticks_lost()) / 30.0 < meters_lost / 12.5
}

test "a long crossing is thinned evenly, and keeps its beginning" {
  set_time_limit(120s)
  var crossing = Crossing(Level.mill_lane.layout(), 1), journal = Journal()
  wait_for_target(edit crossing)
  expect crossing.flap()
  watch(edit journal, edit crossing, 170)
  expect journal.snapshots.map(snapshot => snapshot.tick) == List.filled_by(213, i => 24 * i)
}

// Lanes 0 and 1 of Marsh Causeway run east, and lanes 3 and 4 west.
fn middle_of(vehicle: Vehicle) -> Int {
  (vehicle.front - vehicle.kind.length / 2) * (if vehicle.lane < 2 { 1 } else { -1 })
}

test "on a divided road, a thinned journal agrees with a plain record of every tick" {
  set_time_limit(120s)
  var crossing = Crossing(Level.marsh_causeway.layout(), 1), journal = Journal()
  var history = List<List<Vehicle>>(), slowed = Set<(Bool, Int)>(), queue = 0, lost = 0.0
  for tick in 0..100 * ticks_per_second {
    events = take_tip(edit crossing)
    journal.record(crossing, events)

    vehicles = all_vehicles(crossing)
    for vehicle in vehicles {
      if vehicle.speed < 9000 { slowed.add((vehicle.lane < 2, vehicle.id)) }
      lost += 1.0 - F64(vehicle.speed) / F64(vehicle.cruise)
    }

    for lane in 0..5 {
      queue = max(queue, vehicles.count(it => it.lane == lane and it.speed == 0))
    }

    history.push(vehicles)
  }

  expect journal.drivers_slowed() == slowed.size and journal.longest_queue == queue
  expect F64(journal.ticks_lost()).is_near(lost, lost / 200.0)

  for lane in [0, 1, 3, 4] {
    var wanted = List<Stroke>()
    for tick in 12..history.size by 12 {
      for now in history[tick] {
        was = history[tick - 12].first_where(it => it.id == now.id and it.lane == lane)
          else continue
        if now.lane != lane { continue }
        wanted.push(Stroke {
          from_tick: tick - 12,
          from_x: middle_of(was),
          to_tick: tick,
          to_x: middle_of(now),
          pace: pace_of(now.speed),
        })
      }
    }

    expect wanted.any(stroke => stroke.pace == :stopped) and journal.strokes(lane) == wanted
  }
}

test pace_of {
  0    => :stopped
  1    => :crawling
  3999 => :crawling
  4000 => :slowed
  8999 => :slowed
  9000 => :flowing
}
