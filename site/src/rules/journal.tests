import ./helpers { wait_for_target }

fn watch(edit journal: Journal, edit crossing: Crossing, seconds: Int) {
  for _ in 0..seconds * ticks_per_second {
    events = crossing.advance(Offset {})
    journal.record(crossing, events)
  }
}

test "while nothing happens, nobody is delayed and only the last moments are kept" {
  var crossing = Crossing(:marsh_causeway, 1), journal = Journal()
  watch(edit journal, edit crossing, 10)
  expect journal.drivers_slowed() == 0 and journal.ticks_lost() == 0 and journal.longest_queue == 0
  expect journal.snapshots.map(snapshot => snapshot.tick) == List.filled_by(10, i => 240 + 6 * i)

  // The near lanes run east, and the far ones west.
  expect journal.strokes(0).all(stroke => stroke.to_x - stroke.from_x == 6 * 416)
  expect journal.strokes(4).all(stroke => stroke.to_x - stroke.from_x == -6 * 416)
  expect journal.strokes(4).size > 100 and journal.strokes(2).is_empty()
}

test "the figures agree with a count that's kept by hand" {
  var crossing = Crossing(:mill_lane, 1), journal = Journal()
  wait_for_target(edit crossing)
  expect crossing.flap()

  var slowed = Set<Int>(), queue = 0, meters_lost = 0.0
  for _ in 0..15 * ticks_per_second {
    events = crossing.advance(Offset {})
    journal.record(crossing, events)
    var standing = [0, 0]
    for vehicle in crossing.highway.roads[0].vehicles {
      if vehicle.speed < 9000 { slowed.add(vehicle.id) }
      if vehicle.speed == 0 { standing[vehicle.lane] += 1 }
      meters_lost += F64(vehicle.cruise - vehicle.speed) / 30_000.0
    }

    queue = max(queue, max(standing[0], standing[1]))
  }

  expect journal.flaps == [Flap { tick: 0, x: 6000, lane: 0 }]
  expect journal.drivers_slowed() == slowed.size and slowed.size > 15
  expect journal.longest_queue == queue and queue > 5

  // The two lanes cruise at 12.5 and 13 meters a second.
  expect meters_lost / 13.1 < F64(journal.ticks_lost()) / 30.0 < meters_lost / 12.5
}

test "a long crossing is thinned evenly, and keeps its beginning" {
  set_time_limit(120s)
  var crossing = Crossing(:mill_lane, 1), journal = Journal()
  wait_for_target(edit crossing)
  expect crossing.flap()
  watch(edit journal, edit crossing, 170)
  expect journal.snapshots.map(snapshot => snapshot.tick) == List.filled_by(213, i => 24 * i)
}
