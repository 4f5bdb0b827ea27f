// Close calls, the refuge, breath and arriving. Flaps are tested in aim.tests and big_flap.tests.
import ./coach
import ./helpers { course_of, courses, north, play }
import ./level { Level }
import ./players { follow_coach }

test "walking straight out is a close call, and the brood flutters back to the bank" {
  var crossing = each(courses).start()
  while crossing.phase == :walking { _ = crossing.advance(north) }
  expect crossing.phase == :fluttering and crossing.close_calls == 1
  expect not crossing.flap()

  _ = play(edit crossing, 3)
  expect crossing.phase == :walking and crossing.close_calls == 1
  expect crossing.brood.ducks.all(duck => duck.height == 0 and duck.spot.y == -1100)
}

test "without a flap, there's no moment at which the brood can just walk over" {
  set_time_limit(120s)
  var waiting = each(courses).start()
  for _ in 0..100 {
    for _ in 0..4 { _ = waiting.advance(Offset {}) }
    var rash = copy waiting
    while rash.phase == :walking { _ = rash.advance(north) }
    expect rash.phase == :fluttering and rash.mother().y < lane_width
  }
}

test "a driver who is kept waiting sounds the horn, which sends back even those who were across" {
  var crossing = follow_coach(course_of(:mill_lane, 1), until_y: 2 * lane_width + 2500)
  var events = List<Event>()
  for _ in 0..16 * ticks_per_second { events.append(crossing.advance(Offset {})) }
  expect events == [:horn] and crossing.close_calls == 1
  expect crossing.brood.ducks.all(duck => duck.spot.y < 0)
}

test "once the brood has reached the middle strip, a close call sends it back only that far" {
  var crossing = follow_coach(course_of(:marsh_causeway, 3), until_y: 9000)
  expect not crossing.has_reached_strip() and coach.tip(crossing) == :gather
  for _ in 0..4 * ticks_per_second { _ = crossing.advance(Offset { x: -1000 }) }
  expect crossing.has_reached_strip() and coach.tip(crossing) != :gather

  while crossing.phase == :walking { _ = crossing.advance(north) }
  expect crossing.fright?.heading == :west and coach.tip(crossing) == :too_near
  while crossing.phase == :fluttering { _ = crossing.advance(Offset {}) }
  expect crossing.brood.ducks.all(duck => duck.spot.y == 9000)
}

test "if the whole brood walks back to the near bank, a close call doesn't fly it over the road" {
  var crossing = follow_coach(course_of(:marsh_causeway, 0), until_y: 9000)
  while not crossing.has_reached_strip() { _ = crossing.advance(Offset { x: -1000 }) }
  while crossing.brood.ducks.any(duck => duck.spot.y > 0) {
    way = if crossing.mother().y > -1000 { Offset { y: -1000 } } else { Offset { x: -1000 } }
    _ = crossing.advance(way)
    expect crossing.phase == :walking
  }

  for _ in 0..10 * ticks_per_second { _ = crossing.advance(Offset {}) }
  while crossing.phase == :walking { _ = crossing.advance(north) }
  while crossing.phase == :fluttering { _ = crossing.advance(Offset {}) }
  expect crossing.brood.ducks.all(duck => duck.spot.y == -1100)
}

test "she has breath for three flaps, and gets one back every two seconds on the grass" {
  var crossing = Crossing(Level.airport_run.layout(), 1)
  for _ in 0..3 {
    while not crossing.flap() { _ = crossing.advance(Offset {}) }
  }

  _ = crossing.advance(Offset {})
  expect not crossing.flap() and crossing.flaps == 3
  _ = play(edit crossing, 2)
  expect crossing.flap()
}

test "breath doesn't come back on the road" {
  var crossing = follow_coach(course_of(:mill_lane, 1), until_y: lane_width + 1000)
  breath = crossing.breath
  for _ in 0..ticks_per_second { _ = crossing.advance(Offset {}) }
  expect crossing.breath == breath and breath < full_breath
}

test "the mother can't wander off the map" {
  var crossing = Crossing(Level.mill_lane.layout(), 1)
  _ = play(edit crossing, 15, way: Offset { x: 1000, y: -1000 })
  expect crossing.mother() == Spot { x: 28_000, y: -3000 }
}

test "once they have arrived, the ducks stay across and the score stands still" {
  var crossing = follow_coach(course_of(:mill_lane, 1))
  ticks = crossing.ticks
  for _ in 0..10 * ticks_per_second {
    expect not crossing.flap()
    expect crossing.advance(Offset { y: -1000 }).is_empty()
    expect crossing.ducklings_across() == 9
  }

  expect crossing.ticks == ticks
}

test "the crossing doesn't count while the mother is across and a duckling isn't" {
  var crossing = follow_coach(course_of(:mill_lane, 1), until_y: 2 * lane_width + 2500)
  for _ in 0..3 * ticks_per_second { _ = crossing.advance(Offset {}) }
  expect crossing.phase == :walking and crossing.ducklings_across() == 2
  expect coach.tip(crossing) == :lead_on
}

test "walking straight into the river is enough to bring the last duckling off the road" {
  var crossing = follow_coach(course_of(:mill_lane, 1), until_y: 2 * lane_width + 4000)
  for _ in 0..4 * ticks_per_second { _ = crossing.advance(Offset {}) }
  expect crossing.phase == :arrived
}
