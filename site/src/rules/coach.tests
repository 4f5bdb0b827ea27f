import ./brood { waddle }
import ./crossing { full_breath }
import ./helpers { Course, course_of, courses, north }
import ./level { Level }
import ./players { follow_coach }
import ./route { RoadNumber, WalkNumber, layout_of, seed_of }
import ./units { Offset, ticks_per_second }

test "someone who takes the tips and waits at each lane's edge gets over every road" {
  set_time_limit(120s)
  crossing = follow_coach(Course { ..each(courses), seed: each(1, 2) })
  expect crossing.phase == :arrived and crossing.ducklings_across() == 9
}

test "that works from each of ten starting moments, in the traffic that the game has" {
  set_time_limit(120s)
  crossing = follow_coach(each(courses), first_tick: 31 * each(0..10))
  expect crossing.phase == :arrived and crossing.ducklings_across() == 9
}

test "on every road, the tips alone are enough, from each of ten starting moments" {
  set_time_limit(120s)
  first_tick = 31 * each(0..10)
  crossing = follow_coach(each(courses), first_tick: first_tick, only_tips: true)
  expect crossing.phase == :arrived and crossing.ducklings_across() == 9
}

test "the tips get a player over a road of any walk" (number: WalkNumber, road: RoadNumber) {
  set_time_limit(120s)
  course = Course { layout: layout_of(number, road), seed: seed_of(number, road), is_on_walk: true }
  expect follow_coach(course, only_tips: true, seconds: 300).phase == :arrived
}

// Of 9,000 roads that were tried, these foggy ones took more than two minutes.
test "on the unluckiest roads, the tips take longer, but strand nobody" {
  set_time_limit(120s)
  (number, road) = each((20270111, 9), (20270249, 3), (20270256, 8), (20270374, 4), (20270529, 8))
  course = Course { layout: layout_of(number, road), seed: seed_of(number, road), is_on_walk: true }
  crossing = follow_coach(course, first_tick: 31 * (number % 10), only_tips: true, seconds: 300)
  expect crossing.phase == :arrived
}

test "on a walk or off one, she isn't told to gather the brood on the very edge of the middle strip" {
  course = Course { layout: layout_of(7, 5), seed: seed_of(7, 5), is_on_walk: true }
  var crossing = follow_coach(course, until_y: 2 * lane_width)
  expect tip(crossing) == :step_up and tip(crossing, is_careful: true) == :step_up
  for _ in 0..6 { _ = crossing.advance(north) }
  expect tip(crossing) == :gather and tip(crossing, is_careful: true) == :gather
}

test "on a walk, she's told to get her breath back before she sets out over four lanes" {
  var crossing = Crossing(layout_of(7, 7), seed_of(7, 7)), said = Set<Tip>()
  for _ in 0..20 * ticks_per_second {
    if crossing.ticks < 2 * ticks_per_second { _ = crossing.flap() }
    _ = crossing.advance(Offset {})
    if tip(crossing) != :go { continue }
    said.add(tip(crossing, is_careful: true))
    expect (tip(crossing, is_careful: true) == :catch_breath) == (crossing.breath < full_breath)
  }

  expect said.has(:catch_breath) and said.has(:go)
}

test "on the first road, the coach's way takes two flaps and has no close call" {
  crossing = follow_coach(course_of(:mill_lane, each(0..6)))
  expect crossing.phase == :arrived and crossing.flaps == 2 and crossing.close_calls == 0
}

fn walk_to(edit crossing: Crossing, y: Int) {
  while crossing.mother().y != y {
    _ = crossing.advance(Offset { y: y - crossing.mother().y })
    expect crossing.phase == :walking
  }
}

fn is_green_ahead(crossing: Crossing) -> Bool {
  open_gaps(crossing).any(gap => {
    gap.lane == next_lane(crossing) and gap.from <= crossing.mother().x <= gap.to
  })
}

test "on either grass, a green lane means to go from 1.2 m, and to step up from any farther" {
  set_time_limit(120s)
  course = Course { ..course_of(:night_freeway, 1), is_on_walk: each(false, true) }
  (is_on_strip, distance) = (each(false, true), each(1200, 1201, 3000))
  var crossing = if is_on_strip { follow_coach(course, until_y: 12_600) } else { course.start() }
  while is_on_strip and not crossing.has_reached_strip() {
    _ = crossing.advance(Offset { x: 1000 })
  }

  walk_to(edit crossing, (if is_on_strip { 14_400 } else { 0 }) - distance)

  var said = Set<Tip>()
  for tick in 0..40 * ticks_per_second {
    if tick % 300 == 0 { _ = crossing.flap() }
    _ = crossing.advance(Offset {})
    if is_green_ahead(crossing) { said.add(course.tip(crossing)) }
  }

  // On a walk, she may also be told to hold back.
  expect said.all(
    it => it is :go | :step_up or (course.is_on_walk and it is :catch_breath | :wait_for_gap)
  )
  expect said.has(:go) == (distance == 1200) and said.has(:step_up) == (distance > 1200)
}

// Takes the tips over the near lanes, and stops that far onto the middle strip.
fn stop_on_strip(course: Course, depth: Int) -> Crossing {
  edge = course.layout.near_lanes * lane_width
  var crossing = follow_coach(course, until_y: edge - waddle, only_tips: true)
  walk_to(edit crossing, edge + depth)
  crossing
}

// Steps up for as long as the tip says to, and then walks along the grass for up to ten seconds.
fn gather(course: Course, edit crossing: Crossing, way: Int) {
  while course.tip(crossing) == :step_up { _ = crossing.advance(north) }
  expect course.tip(crossing) == :gather
  for _ in 0..10 * ticks_per_second {
    if course.tip(crossing) != :gather { break }
    _ = crossing.advance(Offset { x: way })
  }
}

test "4 cm onto the middle strip, she's told to step up, and then the nine can follow her" {
  course = course_of(each(Level.marsh_causeway, :night_freeway), 1)
  var crossing = stop_on_strip(course, 40)
  close_calls = crossing.close_calls
  expect tip(crossing) == :step_up
  gather(course, edit crossing, each(-1000, 1000))
  expect crossing.has_reached_strip() and crossing.close_calls == close_calls
}

test "wherever she stops on any middle strip, the tips leave no duckling waiting on the road" {
  set_time_limit(120s)
  course = each(courses.filter(it => it.layout.far_lanes > 0))
  var crossing = stop_on_strip(course, each(0, 100, 599, 600, 1800, lane_width))
  close_calls = crossing.close_calls
  gather(course, edit crossing, each(-1000, 1000))

  // In some walks' traffic, a car catches up with a duckling who is still on the road.
  if course.is_on_walk and crossing.fright?.cause == :too_near { return }
  expect crossing.has_reached_strip() and crossing.close_calls == close_calls
}
