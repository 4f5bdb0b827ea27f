import ./helpers { courses, north }
import ./level { traffic_seed }
import ./players { take_tip }
import ./route { RoadNumber, WalkNumber, layout_of, seed_of }
import ./units { Offset, ticks_per_second }

// Takes every tip, after making that many pointless flaps, and perhaps one rash step.
fn cross(extra_flaps: Int, is_rash: Bool) -> Crossing {
  var crossing = Crossing(Level.mill_lane.layout(), 1)
  while is_rash and crossing.close_calls == 0 { _ = crossing.advance(north) }
  while crossing.flaps < extra_flaps {
    _ = crossing.flap()
    _ = crossing.advance(Offset {})
  }

  while crossing.phase != :arrived {
    expect outcome(crossing) is none and crossing.ticks < 3000
    _ = take_tip(edit crossing)
  }

  crossing
}

test "arriving earns a star, and so do keeping to par and having no close call" {
  expect outcome(cross(0, false))?.stars == 3
  expect outcome(cross(3, false))?.stars == 2
  expect outcome(cross(3, true))?.stars == 1
}

test "a road keeps its most stars and its quickest time" {
  var records = Records {}
  records.add(:quarry_road, Best { stars: 3, ticks: 900 })
  records.add(:quarry_road, Best { stars: 1, ticks: 600 })
  expect records.on(:quarry_road) == Best { stars: 3, ticks: 600 }
  expect records.on(:mill_lane) is none
}

test "every road's three stars can be earned, by someone who picks their moment" {
  set_time_limit(120s)
  level = each(Level.all)
  patience = [2, 4, 7, 12, 3][Int(level)] * ticks_per_second
  var crossing = Crossing(level.layout(), traffic_seed)
  while crossing.phase != :arrived and crossing.ticks < 60 * ticks_per_second {
    _ = take_tip(edit crossing, may_flap: crossing.ticks >= patience)
  }

  expect outcome(crossing)?.stars == 3
}

// The same player tries setting out at each second of the first minute.
fn can_earn_three_stars(start: Crossing) -> Bool {
  var waiting = start
  for _ in 0..60 {
    var crossing = copy waiting
    while crossing.phase == :walking and crossing.flaps <= crossing.layout.par() {
      _ = take_tip(edit crossing)
    }

    if outcome(crossing)?.stars == 3 { return true }
    for _ in 0..ticks_per_second { _ = waiting.advance(Offset {}) }
  }

  false
}

test "three stars can be earned on each kind of road that a walk has" {
  set_time_limit(120s)
  expect can_earn_three_stars(each(courses.filter(it => it.is_on_walk)).start())
}

test "three stars can be earned on a road of any walk" (number: WalkNumber, road: RoadNumber) {
  set_time_limit(120s)
  expect can_earn_three_stars(Crossing(layout_of(number, road), seed_of(number, road)))
}
