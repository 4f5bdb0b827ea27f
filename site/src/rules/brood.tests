import ./helpers { north, plan_with }
import ./road { Plan }

const start = Spot { x: 0, y: -1000 }

fn empty_highway() -> Highway { Highway([Plan { ..plan_with(2), mix: [] }], 1) }

fn line_length(brood: Brood) -> Int {
  brood.mother().spot.offset_to(brood.ducks[duckling_count].spot).length()
}

test "the line stretches while the mother walks, and bunches up when she stops" {
  highway = empty_highway()
  var brood = Brood(start)
  expect line_length(brood) == 500 + 9 * 820
  for _ in 0..150 { expect brood.walk(Offset { x: -1000 }, highway) is none }
  expect brood.mother().spot == Spot { x: -150 * 115, y: -1000 }
  expect line_length(brood) > 11_000

  for _ in 0..150 { expect brood.walk(Offset {}, highway) is none }
  expect line_length(brood) < 8000
}

test "a step into fast traffic is a close call, and isn't taken" {
  highway = Highway([plan_with(2)], 1)
  passing = highway.roads[0].vehicles.first_where(it => it.lane == 0 and it.front.abs() < 15_000)
  var brood = Brood(Spot { x: (passing else panic("the lane is empty")).front, y: -100 })
  for _ in 0..10 { _ = brood.walk(north, highway) }
  expect brood.walk(north, highway) is not none
  expect brood.mother().spot.y < 300
}

test "the brood flutters to any refuge, and lands in a line" (x: i8) {
  highway = empty_highway()
  refuge = Spot { x: Int(x) * 218, y: -1500 }
  var brood = Brood(Spot { x: 0, y: 5000 })
  for _ in 0..200 { brood.flutter(refuge, highway) }
  expect brood.has_landed_at(refuge) and brood.is_on_foot()
  expect brood.mother().spot == refuge and line_length(brood) == 500 + 9 * 820
}
