import ./crossing { Crossing }
import ./helpers { courses }

test read_number {
  "1"                    => 1
  " 007 "                => 7
  "99999999"             => 99_999_999
  "0"                    => none
  "100000000"            => none
  "99999999999999999999" => none
  "-7"                   => none
  "12.5"                 => none
  "1e3"                  => none
  "ducks"                => none
  ""                     => none
}

test "a day's number is its date" {
  expect number_on(time.Date.parse("2027-01-08") else panic("no date")) == 20_270_108
  expect number_on(time.Date.parse("2031-12-31") else panic("no date")) == 20_311_231
}

fn outline(number: WalkNumber) -> Text {
  layouts(number).map(it => "{it.near_lanes}+{it.far_lanes} {it.weather.name}").join(", ")
}

// Friends compare their results, so a number has to mean the same in every release.
test "a number's roads and traffic never change" {
  expect outline(7)
    == "2+0 clear, 2+0 clear, 3+0 night, 3+0 clear, 2+2 fog, 2+3 clear, 4+0 night, 3+2 fog, 3+3 night"
  expect outline(20_270_108)
    == "2+0 clear, 2+0 clear, 3+0 night, 3+0 fog, 2+2 night, 2+3 fog, 4+0 clear, 3+2 night, 3+3 fog"
  vehicles = Crossing(layout_of(7, 9), seed_of(7, 9)).highway.roads[1].vehicles
  expect vehicles[..3].map(it => (it.kind, it.lane, it.front))
    == [(:car, 6, 79_184), (:car, 6, 66_288), (:truck, 5, 75_078)]
}

test "each road of a walk has other traffic than its neighbors, and the next walk's" {
  var seen = Set<List<Int>>()
  for number in [7, 8, 99_999_999] {
    for road in 1..=road_count {
      vehicles = Crossing(layout_of(number, road), seed_of(number, road)).highway.roads[0].vehicles
      seen.add(vehicles.map(it => Int(it.front)))
    }
  }

  expect seen.size == 27
}

// The tests of the five roads' rules run on each of `courses`.
test "there are 18 kinds of road on walks, and the tests have one of each" (number: WalkNumber) {
  expect courses.count(it => it.is_on_walk) == 18
  for layout in layouts(number) {
    expect courses.any(it => it.is_on_walk and it.layout == layout)
  }
}
