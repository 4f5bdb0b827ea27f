import ./helpers { vehicle_at }
import ./sight { Figure, look }

const hurried = Vehicle { ..vehicle_at(0, speed: 8000), is_restless: true }
const dawdler = vehicle_at(12_000, speed: 2000)
const far_ahead = vehicle_at(40_000, lane: 1, speed: 12_000)

fn choice(others: List<Vehicle>, ducks: List<Figure> = [], last: Lane = 1) -> Lane {
  traffic = others + [hurried, dawdler, far_ahead]
  choose_lane(hurried, look(hurried, traffic, [], ducks, 30_000), traffic, 0, last)
}

test "a driver who is held up moves into a free lane, if the road has one" {
  expect choice([]) == 1
  expect choice([], last: 0) == 0
}

test "there's no room beside another vehicle, or in front of one that couldn't slow down in time" {
  expect choice([vehicle_at(-2000, lane: 1, speed: 8000)]) == 0
  expect choice([vehicle_at(-9000, lane: 1, speed: 13_000)]) == 0
  expect choice([vehicle_at(-9000, lane: 1, speed: 8000)]) == 1
}

test "there's no room in a lane where the driver can see a duck" {
  expect choice([], ducks: [Figure { x: 7000, y: 5400, pose: :duckling }]) == 0
}

test "a driver between lanes minds the vehicle ahead in each" {
  between = Vehicle { ..hurried, lane: 1 }
  quick = vehicle_at(7000, lane: 1, speed: 12_000)
  outlook = look(between, [between, dawdler, quick, far_ahead], [], [], 30_000)
  expect outlook.ahead == quick and outlook.also_ahead == dawdler
  expect look(hurried, [hurried, dawdler, vehicle_at(30_000)], [], [], 30_000).also_ahead is none
}

test "a driver between lanes doesn't mind a vehicle that's beyond another in its lane" {
  between = Vehicle { ..hurried, lane: 1 }
  quick = vehicle_at(7000, lane: 1, speed: 12_000)
  merging = Vehicle { ..vehicle_at(14_000, speed: 12_000), lane: 1 }
  outlook = look(between, [between, quick, merging, vehicle_at(21_000)], [], [], 30_000)
  expect outlook.ahead == quick and outlook.also_ahead is none
}
