import random

import ./helpers { Course, all_vehicles, courses }
import ./players { Move, prompt_move }
import ./units { ticks_per_second }

// Plays 40 seconds of tips and stray flaps, and boils every tick's ducks, traffic and events down
// to one number.
fn fingerprint(course: Course) -> u32 {
  var rng = random.new(course.seed), crossing = course.start(), digest: u32 = 0
  for _ in 0..40 * ticks_per_second {
    told = prompt_move(crossing, is_careful: course.is_on_walk)
    events = Move { ..told, is_flapping: told.is_flapping or rng.chance(0.01) }.make(edit crossing)
    var numbers: List<Int> = [
      crossing.breath,
      crossing.flapping,
      crossing.flaps,
      crossing.close_calls,
      events.size,
    ]
    for event in events {
      if event is :caught_eye(lane) { numbers.push(lane) }
    }

    for duck in crossing.brood.ducks { numbers.extend([duck.spot.x, duck.spot.y, duck.height]) }
    for it in all_vehicles(crossing) {
      numbers.extend([it.front, it.y, it.speed, it.mood.surprise])
    }

    for number in numbers { digest = digest *% 31 +% u32.wrap(number) }
  }

  digest
}

// Players compare their times, so these numbers should change only if the game is meant to. A
// change to the tips or to the autopilot changes the moves, and so the numbers too.
test "on every kind of road, the same steps and ordinary flaps give the same game, tick for tick" {
  set_time_limit(120s)
  expect courses.map(fingerprint) == [
    3614034554, 3553958505, 335012797, 2306378254, 143402839, 2596112935, 4215672157, 2751451888,
    913874983, 245302563, 4032299447, 3785546029, 700967521, 1359448490, 2679210040, 2979666989,
    1941086615, 3609432673, 1146468111, 1036927145, 3796609309, 2591391897, 4013826876,
  ]
}
