import ./brood { waddle }
import ./coach
import ./crossing { Crossing }
import ./helpers { wait_for_target }
import ./level { Level }
import ./sight { vehicle_ahead }
import ./units { Offset, lane_width, stride, ticks_per_second }

test "left alone, the traffic never leaves a gap for even one duck to cross a lane" {
  set_time_limit(120s)
  var crossing = Crossing(each(Level.all), 1)
  ticks_to_cross = lane_width / waddle
  for _ in 0..60 {
    for _ in 0..ticks_per_second { _ = crossing.advance(Offset {}) }
    for road in crossing.highway.roads {
      for vehicle in road.vehicles {
        ahead = vehicle_ahead(vehicle, road.vehicles) else continue
        expect vehicle.gap_to(ahead) / stride(vehicle.speed) < ticks_to_cross
      }
    }

    expect coach.open_gaps(crossing).is_empty()
  }
}

// The gap that's nearest to the start of the road.
fn last_gap(crossing: Crossing) -> Gap {
  gaps_in(crossing.highway.roads[0], 0).first() else panic("the lane has no gap")
}

test "a flap opens gaps, and they ripple backward along the lane" {
  var crossing = Crossing(:mill_lane, each(1, 2, 3))
  wait_for_target(edit crossing)
  expect crossing.flap()
  for _ in 0..3 * ticks_per_second { _ = crossing.advance(Offset {}) }
  early = last_gap(crossing)
  for _ in 0..5 * ticks_per_second { _ = crossing.advance(Offset {}) }
  expect last_gap(crossing).to < early.from - 20 * meter
}
