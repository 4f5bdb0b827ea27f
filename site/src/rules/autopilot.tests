import ./level { Level }
import ./players { take_tip }
import ./units { ticks_per_second }

test "the way that the menu's demonstration takes gets across" {
  var crossing = Crossing(Level.mill_lane.layout(), each(0..4))
  for _ in 0..25 * ticks_per_second { _ = take_tip(edit crossing) }

  expect crossing.phase == :arrived
}
