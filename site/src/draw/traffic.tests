import ../rules/crossing { Crossing }
import ../rules/level { Level }

test "each vehicle is drawn where the rules have it, on either side of the road" {
  highway = Crossing(Level.marsh_causeway.layout(), 1).highway
  shown = sprites(highway, Camera(1280.0, 720.0, 18.0, 0.0), 0.0)
  for heading in Heading.all { expect shown.count(sprite => sprite.heading == heading) >= 8 }
  for sprite in shown {
    forward = if sprite.vehicle.lane < 2 { 1.0 } else { -1.0 }
    expect sprite.bumper.x == forward * F64(sprite.vehicle.front) / 1000.0
    expect sprite.bumper.y.is_near(3.6 * F64(sprite.vehicle.lane) + 1.8, 0.001)
    expect sprite.behind_bumper(2.0).x == sprite.bumper.x - 2.0 * forward
  }
}
