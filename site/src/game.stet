// The crossing that's being played, and the clock that runs it.
import browser

import ./draw/camera { Camera }
import ./draw/scene { Scene }
import ./draw/shapes { Pen }
import ./rules/crossing { Crossing }
import ./rules/units { Offset, ticks_per_second }

const tick_seconds = 1.0 / F64(ticks_per_second)

pub var crossing = Crossing(:mill_lane, Random.below(1_000_000))
var scene = Scene(@crossing)

// Time that has passed, but isn't yet enough for a tick.
var spare_seconds = 0.0

pub fn camera() -> Camera {
  (width, height) = Window.size()
  @scene.camera(@crossing, F64(width), F64(height))
}

pub fn pass_time(seconds: F64) {
  @spare_seconds += seconds
  while @spare_seconds >= tick_seconds {
    @spare_seconds -= tick_seconds
    _ = @crossing.advance(Offset {})
  }

  @scene.animate(@crossing, seconds)
}

pub fn draw(pen: Pen) {
  @scene.draw(pen, @crossing, camera(), 1.0 - @spare_seconds / tick_seconds)
}
