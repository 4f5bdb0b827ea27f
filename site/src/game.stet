// The crossing that's being played, and the clock that runs it.
import browser

import ./controls
import ./draw/camera { Camera }
import ./draw/scene { Scene }
import ./draw/shapes { Pen }
import ./rules/crossing { Crossing }
import ./rules/units { ticks_per_second }

const tick_seconds = 1.0 / F64(ticks_per_second)

pub var crossing = Crossing(:mill_lane, Random.below(1_000_000))
var scene = Scene(@crossing)

// Time that has passed, but isn't yet enough for a tick.
var spare_seconds = 0.0

pub fn camera() -> Camera {
  (width, height) = Window.size()
  @scene.camera(@crossing, F64(width), F64(height))
}

pub fn pass_time(seconds: F64) {
  @spare_seconds += seconds
  while @spare_seconds >= tick_seconds {
    @spare_seconds -= tick_seconds
    tick()
  }

  @scene.animate(@crossing, seconds)
}

fn tick() {
  way = controls.steer(@crossing.mother(), camera())
  for event in @crossing.advance(way) {
    @scene.show(event)
    if event is :close_call(_) | :horn { controls.let_go() }
  }
}

pub fn flap() {
  if @crossing.flap() { @scene.show_flap() }
}

pub fn draw(pen: Pen) {
  @scene.draw(pen, @crossing, camera(), 1.0 - @spare_seconds / tick_seconds, controls.destination)
}
