// The crossing that's being played, and the clock that runs it.
import browser

import ./controls
import ./draw/camera { Camera }
import ./draw/scene { Scene }
import ./draw/shapes { Pen }
import ./rules/coach
import ./rules/crossing { Crossing, Event }
import ./rules/level { Level }
import ./rules/units { Offset, ticks_per_second }

const tick_seconds = 1.0 / F64(ticks_per_second)

// How long the ducks are left to swim after they have arrived.
const celebration_ticks = 3 * ticks_per_second

pub type Screen = menu | playing | paused

pub var screen = Screen.menu
pub var crossing = new_crossing(:mill_lane)
var scene = Scene(@crossing)
var ticks_since_arrival = 0

// Time that has passed, but isn't yet enough for a tick.
var spare_seconds = 0.0

fn new_crossing(level: Level) -> Crossing { Crossing(level, Random.below(1_000_000)) }

fn set_up(level: Level, next_screen: Screen) {
  @crossing = new_crossing(level)
  @scene = Scene(@crossing)
  @ticks_since_arrival = 0
  @screen = next_screen
  controls.let_go()
}

pub fn start(level: Level) { set_up(level, :playing) }

// Behind the menu, the game plays itself on that road.
pub fn show_menu(level: Level) { set_up(level, :menu) }

pub fn pause() {
  controls.let_go()
  if @screen == :playing { @screen = :paused }
}

pub fn resume() {
  if @screen == :paused { @screen = :playing }
}

pub fn flap() {
  if @crossing.flap() { @scene.show_flap() }
}

pub fn pass_time(seconds: F64) {
  if @screen == :paused { return }
  @spare_seconds += seconds
  while @spare_seconds >= tick_seconds {
    @spare_seconds -= tick_seconds
    if @screen == :menu { demonstrate() } else { play() }
  }

  @scene.animate(@crossing, seconds)
}

fn play() {
  way = controls.steer(@crossing.mother(), camera())
  for event in advance(way) {
    if event is :close_call(_) | :horn { controls.let_go() }
  }
}

fn demonstrate() {
  if @crossing.ticks > 2 * ticks_per_second and coach.tip(@crossing) == :flap { flap() }
  _ = advance(coach.way(@crossing))
  if @ticks_since_arrival > 2 * celebration_ticks { show_menu(@crossing.level) }
}

fn advance(way: Offset) -> List<Event> {
  events = @crossing.advance(way)
  for event in events { @scene.show(event) }
  if @crossing.phase == :arrived { @ticks_since_arrival += 1 }
  events
}

pub fn camera() -> Camera {
  (width, height) = Window.size()
  @scene.camera(@crossing, F64(width), F64(height))
}

pub fn draw(pen: Pen) {
  lag = 1.0 - @spare_seconds / tick_seconds
  @scene.draw(pen, @crossing, camera(), lag, controls.destination)
}
