// The crossing that's being played, and the clock that runs it.
import browser
import storage

import ./controls
import ./draw/camera { Camera }
import ./draw/scene { Scene }
import ./draw/shapes { Pen }
import ./draw/theme { Theme, theme_in, theme_of }
import ./rules/autopilot
import ./rules/coach
import ./rules/crossing { Event, FlapSize }
import ./rules/journal { Journal }
import ./rules/level { Level, traffic_seed }
import ./rules/records { Records, outcome }
import ./rules/route { WalkNumber }
import ./rules/units { Offset, ticks_per_second }
import ./rules/walk { Outing, Unfinished }
import ./saved_walks
import ./sound

// How long the ducks are left to swim after they have arrived, or to sleep, before the report.
const closing_ticks = 3 * ticks_per_second

pub type Screen = menu | playing | paused | report

pub var screen = Screen.menu

// The last of the five roads to be chosen, which the menu comes back to.
pub var level = Level.mill_lane

pub var outing = Outing(@level, traffic_seed)
pub live crossing = @outing.crossing
pub var journal = Journal()
var scene = Scene(@crossing, theme_of(@level))
var ticks_at_rest = 0

live saved = storage.slot("records", Records {})
pub live records = @saved.value

// Whether the menu is showing because another tab took over the walk.
pub var was_overtaken = false

// The part of a tick that has passed since the last whole one.
var spare_ticks = 0.0

fn set_up(take next: Outing, theme: Theme, next_screen: Screen) {
  @outing = next
  @journal = Journal(first_tick: @crossing.ticks)
  @scene = Scene(@crossing, theme)
  @ticks_at_rest = 0
  @spare_ticks = 0.0
  @screen = next_screen
  if next_screen != :menu { @was_overtaken = false }
  controls.let_go()
}

pub fn start(chosen: Level) {
  sound.wake()
  @level = chosen
  set_up(Outing(chosen, traffic_seed), theme_of(chosen), :playing)
}

// Puts the brood on the near bank of the walk's first uncrossed road.
fn set_out(walk: Unfinished) {
  sound.wake()
  next = Outing.on_walk(walk)
  theme = theme_in(next.crossing.layout.weather)
  set_up(next, theme, :playing)
}

pub fn begin_walk(number: WalkNumber) { set_out(saved_walks.begin(number)) }

pub fn continue_walk() {
  if saved_walks.take_up() is some(walk) { set_out(walk) }
}

// This does nothing once the walk has ended.
pub fn go_on() {
  if @outing.unfinished_walk() is some(walk) { set_out(walk) }
}

pub fn start_over() {
  if @outing.walk is none { start(@level) } else { go_on() }
}

// Behind the menu, the game plays itself on that road.
pub fn show_menu(chosen: Level) {
  @level = chosen
  set_up(Outing(chosen, Random.below(1000)), theme_of(chosen), :menu)
}

pub fn pause() {
  controls.let_go()
  if @screen == :playing { @screen = :paused }
}

pub fn resume() {
  if @screen == :paused { @screen = :playing }
}

pub fn flap(size: FlapSize = :ordinary) {
  has_flapped = @outing.flap(size: size)
  if not has_flapped { return }
  is_still_ours = save_walk()
  if not is_still_ours { return leave_walk_to_other_tab() }
  @scene.show_flap(size)
  if @screen == :playing { sound.quack(size) }
}

pub fn pass_time(milliseconds: F64) {
  if @screen == :paused { return }
  @spare_ticks += milliseconds * F64(ticks_per_second) / 1000.0
  while @spare_ticks >= 1.0 {
    @spare_ticks -= 1.0
    match @screen {
      :menu => demonstrate()
      :playing => play()
      :paused | :report => _ = advance(Offset {})
    }
  }

  @scene.animate(@crossing, milliseconds / 1000.0, is_asleep: @outing.is_asleep())
}

// One tick of the player's game.
fn play() {
  if @outing.is_walk_over() { wind_down_walk() }
  way = controls.steer(@crossing.mother(), camera())
  events = advance(way)
  is_still_ours = save_walk()
  if not is_still_ours { return leave_walk_to_other_tab() }

  @journal.record(@crossing, events)
  announce(events)
  stop_leading_after(events)
  if events.has(:reached_home) { save_result() }
  if @ticks_at_rest > closing_ticks { show_report() }
}

// After a close call, nothing may be waiting to lead her straight back into the traffic as she
// lands. So the close call lets go of the controls, and a press during the flight is ignored.
tested claim if @crossing.phase == :fluttering { controls.destination is none }

fn stop_leading_after(events: [Event]) {
  if events.any(event => event is :close_call(_) | :horn | :reached_home) { controls.let_go() }
}

pub fn lead_by_pointer(event: PointerEvent) {
  if @screen == :playing and @crossing.phase != :fluttering {
    controls.press_pointer(event, camera())
  }
}

// The player has nothing more to do, and no jam is coming for the chart to wait for.
fn wind_down_walk() {
  controls.let_go()
  @journal.stop_waiting_for_jam()
}

fn announce(events: [Event]) {
  for event in events { sound.play(event) }
  if events.has(:reached_home) and @outing.is_at_lake() {
    @scene.celebrate()
    sound.fanfare()
  }
}

fn show_report() {
  @journal.record_aftermath(@crossing)
  @screen = :report
}

// Call this after every flap and tick, so that a reload can undo none of them. It returns false if
// another tab has taken over the walk.
fn save_walk() -> Bool {
  walk = @outing.walk else return true
  saved_walks.keep(walk)
}

fn leave_walk_to_other_tab() {
  show_menu(@level)
  @was_overtaken = true
}

fn save_result() {
  if @outing.walk is some(walk) { return saved_walks.add_result(walk) }
  crossed = @level
  latest = outcome(@crossing) else return
  @saved.change(it => it.add(crossed, latest))
}

// One tick of the game behind the menu.
fn demonstrate() {
  if @crossing.ticks > 2 * ticks_per_second and coach.tip(@crossing) == :flap { flap() }
  _ = advance(autopilot.way(@crossing))
  if @ticks_at_rest > 2 * closing_ticks { show_menu(@level) }
}

fn advance(way: Offset) -> List<Event> {
  events = @outing.advance(way)
  for event in events { @scene.show(event) }
  if @crossing.phase == :arrived or @outing.is_asleep() { @ticks_at_rest += 1 }
  events
}

pub fn camera() -> Camera {
  (width, height) = Window.size()
  @scene.camera(@crossing, F64(width), F64(height))
}

pub fn draw(pen: Pen) {
  @scene.draw(pen, @crossing, camera(), 1.0 - @spare_ticks, controls.destination)
}
