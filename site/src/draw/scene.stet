// The picture of a crossing, and the state that only the picture needs.
import browser

import ../rules/crossing { Crossing, Event, FlapSize }
import ./camera { Camera }
import ./ducks { Puppet }
import ./effects { Effect }
import ./hints
import ./point { Point, easing, meters, point_of }
import ./scenery { Prop }
import ./shapes { Pen, on_map }
import ./theme { Theme }
import ./traffic { Sprite }
import ./weather

pub type Scene {
  theme: Theme,
  props: List<Prop>,
  puppets: List<Puppet>,
  effects: List<Effect> = [],
  // Where the camera looks, along the road.
  focus: F64,
  // How far it has followed the ducks into the river.
  pan: F64 = 0.0,
  time: F64 = 0.0,
  // From 0 while the brood is awake, to 1 once it has settled down to sleep.
  drowsiness: F64 = 0.0,
}

pub fn Scene.new(crossing: Crossing, theme: Theme) -> Scene {
  Scene {
    theme,
    props: scenery.plant(crossing.highway),
    puppets: crossing.brood.ducks.map(duck => Puppet { at: point_of(duck.spot) }),
    focus: wanted_focus(crossing),
  }
}

// The camera looks toward the traffic that the mother has to deal with next.
fn wanted_focus(crossing: Crossing) -> F64 {
  meters(crossing.mother().x)
    + (if crossing.phase == :arrived {
      0.0
    } else if crossing.has_reached_strip() {
      8.0
    } else {
      -8.0
    })
}

pub fn Scene.camera(self, crossing: Crossing, width: F64, height: F64) -> Camera {
  Camera(width, height, meters(crossing.highway.far_edge()), @focus, pan: @pan)
}

pub fn Scene.animate(edit self, crossing: Crossing, seconds: F64, is_asleep: Bool = false) {
  @time += seconds
  if is_asleep { @drowsiness = min(@drowsiness + seconds, 1.0) }
  @focus += (wanted_focus(crossing) - @focus) * easing(1.5, seconds)
  if crossing.phase == :arrived { @pan += (6.0 - @pan) * easing(1.2, seconds) }
  for place, duck in crossing.brood.ducks { @puppets[place].follow(duck, seconds) }
  effects.age(edit @effects, seconds)
}

pub fn Scene.show_flap(edit self, size: FlapSize) {
  mother = @puppets[0].at
  @effects.push(effects.quack(mother))
  if size == :big { @effects.append(effects.big_quack(mother)) }
  @effects.append(effects.feathers(mother, if size == :big { 14 } else { 4 }, "#fffdf6"))
}

pub fn Scene.show(edit self, event: Event) {
  mother = @puppets[0].at
  match event {
    :caught_eye(_) => {}
    :close_call(spot) => @scatter("Too close!", point_of(spot))
    :horn => @scatter("HONK!", mother)
    :reached_strip => @effects.push(effects.word("Halfway!", mother))
    :reached_home => @effects.push(effects.word("All nine!", mother))
  }
}

pub fn Scene.celebrate(edit self) {
  for puppet in @puppets { @effects.append(effects.confetti(puppet.at)) }
}

fn Scene.scatter(edit self, text: Str, at: Point) {
  for puppet in @puppets { @effects.append(effects.feathers(puppet.at, 3, "#ffe066")) }
  @effects.push(effects.word(text, at))
}

// `destination` is where the player has sent the mother, if anywhere.
pub fn Scene.draw(
  self,
  pen: Pen,
  crossing: Crossing,
  camera: Camera,
  lag: F64,
  destination: Point?,
) {
  sprites = traffic.sprites(crossing.highway, camera, lag)
  on_map(pen, camera, () => @draw_world(pen, crossing, camera, sprites))

  if @drowsiness > 0.0 {
    ducks.draw_snores(pen, camera, @puppets, @drowsiness, @time)
  } else {
    hints.draw_eye_contact(pen, camera, crossing, sprites, @time)
  }

  for sprite in sprites { hints.draw_mood(pen, camera, sprite) }
  if destination is some(place) { hints.draw_destination(pen, camera, place, @time) }
  for effect in @effects { effects.draw(pen, camera, effect) }
}

fn Scene.draw_world(self, pen: Pen, crossing: Crossing, camera: Camera, sprites: [Sprite]) {
  visibility = meters(crossing.layout.weather.visibility)
  scenery.draw(pen, camera, @theme, crossing.highway, @props, @time)
  for sprite in sprites { hints.draw_blind_spot(pen, sprite) }
  for sprite in sprites { traffic.draw(pen, sprite) }
  weather.draw(pen, @theme, @puppets[0].at, visibility, sprites, @time)
  if crossing.phase != :arrived and @drowsiness == 0.0 { hints.draw_gaps(pen, camera, crossing) }
  for sprite in sprites { traffic.draw_lamps(pen, sprite, @time) }
  hints.draw_blame(pen, crossing, sprites)
  shore = scenery.shore_of(crossing.highway)
  leap = if crossing.flapping == 0 { 0.0 } else if crossing.flap_size == :big { 1.2 } else { 0.45 }
  ducks.draw(pen, @puppets, leap, @drowsiness, shore, @time)
}
