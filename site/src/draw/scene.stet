// The picture of a crossing, and the state that only the picture needs.
import browser

import ../rules/crossing { Crossing }
import ./camera { Camera }
import ./ducks { Puppet }
import ./point { easing, meters, point_of }
import ./scenery { Prop }
import ./shapes { Pen, on_map }
import ./theme { theme_of }
import ./traffic

pub type Scene {
  props: List<Prop>,
  puppets: List<Puppet>,
  // Where the camera looks, along the road.
  focus: F64,
  time: F64 = 0.0,
}

pub fn Scene.new(crossing: Crossing) -> Scene {
  Scene {
    props: scenery.plant(crossing.highway),
    puppets: crossing.brood.ducks.map(duck => Puppet { at: point_of(duck.spot) }),
    focus: wanted_focus(crossing),
  }
}

// The camera looks toward the traffic that the mother has to deal with next.
fn wanted_focus(crossing: Crossing) -> F64 {
  meters(crossing.mother().x) + (if crossing.is_past_island() { 8.0 } else { -8.0 })
}

pub fn Scene.camera(self, crossing: Crossing, width: F64, height: F64) -> Camera {
  Camera(width, height, meters(crossing.highway.far_edge()), @focus)
}

pub fn Scene.animate(edit self, crossing: Crossing, seconds: F64) {
  @time += seconds
  @focus += (wanted_focus(crossing) - @focus) * easing(1.5, seconds)
  for place, duck in crossing.brood.ducks { @puppets[place].follow(duck, seconds) }
}

pub fn Scene.draw(self, pen: Pen, crossing: Crossing, camera: Camera, lag: F64) {
  sprites = traffic.sprites(crossing.highway, camera, lag)
  shore = scenery.shore_of(crossing.highway)
  on_map(pen, camera, () => {
    scenery.draw(pen, camera, theme_of(crossing.level), crossing.highway, @props, @time)
    for sprite in sprites { traffic.draw(pen, sprite) }
    for sprite in sprites { traffic.draw_lamps(pen, sprite, @time) }
    ducks.draw(pen, @puppets, crossing.flapping > 0, shore, @time)
  })
}
