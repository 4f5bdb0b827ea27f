// Fits the map to the window. In a tall window the road runs down the screen, and not across it.
import ./point { Point }

// How much of the map to show beside the road, in meters.
const near_margin = 4.5
const far_margin = 7.0

// The scenery and the traffic reach this far from the middle of the map.
pub const map_edge = 76.0

// The height of the controls along the top of the window, and along the bottom, as in hud.css.
const top_bar = 56.0

fn bottom_bar(height: F64) -> F64 {
  if height <= 480.0 { 40.0 } else { 112.0 }
}

pub data Camera {
  width: F64,
  height: F64,
  // Pixels in a meter.
  scale: F64,
  // The place on the map that's at `center()`.
  focus: Point,
}

// A camera that shows the whole depth of the road, around `x` along it. `pan` moves it toward the
// river.
pub fn Camera.new(width: F64, height: F64, road_depth: F64, x: F64, pan: F64 = 0.0) -> Camera {
  free_height = max(height - top_bar - bottom_bar(height), 100.0)
  (along, across) = if height > width { (height, width) } else { (width, free_height) }
  least_shown = if height > width { 50.0 } else { 48.0 }
  fitting = min(along / least_shown, across / (near_margin + road_depth + far_margin))
  scale = max(fitting, along / (2.0 * map_edge))

  slack = max(map_edge - along / scale / 2.0, 0.0)
  focus = Point {
    x: x.clamp(-slack, slack),
    y: (road_depth + far_margin - near_margin) / 2.0 + pan,
  }

  Camera { width, height, scale, focus }
}

pub fn Camera.is_upright(self) -> Bool { @height > @width }

fn Camera.center(self) -> Point {
  Point { x: @width / 2.0, y: (@height + top_bar - bottom_bar(@height)) / 2.0 }
}

// Turns a direction on the screen into one on the map, and also back again.
pub fn Camera.turned(self, way: Point) -> Point {
  if @is_upright() { Point { x: way.y, y: way.x } } else { Point { x: way.x, y: -way.y } }
}

pub fn Camera.to_screen(self, place: Point) -> Point {
  @center() + @turned(place - @focus) * @scale
}

pub fn Camera.to_map(self, pixel: Point) -> Point { @focus + @turned(pixel - @center()) / @scale }

// Whether any of the road within `reach` of that place along it could be on the screen.
pub fn Camera.shows(self, x: F64, reach: F64) -> Bool {
  (x - @focus.x).abs() < (max(@width, @height) / 2.0 + bottom_bar(@height)) / @scale + reach
}
