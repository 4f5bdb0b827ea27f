// The whole length of the road in a thin strip, where a jam can be seen traveling backward.
import browser

import ../rules/crossing { Crossing }
import ../rules/journal { marks_on }
import ../rules/road { entrance, exit }
import ../rules/units { lane_width }
import ./camera { Camera }
import ./point { meters }
import ./shapes { Pen }
import ./waves { backdrop, color_of, duck_color }

pub const width = 1500.0
pub const height = 96.0

pub fn draw(pen: Pen, crossing: Crossing, camera: Camera) {
  highway = crossing.highway
  left = meters(entrance)
  right = meters(if highway.roads.size > 1 { -entrance } else { exit })
  bank = 2.4
  depth = meters(highway.far_edge()) + 2.0 * bank

  // From here on, the pen works in the map's meters.
  pen.reset_transform()
  pen.translate(0, height)
  pen.scale(width / (right - left), -height / depth)
  pen.translate(-left, bank)
  pen.fill_style = backdrop
  pen.fill_rect(left, -bank, right - left, depth)

  // The part that's on the screen is lighter.
  shown = max(camera.width, camera.height) / camera.scale
  pen.fill_style = "rgb(255 255 255 / 0.14)"
  pen.fill_rect(camera.focus.x - shown / 2.0, -bank, shown, depth)

  for mark in marks_on(highway) {
    pen.fill_style = color_of(mark.pace)
    pen.fill_rect(meters(mark.x) - 2.4, meters(mark.lane * lane_width) + 0.7, 4.8, 2.2)
  }

  pen.fill_style = duck_color
  for duck in crossing.brood.ducks {
    pen.fill_rect(
      meters(duck.spot.x) - 0.5,
      min(meters(duck.spot.y), depth - 1.5 * bank) - 0.5,
      1,
      1,
    )
  }
}
