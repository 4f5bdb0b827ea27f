// The marks that show what the drivers are thinking, and where it's safe to walk.
import browser
import math { pi, tau }

import ../rules/aim
import ../rules/coach
import ../rules/crossing { Crossing }
import ../rules/units { center_of }
import ../rules/vehicle { patience }
import ./camera { Camera }
import ./point { Point, meters, point_of }
import ./shapes { Pen, bar, disc, ink, label, line, placed, ring }
import ./traffic { Sprite }

// This is drawn on the map. The lane that she's to cross next is the brightest.
pub fn draw_gaps(pen: Pen, camera: Camera, crossing: Crossing) {
  next_lane = coach.next_lane(crossing)
  for gap in coach.open_gaps(crossing) {
    (from, to) = (meters(gap.from), meters(gap.to))
    if not camera.shows(from, to - from) { continue }
    color = if gap.lane == next_lane { "rgb(90 235 140 / 0.62)" } else { "rgb(90 235 140 / 0.26)" }
    bar(pen, from, to, 1.35, 0.35, color, y: meters(center_of(gap.lane)))
  }
}

// Stripes the road where a truck's driver can't see a duckling.
pub fn draw_blind_spot(pen: Pen, sprite: Sprite) {
  length = meters(sprite.vehicle.kind.blind_spot())
  if length == 0.0 or sprite.vehicle.mood.hesitation == 0 { return }
  sprite.draw_in_place(pen, () => {
    for stripe in 0..4 {
      x = length * F64(stripe) / 4.0
      line(
        pen,
        Point { x: x + 0.1, y: -1.0 },
        Point { x: x + 0.7, y: 1.0 },
        0.22,
        "rgb(255 110 80 / 0.6)",
      )
    }
  })
}

// Rings the vehicle that sent the brood flying back.
pub fn draw_blame(pen: Pen, crossing: Crossing, sprites: [Sprite]) {
  fright = crossing.fright else return
  sprite = sprites.first_where(it => it.heading == fright.heading and it.vehicle.id == fright.id)
    else return

  kind = sprite.vehicle.kind
  (length, half) = (meters(kind.length), meters(kind.half_width) + 0.7)
  sprite.draw_in_place(pen, () => {
    pen.begin_path()
    pen.round_rect(-length - 0.9, -half, length + 1.8, 2.0 * half, half)
    for (color, width) in [("white", 0.5), ("#ff2d55", 0.3)] {
      pen.stroke_style = color
      pen.line_width = width
      pen.stroke()
    }
  })
}

// The rest are drawn in pixels, so that they stay upright and readable at any scale.
pub fn draw_eye_contact(
  pen: Pen,
  camera: Camera,
  crossing: Crossing,
  sprites: [Sprite],
  time: F64,
) {
  if not crossing.can_flap() { return }
  (road, driver) = aim.target(crossing.highway, crossing.mother()) else return
  heading = crossing.highway.roads[road].plan.heading
  sprite =
    sprites.first_where(it => it.heading == heading and it.vehicle.id == driver.id) else return

  eye = camera.to_screen(sprite.behind_bumper(2.2))
  pen.set_line_dash([3.0, 8.0])
  pen.line_dash_offset = -30.0 * time
  line(pen, camera.to_screen(point_of(crossing.mother())), eye, 3.0, "rgb(255 225 90 / 0.95)")
  pen.set_line_dash([])
  pen.line_dash_offset = 0
  badge(pen, camera, eye, "#ffd23d", () => draw_eye(pen))
}

fn draw_eye(pen: Pen) {
  pen.begin_path()
  pen.move_to(-11, 0)
  pen.quadratic_curve_to(0, -13, 11, 0)
  pen.quadratic_curve_to(0, 13, -11, 0)
  pen.fill_style = "white"
  pen.fill()
  pen.stroke_style = ink
  pen.line_width = 1.6
  pen.stroke()
  disc(pen, 0.0, 0.0, 4.2, ink)
}

pub fn draw_mood(pen: Pen, camera: Camera, sprite: Sprite) {
  mood = sprite.vehicle.mood
  roof = camera.to_screen(sprite.behind_bumper(2.2))
  if mood.surprise > 0 {
    badge(pen, camera, roof, "#e5412d", () => label(pen, "!", Point { y: 1.0 }, 22.0, "white"))
  } else if mood.waited > 0 {
    spent = min(F64(mood.waited) / F64(patience(sprite.vehicle.kind)), 1.0)
    badge(pen, camera, roof, "white", () => draw_timer(pen, spent))
  }
}

// A pie that empties as the driver's patience does.
fn draw_timer(pen: Pen, spent: F64) {
  pen.fill_style = if spent < 0.5 {
    "#2fa35c"
  } else if spent < 0.75 {
    "#f0a020"
  } else {
    "#e5412d"
  }

  pen.begin_path()
  pen.move_to(0, 0)
  pen.arc(0, 0, 11.5, tau * spent - pi / 2.0, tau - pi / 2.0)
  pen.fill()
}

fn badge(pen: Pen, camera: Camera, at: Point, color: Str, draw: fn()) {
  size = (camera.scale / 22.0).clamp(0.7, 1.2)
  placed(pen, at, 0.0, () => {
    pen.scale(size, size)
    disc(pen, 0.0, 0.0, 16.5, ink)
    disc(pen, 0.0, 0.0, 15.0, color)
    draw()
  })
}

pub fn draw_destination(pen: Pen, camera: Camera, destination: Point, time: F64) {
  at = camera.to_screen(destination)
  ring(pen, at.x, at.y, 9.0 + 2.0 * (time * 7.0).sin(), 2.5, "white")
}
