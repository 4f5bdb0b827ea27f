// Fog, dusk and darkness, which lie over the road and its traffic, but under the ducks.
import browser

import ./point { Point, meters }
import ./shapes { Pen, oval }
import ./theme { Theme }
import ./traffic { Sprite }

// `visibility` is how far the drivers can see, in meters.
pub fn draw(pen: Pen, theme: Theme, mother: Point, visibility: F64, sprites: [Sprite], time: F64) {
  match theme {
    :morning | :dusty => {}
    :foggy => draw_fog(pen, mother, visibility, time)
    :sunset => {
      tint(pen, "#ffe0cc")
      for sprite in sprites { draw_beams(pen, sprite, 0.1) }
    }
    :night => {
      tint(pen, "#6270b0")
      for sprite in sprites { draw_beams(pen, sprite, 0.4) }
    }
  }
}

fn cover(pen: Pen) { pen.fill_rect(-200, -200, 400, 400) }

fn tint(pen: Pen, color: Str) {
  pen.global_composite_operation = :multiply
  pen.fill_style = color
  cover(pen)
  pen.global_composite_operation = :source_over
}

fn draw_fog(pen: Pen, mother: Point, visibility: F64, time: F64) {
  fog = pen.create_radial_gradient(
    mother.x,
    mother.y,
    visibility / 3.0,
    mother.x,
    mother.y,
    visibility * 2.0,
  )
  fog.add_color_stop(0, "rgb(226 234 234 / 0.08)")
  fog.add_color_stop(0.45, "rgb(226 234 234 / 0.38)")
  fog.add_color_stop(1, "rgb(226 234 234 / 0.76)")
  pen.fill_style = fog
  cover(pen)

  for wisp in 0..16 {
    x = (F64(wisp) * 47.0 + time * (0.5 + 0.2 * F64(wisp % 3))).floor_mod(180.0) - 90.0
    y = F64(wisp * 13 % 34) - 7.0
    for size in [1.0, 0.85, 0.7, 0.55] {
      oval(pen, x, y, 11.0 * size, 1.7 * size, "rgb(240 245 245 / 0.035)")
    }
  }
}

fn draw_beams(pen: Pen, sprite: Sprite, brightness: F64) {
  half = meters(sprite.vehicle.kind.half_width)
  sprite.draw_in_place(pen, () => {
    light = pen.create_linear_gradient(0, 0, 8, 0)
    light.add_color_stop(0, "rgb(255 240 180 / {brightness})")
    light.add_color_stop(1, "rgb(255 240 180 / 0)")
    pen.fill_style = light
    for side in [-1.0, 1.0] {
      pen.begin_path()
      pen.move_to(-0.1, side * (half - 0.15))
      pen.line_to(8, side * (half + 1.0))
      pen.line_to(8, -side * 0.7)
      pen.line_to(-0.1, side * (half - 0.55))
      pen.fill()
    }
  })
}
