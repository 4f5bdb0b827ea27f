// The meadow, the road's surface and the river.
import browser
import math { tau }
import random

import ../rules/crossing { far_bank }
import ../rules/highway { Highway }
import ../rules/road { Plan }
import ../rules/units { lane_width }
import ./camera { Camera, map_edge }
import ./point { Point, meters }
import ./shapes { Pen, bar, disc, line, oval, shadow }
import ./theme { Theme }

type Growth = tuft | flower | bush | reeds | lily | ripple

pub type Prop { growth: Growth, at: Point, size: F64 }

pub fn shore_of(highway: Highway) -> F64 { meters(highway.far_edge() + far_bank) }

// Scatters the plants. They're the same on every visit to a road.
pub fn plant(highway: Highway) -> List<Prop> {
  shore = shore_of(highway)
  var rng = random.new(highway.far_edge())
  var props = List<Prop>()
  for (growth, count, from, to) in [
    (Growth.tuft, 700, -16.0, shore - 1.0),
    (Growth.flower, 260, -14.0, shore - 1.2),
    (Growth.ripple, 170, shore + 1.5, shore + 16.0),
    (Growth.lily, 70, shore + 1.2, shore + 12.0),
    (Growth.reeds, 46, shore - 0.4, shore + 0.5),
    (Growth.bush, 56, -15.0, -5.6),
  ] {
    for _ in 0..count {
      at = Point { x: (rng.float() * 2.0 - 1.0) * map_edge, y: from + rng.float() * (to - from) }
      props.push(Prop { growth, at, size: 0.7 + 0.6 * rng.float() })
    }
  }

  props
}

pub fn draw(pen: Pen, camera: Camera, theme: Theme, highway: Highway, props: [Prop], time: F64) {
  bar(pen, -200.0, 200.0, 200.0, 0.0, theme.grass)
  shore = shore_of(highway)
  fill_beyond(pen, shore - 0.6, 0.0, theme.sand)
  fill_beyond(pen, shore - 0.12 + 0.08 * time.sin(), 0.3, "rgb(255 255 255 / 0.6)")
  fill_beyond(pen, shore, 0.3, theme.water)
  fill_beyond(pen, shore + 2.2, 1.4, "rgb(10 60 120 / 0.1)")
  fill_beyond(pen, shore + 5.0, 2.9, "rgb(10 60 120 / 0.1)")

  pen.line_cap = :round
  for prop in props {
    if camera.shows(prop.at.x, 3.0) { draw_prop(pen, prop, theme, time) }
  }

  pen.line_cap = :butt
  for road in highway.roads { draw_surface(pen, road.plan, theme) }
}

// Fills everything past a line that wanders about `y`.
fn fill_beyond(pen: Pen, y: F64, phase: F64, color: Str) {
  pen.fill_style = color
  pen.begin_path()
  pen.move_to(-90, 200)
  for step in -90..=90 {
    x = F64(step)
    pen.line_to(x, y + 0.3 * (x * 0.21 + phase).sin() + 0.15 * (x * 0.53 + 2.0 * phase).sin())
  }

  pen.line_to(90, 200)
  pen.fill()
}

fn draw_prop(pen: Pen, prop: Prop, theme: Theme, time: F64) {
  (x, y, size) = (prop.at.x, prop.at.y, prop.size)
  sway = (time * 1.3 + x).sin()
  match prop.growth {
    :tuft => blades(pen, prop.at, 0.32 * size, 0.0, theme.tuft)
    :flower => {
      disc(pen, x, y, 0.15 * size, if size > 1.15 { "#f6b7cf" } else { "#fffdf2" })
      disc(pen, x, y, 0.055 * size, "#e8a33c")
    }
    :bush => draw_bush(pen, prop, theme)
    :reeds => {
      blades(pen, prop.at, size, 0.1 * sway, theme.leaves)
      oval(pen, x + 0.1 * sway, y + size, 0.09, 0.24, "#7b5433")
    }
    :lily => draw_lily(pen, prop)
    :ripple => {
      from = Point { x: x + 0.4 * sway, y }
      line(pen, from, from + Point { x: size }, 0.09, "rgb(255 255 255 / {0.2 + 0.15 * sway})")
    }
  }
}

fn blades(pen: Pen, root: Point, height: F64, sway: F64, color: Str) {
  pen.stroke_style = color
  pen.line_width = 0.08
  pen.begin_path()
  for lean in [-0.5, 0.0, 0.5] {
    pen.move_to(root.x + lean * 0.2, root.y)
    pen.line_to(root.x + lean * height + sway, root.y + height * (1.0 - 0.4 * lean.abs()))
  }

  pen.stroke()
}

fn draw_bush(pen: Pen, bush: Prop, theme: Theme) {
  (x, y, size) = (bush.at.x, bush.at.y, bush.size)
  disc(pen, x + 0.3, y - 0.35, 1.45 * size, shadow)
  for lobe in 0..6 {
    angle = x + F64(lobe) * tau / 6.0
    disc(
      pen,
      x + 0.75 * size * angle.cos(),
      y + 0.75 * size * angle.sin(),
      0.76 * size,
      theme.leaves,
    )
  }

  disc(pen, x - 0.25 * size, y + 0.3 * size, 0.7 * size, "rgb(255 255 200 / 0.14)")
  disc(pen, x + 0.55 * size, y + 0.1 * size, 0.4 * size, "rgb(255 255 200 / 0.1)")
}

fn draw_lily(pen: Pen, lily: Prop) {
  (x, y) = (lily.at.x, lily.at.y)
  pen.fill_style = "#4fa565"
  pen.begin_path()
  pen.move_to(x, y)
  pen.arc(x, y, 0.5 * lily.size, x, x + tau - 0.7)
  pen.fill()
  if lily.size > 1.15 { disc(pen, x, y, 0.2, "#fbd3e2") }
}

fn draw_surface(pen: Pen, plan: Plan, theme: Theme) {
  (start, end) = (meters(plan.start()), meters(plan.end()))
  (middle, half) = ((start + end) / 2.0, (end - start) / 2.0)
  bar(pen, -200.0, 200.0, half + 0.25, 0.0, "#cfcbbd", y: middle)
  bar(pen, -200.0, 200.0, half, 0.0, theme.asphalt, y: middle)
  for y in [start + 0.22, end - 0.22] { bar(pen, -200.0, 200.0, 0.05, 0.0, "#e9e6da", y: y) }

  for lane in plan.first_lane..=plan.last_lane {
    edge = meters(lane * lane_width)

    // Tires have worn two tracks in each lane.
    for y in [edge + 1.1, edge + 2.5] {
      bar(pen, -200.0, 200.0, 0.26, 0.0, "rgb(0 0 0 / 0.06)", y: y)
    }

    if lane == plan.first_lane { continue }
    pen.set_line_dash([2.0, 3.0])
    line(pen, Point { x: -100.0, y: edge }, Point { x: 100.0, y: edge }, 0.13, "#d9d6cb")
    pen.set_line_dash([])
  }
}
