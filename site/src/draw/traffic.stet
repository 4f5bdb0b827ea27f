// The vehicles, seen from above. Each is drawn with its front bumper at the origin, facing along x.
import browser
import math { pi }

import ../rules/highway { Highway }
import ../rules/road { Heading }
import ../rules/units { center_of, stride }
import ../rules/vehicle { Vehicle }
import ./camera { Camera }
import ./point { Point, meters }
import ./shapes { Pen, bar, disc, placed, shadow }

const paints: List<Text> = [
  "#e2604f", "#f1efe8", "#4a90c9", "#2f9c8f", "#b9c0c9", "#8d6bb8", "#e98b45", "#33507e", "#d97c9c",
]

const glass = "#223041"

// A vehicle where it's drawn in this frame.
pub data Sprite { vehicle: Vehicle, heading: Heading, bumper: Point }

// The rules move in ticks, so to move smoothly, the picture runs `lag` of a tick behind them.
pub fn sprites(highway: Highway, camera: Camera, lag: F64) -> List<Sprite> {
  var shown = List<Sprite>()
  for road in highway.roads {
    heading = road.plan.heading
    for vehicle in road.vehicles {
      x = meters(heading.along(vehicle.front)) - lag * meters(heading.along(stride(vehicle.speed)))
      if camera.shows(x, 14.0) {
        shown.push(Sprite { vehicle, heading, bumper: Point { x, y: meters(vehicle.y) } })
      }
    }
  }

  shown
}

// A place on the vehicle's center line, that far behind its front bumper.
pub fn Sprite.behind_bumper(self, distance: F64) -> Point {
  @bumper + Point { x: if @heading == :east { -distance } else { distance } }
}

// Which way the driver is changing lanes: 1 to their left, -1 to their right, or 0.
fn Sprite.signal(self) -> F64 {
  F64(@heading.along((center_of(@vehicle.lane) - @vehicle.y).sign()))
}

pub fn Sprite.draw_in_place(self, pen: Pen, draw: fn()) {
  // The nose swings out at the start of a lane change, and straightens at the end.
  progress = meters((center_of(@vehicle.lane) - @vehicle.y).abs()) / 3.6
  swerve = 0.13 * @signal() * (progress * pi).sin()
  placed(pen, @bumper, swerve + (if @heading == :east { 0.0 } else { pi }), () => draw())
}

pub fn draw(pen: Pen, sprite: Sprite) {
  kind = sprite.vehicle.kind
  (length, half) = (meters(kind.length), meters(kind.half_width))
  paint = paints[sprite.vehicle.id * 7 % paints.size]
  placed(pen, sprite.bumper + Point { x: 0.15, y: -0.25 }, 0.0, () => {
    Sprite { ..sprite, bumper: Point {} }.draw_in_place(
      pen,
      () => bar(pen, -length, 0.0, half, 0.5, shadow),
    )
  })

  sprite.draw_in_place(pen, () => {
    match kind {
      :car => draw_car(pen, length, half, paint)
      :taxi => draw_taxi(pen, length, half)
      :van => draw_van(pen, length, half, paint)
      :truck => draw_truck(pen, length, half, paint)
    }
  })
}

fn draw_car(pen: Pen, length: F64, half: F64, paint: Str) {
  bar(pen, -1.5, -1.28, half + 0.17, 0.08, paint)
  bar(pen, -length, 0.0, half, 0.55, paint)
  bar(pen, 0.55 - length, -1.1, half - 0.14, 0.45, glass)
  bar(pen, 1.05 - length, -1.8, half - 0.22, 0.2, paint)
  bar(pen, 1.2 - length, -1.95, half - 0.36, 0.15, "rgb(255 255 255 / 0.18)")
  bar(pen, -0.95, -0.25, half - 0.45, 0.15, "rgb(255 255 255 / 0.12)")
}

fn draw_taxi(pen: Pen, length: F64, half: F64) {
  draw_car(pen, length, half, "#f2b21e")
  bar(pen, -2.75, -2.35, 0.45, 0.08, "#2a2a2a")
  bar(pen, -2.67, -2.43, 0.37, 0.05, "#fff8dc")
}

fn draw_van(pen: Pen, length: F64, half: F64, paint: Str) {
  bar(pen, -1.25, -1.03, half + 0.18, 0.08, glass)
  bar(pen, -length, 0.0, half, 0.38, paint)
  bar(pen, -1.6, -0.8, half - 0.13, 0.28, glass)
  bar(pen, 0.15 - length, -1.4, half - 0.12, 0.15, paint)
  for y in [-0.5, 0.0, 0.5] {
    bar(pen, 0.5 - length, -1.9, 0.06, 0.05, "rgb(0 0 0 / 0.13)", y: y)
  }
}

fn draw_truck(pen: Pen, length: F64, half: F64, paint: Str) {
  bar(pen, -3.2, -2.0, 0.55, 0.0, "#22262c")
  bar(pen, -1.15, -0.95, half + 0.18, 0.05, glass)
  bar(pen, -2.3, 0.0, half - 0.05, 0.35, paint)
  bar(pen, -1.3, -0.8, half - 0.18, 0.15, glass)
  bar(pen, -length, -2.55, half, 0.1, "#e8e4d8")
  bar(pen, 0.4 - length, -2.95, 0.22, 0.0, paint)
  for rib in 1..7 {
    x = -2.55 - F64(rib) * 0.92
    bar(pen, x - 0.04, x, half, 0.0, "rgb(0 0 0 / 0.1)")
  }
}

// The lamps are drawn apart from the body, so that they still shine at night.
pub fn draw_lamps(pen: Pen, sprite: Sprite, time: F64) {
  vehicle = sprite.vehicle
  (rear, side) = (-meters(vehicle.kind.length), meters(vehicle.kind.half_width) - 0.36)
  is_braking = vehicle.mood.hesitation > 0
  sprite.draw_in_place(pen, () => {
    for y in [-side, side] {
      bar(pen, -0.2, -0.04, 0.17, 0.08, "#fff6cf", y: y)
      if is_braking {
        disc(pen, rear, y, 0.62, "rgb(255 50 40 / 0.2)")
        disc(pen, rear, y, 0.38, "rgb(255 50 40 / 0.35)")
      }

      bar(
        pen,
        rear + 0.02,
        rear + 0.2,
        0.2,
        0.08,
        if is_braking { "#ff4536" } else { "#9c2b26" },
        y: y,
      )
    }

    if sprite.signal() != 0.0 and (time * 4.0).floor_mod(1.0) < 0.6 {
      for x in [-0.3, rear + 0.3] {
        disc(pen, x, sprite.signal() * (side + 0.3), 0.5, "rgb(255 180 30 / 0.4)")
        disc(pen, x, sprite.signal() * (side + 0.3), 0.2, "#ffc53d")
      }
    }
  })
}
