// The ducks, seen from above. They're drawn a little larger than life, so that they show on a
// phone.
import browser
import math { pi, tau }

import ../rules/duck { Duck }
import ../rules/units { takeoff_ticks }
import ./camera { Camera }
import ./point { Point, easing, point_of }
import ./shapes { Pen, disc, label, oval, placed, ring, shadow }

// How a duck looks, which follows where the rules have put it.
pub data Puppet {
  at: Point,
  facing: F64 = pi,
  // How far it has waddled, which times its steps.
  walked: F64 = 0.0,
  // From 0 on the ground to 1 above the traffic.
  lift: F64 = 0.0,
}

pub fn Puppet.follow(edit self, duck: Duck, seconds: F64) {
  step = (point_of(duck.spot) - @at) * easing(30.0, seconds)
  @at += step
  @walked += step.length()
  @lift += (F64(duck.height) / F64(takeoff_ticks) - @lift) * easing(40.0, seconds)
  if step.length() > 0.3 * seconds { @turn_to(step.y.atan2(step.x), seconds) }
}

pub fn Puppet.turn_to(edit self, angle: F64, seconds: F64) {
  @facing += ((angle - @facing + pi).floor_mod(tau) - pi) * easing(14.0, seconds)
}

// `leap` is how high a flap lifts the mother, and `shore` is where the water begins. She's drawn
// last, so that she's never covered.
pub fn draw(pen: Pen, puppets: [Puppet], leap: F64, drowsiness: F64, shore: F64, time: F64) {
  for place, puppet in reverse puppets {
    is_mother = place == 0
    size = if is_mother { 1.0 } else { 0.46 }
    is_afloat = puppet.at.y > shore and puppet.lift < 0.1
    lift = max(puppet.lift, if is_mother { leap } else { 0.0 })
    own_time = time + F64(place) * 0.37
    draw_footing(pen, puppet.at, size, lift, is_afloat, own_time)

    sway = if is_afloat { 0.0 } else { (puppet.walked * 4.5 / size).sin() }

    // Each duckling looks about in its own time.
    fidget = if is_mother { 0.0 } else { 0.5 * (time * 0.8 + F64(place) * 2.4).sin() }
    placed(pen, puppet.at, puppet.facing + (1.0 - drowsiness) * (fidget + 0.2 * sway), () => {
      pen.scale(size * (1.0 + 0.55 * lift), size * (1.0 + 0.55 * lift))
      if not is_afloat and drowsiness < 0.5 { draw_feet(pen, sway) }
      if lift > 0.1 { draw_wings(pen, is_mother, (own_time * 42.0).sin()) }
      glance = 0.09 * (own_time * 1.7).sin() * (1.0 - drowsiness)
      if is_mother {
        draw_mother(pen, glance, drowsiness)
      } else {
        draw_duckling(pen, glance, drowsiness)
      }
    })
  }
}

// A shadow on land, or a spreading ring on the water.
fn draw_footing(pen: Pen, at: Point, size: F64, lift: F64, is_afloat: Bool, time: F64) {
  if is_afloat {
    age = (time * 0.8).floor_mod(1.0)
    ring(pen, at.x, at.y, size * (0.7 + 1.1 * age), 0.07, "rgb(255 255 255 / {0.6 * (1.0 - age)})")
  } else {
    disc(pen, at.x + 0.08 + 0.6 * lift, at.y - 0.12 - 1.0 * lift, 0.6 * size, shadow)
  }
}

fn draw_feet(pen: Pen, sway: F64) {
  for side in [-1.0, 1.0] {
    oval(pen, 0.1 + 0.3 * sway * side, 0.44 * side, 0.24, 0.15, "#f08a24")
  }
}

fn draw_wings(pen: Pen, is_mother: Bool, beat: F64) {
  span = (if is_mother { 0.72 } else { 0.5 }) + 0.2 * beat
  for side in [-1.0, 1.0] {
    y = side * (0.3 + 0.8 * span)
    oval(pen, -0.2, y, 0.36, span, if is_mother { "#e3ddcd" } else { "#f2bd2c" }, turn: 0.3 * side)
    oval(
      pen,
      -0.06,
      y,
      0.26,
      span * 0.95,
      if is_mother { "#fffdf6" } else { "#ffe066" },
      turn: 0.2 * side,
    )
  }
}

fn draw_mother(pen: Pen, glance: F64, drowsiness: F64) {
  oval(pen, -0.1, 0.0, 0.8, 0.54, "#8d8672")
  oval(pen, -0.8, 0.0, 0.3, 0.17, "#fffdf6")
  oval(pen, -0.1, 0.0, 0.76, 0.5, "#fffdf6")
  for side in [-1.0, 1.0] {
    oval(pen, -0.27, 0.27 * side, 0.48, 0.17, "#e3ddcd", turn: 0.2 * side)
  }

  // She wears a blue neckerchief.
  disc(pen, 0.44, 0.0, 0.35, "#2f78c4")
  draw_head(pen, 0.6, glance, drowsiness, 0.3, "#fffdf6")
}

fn draw_duckling(pen: Pen, glance: F64, drowsiness: F64) {
  oval(pen, -0.1, 0.0, 0.68, 0.58, "#a87d14")
  oval(pen, -0.68, 0.0, 0.2, 0.14, "#ffd83d")
  oval(pen, -0.1, 0.0, 0.61, 0.51, "#ffd83d")
  disc(pen, 0.36, 0.0, 0.43, "#e9b424")
  draw_head(pen, 0.44, glance, drowsiness, 0.4, "#ffe873")
}

// A sleepy duck shuts its eyes, and turns its beak back to rest on its wing.
fn draw_head(pen: Pen, x: F64, glance: F64, drowsiness: F64, radius: F64, color: Str) {
  placed(pen, Point { x }, 2.5 * drowsiness, () => {
    oval(pen, radius + 0.08, 1.5 * glance, 0.24, 0.15, "#f08a24", turn: 2.0 * glance)
    disc(pen, 0.0, 0.4 * glance, radius, color)
    (long, short) = (radius * (0.19 + 0.1 * drowsiness), radius * (0.19 - 0.12 * drowsiness))
    for side in [-1.0, 1.0] {
      oval(pen, 0.4 * radius, glance + 0.6 * radius * side, long, short, "#20201d")
    }
  })
}

// These are drawn in pixels, so that they drift up the screen whichever way the road runs.
pub fn draw_snores(pen: Pen, camera: Camera, puppets: [Puppet], drowsiness: F64, time: F64) {
  for place in 0..puppets.size by 3 {
    for count in 0..3 {
      age = (time * 0.4 + F64(count) / 3.0 + F64(place) * 0.07).floor_mod(1.0)
      at = camera.to_screen(puppets[place].at)
        + Point { x: 8.0 + 20.0 * age, y: -10.0 - 44.0 * age }
      pen.global_alpha = drowsiness * min(3.0 * (1.0 - age), 1.0)
      label(pen, "z", at, 11.0 + 12.0 * age, "white", outline: 3.5)
    }
  }

  pen.global_alpha = 1
}
