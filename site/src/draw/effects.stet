// Things that appear for a moment and fade: feathers, rings and exclamations.
import browser
import math { tau }

import ./camera { Camera }
import ./point { Point }
import ./shapes { Pen, label, oval, ring }

type Look = feather(color: Text) | ring(spread: F64, width: F64) | word(Text)

pub type Effect { look: Look, at: Point, drift: Point = Point {}, age: F64 = 0.0, life: F64 }

pub fn feathers(at: Point, count: Int, color: Str) -> List<Effect> {
  List.filled_by(count, index => {
    // The golden angle spreads them evenly, without looking regular.
    angle = at.x * 7.0 + F64(index) * 0.382 * tau
    drift = Point { x: angle.cos(), y: angle.sin() } * (2.0 + F64(index % 3))
    Effect { look: :feather(color), at, drift, life: 1.3 }
  })
}

pub fn confetti(at: Point) -> List<Effect> {
  colors = ["#ff5d8f", "#ffd23d", "#ffffff", "#7be08f", "#b48cff"]
  List.filled_by(30, index => {
    angle = at.y * 7.0 + F64(index) * 0.382 * tau
    drift = Point { x: angle.cos(), y: angle.sin() } * (6.0 + F64(index))
    Effect { look: :feather(colors[index % colors.size]), at, drift, life: 3.5 }
  })
}

pub fn quack(at: Point) -> Effect { Effect { look: :ring(4.0, 4.0), at, life: 0.5 } }

// These rings go out over all the lanes.
pub fn big_quack(at: Point) -> List<Effect> {
  [8.0, 12.0, 16.0].map(spread => Effect { look: :ring(spread, 9.0), at, life: 0.8 })
}

pub fn word(text: Str, at: Point) -> Effect { Effect { look: :word(text), at, life: 1.6 } }

pub fn age(edit effects: List<Effect>, seconds: F64) {
  for edit effect in effects {
    effect.age += seconds
    effect.at += effect.drift * (seconds * (-2.5 * effect.age).exp())
  }

  effects.retain(effect => effect.age < effect.life)
}

pub fn draw(pen: Pen, camera: Camera, effect: Effect) {
  at = camera.to_screen(effect.at)
  spent = effect.age / effect.life
  pen.global_alpha = min(2.5 * (1.0 - spent), 1.0)
  match effect.look {
    :feather(color) => {
      turn = effect.drift.x + 1.2 * (effect.age * 6.0).sin()
      oval(pen, at.x, at.y, 0.24 * camera.scale, 0.08 * camera.scale, color, turn: turn)
    }
    :ring(spread, width) => ring(
      pen,
      at.x,
      at.y,
      (1.0 + spread * spent.sqrt()) * camera.scale,
      width * (1.0 - spent),
      "white",
    )
    :word(text) =>
      label(pen, text, at - Point { y: 34.0 + 22.0 * spent }, 26.0, "white", outline: 6.0)
  }

  pen.global_alpha = 1
}
