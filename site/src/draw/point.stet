import ../rules/units { Spot, meter }

// A place on the map in meters, or on the screen in pixels.
pub data Point { x: F64 = 0.0, y: F64 = 0.0 }
pub Point is vector

pub fn meters(millimeters: Int) -> F64 { F64(millimeters) / F64(meter) }

pub fn point_of(spot: Spot) -> Point { Point { x: meters(spot.x), y: meters(spot.y) } }

pub fn Point.length(self) -> F64 { @x.hypot(@y) }

// How much of the way to its goal something eases in that time, at any frame rate.
pub fn easing(rate: F64, seconds: F64) -> F64 { 1.0 - (-rate * seconds).exp() }
