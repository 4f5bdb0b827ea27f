// Where the player is leading the mother, by the keys or by the pointer.
import ./draw/camera { Camera }
import ./draw/point { Point, point_of }
import ./rules/units { Offset, Spot, meter }

var held_keys = Set<Text>()

// The pointer that's being held down, and where it is on the screen.
var pointer: (Int, Point)? = none

// The place on the map that she's walking to. It stays when the pointer is lifted.
pub var destination: Point? = none

// These are physical keys, so WASD is in the same place on every layout.
table way_of(code: Str) -> Point? {
  "ArrowLeft" or "KeyA"  => Point { x: -1.0 }
  "ArrowRight" or "KeyD" => Point { x: 1.0 }
  "ArrowUp" or "KeyW"    => Point { y: -1.0 }
  "ArrowDown" or "KeyS"  => Point { y: 1.0 }
  else                   => none
}

pub fn is_walking_key(event: KeyEvent) -> Bool { way_of(event.code) is not none }

pub fn press_key(event: KeyEvent) {
  if not is_walking_key(event) or event.ctrl or event.meta or event.alt { return }
  event.prevent_default()

  // A key that's still down from before a close call mustn't walk her straight back into traffic.
  if event.repeat { return }
  @held_keys.add(event.code)
  @pointer = none
  @destination = none
}

pub fn lift_key(event: KeyEvent) { _ = @held_keys.swap_remove(event.code) }

pub fn press_pointer(event: PointerEvent, camera: Camera) {
  if event.button != 0 { return }
  @pointer = (event.id, Point { x: event.x, y: event.y })
  @destination = camera.to_map(Point { x: event.x, y: event.y })
}

pub fn move_pointer(event: PointerEvent) {
  if @pointer?.0 == event.id { @pointer = (event.id, Point { x: event.x, y: event.y }) }
}

pub fn lift_pointer(event: PointerEvent) {
  if @pointer?.0 == event.id { @pointer = none }
}

pub fn let_go() {
  @held_keys = Set<Text>()
  @pointer = none
  @destination = none
}

// The way to go in the next tick. The camera moves, so a pointer that's held still moves on the
// map.
pub fn steer(mother: Spot, camera: Camera) -> Offset {
  if @pointer is some((_, pixel)) { @destination = camera.to_map(pixel) }
  if @destination is some(place) {
    way = place - point_of(mother)
    if way.length() < 0.05 { @destination = none }
    return in_millimeters(way)
  }

  var way = Point {}
  for code in @held_keys { way += way_of(code) else Point {} }
  in_millimeters(camera.turned(way))
}

fn in_millimeters(way: Point) -> Offset {
  Offset { x: (way.x * F64(meter)).to_int_clamped(), y: (way.y * F64(meter)).to_int_clamped() }
}
