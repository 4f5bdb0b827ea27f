// What a driver knows of the world.
import ./vehicle { Vehicle }

pub data Outlook { ahead: Vehicle? = none }

pub fn vehicle_ahead(viewer: Vehicle, traffic: [Vehicle]) -> Vehicle? {
  claim (result is none) == not traffic.any(other => viewer.is_behind(other))
  claim if result is some(ahead) {
    traffic.has(ahead) and viewer.is_behind(ahead) and every other in traffic {
      if viewer.is_behind(other) { ahead.rear() <= other.rear() }
    }
  }

  var nearest: Vehicle? = none
  for other in traffic {
    if not viewer.is_behind(other) { continue }
    if nearest is some(found) and found.rear() <= other.rear() { continue }
    nearest = other
  }

  nearest
}

pub fn look(viewer: Vehicle, traffic: [Vehicle]) -> Outlook {
  Outlook { ahead: vehicle_ahead(viewer, traffic) }
}
