import ./aim
import ./crossing { Crossing }
import ./road { Plan }
import ./units { Lane, Offset, Speed, center_of }
import ./vehicle { Kind, Vehicle }

pub fn vehicle_at(front: Int, lane: Lane = 0, speed: Speed = 0, kind: Kind = :car) -> Vehicle {
  Vehicle { id: front + lane, kind, front, y: center_of(lane), lane, speed, cruise: 12_500 }
}

pub fn plan_with(lanes: Int) -> Plan {
  Plan {
    heading: :east,
    first_lane: 0,
    last_lane: lanes - 1,
    mix: [:car, :car, :taxi, :van, :truck],
    visibility: 30_000,
  }
}

pub fn wait_for_target(edit crossing: Crossing) {
  while aim.target(crossing.highway, crossing.mother()) is none { _ = crossing.advance(Offset {}) }
}
