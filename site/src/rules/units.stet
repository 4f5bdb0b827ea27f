// The rules work in whole millimeters and whole ticks, so a game plays out the same way on every
// machine, and the prover can follow the arithmetic.

pub const meter = 1000
pub const ticks_per_second = 30
pub const lane_width = 3600

// Lanes are numbered from the bank where the ducks start.
pub type Lane = Int where 0 <= it <= 7

// A distance along the road, from the middle of the ducks' field.
pub type Along = Int where -500 * meter <= it <= 500 * meter

// A distance across the road, from the edge of the first lane.
pub type Across = Int where -50 * meter <= it <= 50 * meter

// In millimeters a second.
pub type Speed = Int where 0 <= it <= 20 * meter

pub fn center_of(lane: Lane) -> Across { lane * lane_width + lane_width / 2 }

// How far something goes in one tick.
pub fn stride(speed: Speed) -> Int { speed / ticks_per_second }

// How long a duck takes to get above the traffic.
pub const takeoff_ticks = 7

// A number of ticks to look ahead.
pub type Lead = Int where 0 <= it <= takeoff_ticks

// The ducks keep within this distance of the middle of the map.
pub const field_edge = 28 * meter

// A place on the map where a duck can be. The ducks cross toward larger y.
pub data Spot { x: Int where -field_edge <= it <= field_edge, y: Across }

pub data Offset { x: Int = 0, y: Int = 0 }

pub fn Spot.offset_to(self, other: Spot) -> Offset { Offset { x: other.x - @x, y: other.y - @y } }

pub fn Spot.moved(self, offset: Offset) -> Spot {
  Spot {
    x: (@x + offset.x).clamp(-field_edge, field_edge),
    y: (@y + offset.y).clamp(-50 * meter, 50 * meter),
  }
}

pub fn Offset.length(self) -> Int { (@x * @x + @y * @y).isqrt() }

pub fn Offset.limited_to(self, most: Int) -> Offset {
  require most >= 0
  claim min(@x, 0) <= result.x <= max(@x, 0) and min(@y, 0) <= result.y <= max(@y, 0)
  claim result.x.abs() <= most and result.y.abs() <= most

  length = @length()
  if length <= most { self } else { Offset { x: @x * most / length, y: @y * most / length } }
}
