// The rules work in whole millimeters and whole ticks, so a game plays out the same way on every
// machine, and the prover can follow the arithmetic.

pub const meter = 1000
pub const ticks_per_second = 30
pub const lane_width = 3600

// Lanes are numbered from the bank where the ducks start.
pub type Lane = Int where 0 <= it <= 7

// A distance along the road, from the middle of the ducks' field.
pub type Along = Int where -500 * meter <= it <= 500 * meter

// A distance across the road, from the edge of the first lane.
pub type Across = Int where -50 * meter <= it <= 50 * meter

// In millimeters a second.
pub type Speed = Int where 0 <= it <= 20 * meter

pub fn center_of(lane: Lane) -> Across { lane * lane_width + lane_width / 2 }

// How far something goes in one tick.
pub fn stride(speed: Speed) -> Int { speed / ticks_per_second }
