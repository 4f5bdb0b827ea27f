// A vehicle's size and place. Each one drives toward larger `front`, whichever way its road runs.
import ./units {
  Across, Along, Lane, Lead, Speed, center_of, stride, takeoff_ticks, ticks_per_second,
}

// The most speed that any vehicle gains in a tick.
pub const best_pickup = 120

// The farthest that any vehicle slides sideways in a tick.
pub const most_drift = 60

// The least space that there ever is between two bumpers.
pub const bumper_space = 300

pub const duck_radius = 250

// How close to a vehicle's side a duck can be, and not be in its way.
pub const berth = duck_radius + takeoff_ticks * most_drift

pub table Kind | length: Int | half_width: Int | pickup: Int | is_tall: Bool {
  car          | 4200        | 900             | 110         | false
  taxi         | 4400        | 900             | best_pickup | false
  van          | 5200        | 1000            | 100         | true
  truck        | 9000        | 1100            | 80          | true
}

// The stretch ahead of the bumper where the hood hides a duckling.
pub fn Kind.blind_spot(self) -> Int {
  if self == :truck { 3200 } else { 0 }
}

// How long a driver waits for ducks before sounding the horn.
pub table patience(kind: Kind) -> Int {
  :taxi  => 8 * ticks_per_second
  :truck => 14 * ticks_per_second
  else   => 11 * ticks_per_second
}

// What a driver carries over from one tick to the next. Each field counts ticks.
pub data Mood {
  // How much longer the driver's foot stays on the brake, after the need has passed.
  hesitation: Int = 0,
  // How much longer the driver brakes for a flap.
  surprise: Int = 0,
  // How long the driver has stood waiting for ducks.
  waited: Int = 0,
}

pub data Vehicle {
  id: Int,
  kind: Kind,
  front: Along,
  // Where its middle is. While it changes lanes, this is short of the center of `lane`.
  y: Across,
  lane: Lane,
  speed: Speed,
  // The speed that the driver keeps on an open road.
  cruise: Speed,
  // Only a restless driver ever changes lanes.
  is_restless: Bool = false,
  mood: Mood = Mood {},
}

pub fn Vehicle.rear(self) -> Int { @front - @kind.length }

pub fn Vehicle.is_settled(self) -> Bool { @y == center_of(@lane) }

pub fn Vehicle.placed_in(self, lane: Lane) -> Vehicle {
  Vehicle { ..self, lane, y: center_of(lane) }
}

// A vehicle's path is the strip of road that it covers now, or will on the way to its lane.
pub fn Vehicle.path_start(self) -> Int { min(@y, center_of(@lane)) - @kind.half_width }
pub fn Vehicle.path_end(self) -> Int { max(@y, center_of(@lane)) + @kind.half_width }

pub fn Vehicle.shares_path(self, other: Vehicle) -> Bool {
  // Many claims rest on this function, so here's what it means in terms of lanes.
  claim if @lane == other.lane { result }
  claim if @lane != other.lane and @is_settled() and other.is_settled() { not result }

  @path_start() < other.path_end() and other.path_start() < @path_end()
}

pub fn Vehicle.heads_for(self, y: Across) -> Bool {
  @path_start() - berth <= y <= @path_end() + berth
}

pub fn Vehicle.is_behind(self, other: Vehicle) -> Bool {
  claim if @is_settled() and other.is_settled() {
    result == (@lane == other.lane and @front < other.front)
  }

  @shares_path(other) and @front < other.front
}

pub fn Vehicle.gap_to(self, ahead: Vehicle) -> Int { ahead.rear() - @front }

pub fn Vehicle.is_honking(self) -> Bool { @mood.waited >= patience(@kind) }

pub fn are_apart(a: Vehicle, b: Vehicle) -> Bool {
  not a.shares_path(b) or a.gap_to(b) >= bumper_space or b.gap_to(a) >= bumper_space
}

// Whether a duck at this place could be touched within that many ticks, if the driver sped up and
// swerved as hard as any can. With no ticks, it's whether the two are touching now.
pub fn Vehicle.could_reach(self, x: Along, y: Across, ticks: Lead) -> Bool {
  longest_stride = stride(@speed) + ticks * (best_pickup / ticks_per_second)
  @rear() - duck_radius <= x <= @front + duck_radius + ticks * longest_stride
    and (y - @y).abs() <= @kind.half_width + duck_radius + ticks * most_drift
}

// The most that can happen to a vehicle in one tick.
pub spec fn is_one_tick_on(before: Vehicle, after: Vehicle) -> Bool {
  after.kind == before.kind
    and after.speed <= before.speed + best_pickup
    and after.front == before.front + stride(after.speed)
    and (after.y - before.y).abs() <= most_drift
}

pub proof fn reach_shrinks(before: Vehicle, after: Vehicle, x: Along, y: Across, ticks: Lead) {
  about is_one_tick_on(before, after), before.could_reach(x, y, ticks)
  claim if is_one_tick_on(before, after) and ticks > 0 and after.could_reach(x, y, ticks - 1) {
    before.could_reach(x, y, ticks)
  }
}
