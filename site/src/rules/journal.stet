// A record of the traffic during a crossing, from which the final chart is drawn.
import ./crossing { Crossing, Event }
import ./highway { Highway }
import ./road { Heading }
import ./units { Lane, Offset, Speed, Spot, ticks_per_second }

// When there are more snapshots than this, every other one is dropped.
pub const most_snapshots = 400

// How many snapshots are kept from before anything happened.
const lead_in = 10

pub type Pace = flowing | slowed | crawling | stopped

pub table pace_of(speed: Speed) -> Pace {
  0           => :stopped
  1..=3999    => :crawling
  4000..=8999 => :slowed
  else        => :flowing
}

// A vehicle's middle, on the map.
pub data Mark { id: Int, lane: Lane, x: Int, pace: Pace }

pub data Snapshot { tick: Int, mother: Spot, marks: List<Mark> }

// A flap that caught the eye of a driver in that lane.
pub data Flap { tick: Int, x: Int, lane: Lane }

pub type Journal {
  pub readonly snapshots: List<Snapshot> = [],
  pub readonly flaps: List<Flap> = [],
  // The most vehicles that stood still in one lane at one time.
  pub readonly longest_queue: Int = 0,
  slowed: Set<(Heading, Int)> = Set(),
  // In thousandths of a tick.
  lost: Int = 0,
  tick: Int = 0,
  interval: Int = 6,
  is_waiting_for_jam: Bool = true,
}

// On a long walk, the road's clock may have been running since an earlier try.
pub fn Journal.new(first_tick: Int = 0) -> Journal { Journal { tick: first_tick } }

// Call this after every tick, with what happened in it.
pub fn Journal.record(edit self, crossing: Crossing, events: [Event]) {
  for event in events {
    if event is :caught_eye(lane) {
      @flaps.push(Flap { tick: @tick, x: crossing.mother().x, lane })
    }
  }

  @count_delays(crossing.highway)
  if @tick % @interval == 0 { @take_snapshot(crossing) }
  @tick += 1
}

// A walk can end before any driver has braked, and its chart still needs a stretch of time to show.
pub fn Journal.stop_waiting_for_jam(edit self) { @is_waiting_for_jam = false }

pub fn Journal.drivers_slowed(self) -> Int { @slowed.size }

// The time that all the drivers lost between them.
pub fn Journal.ticks_lost(self) -> Int { @lost / 1000 }

// A measure of how badly that lane jammed.
pub fn Journal.standing_marks(self, lane: Lane) -> Int {
  @snapshots.sum(
    snapshot => snapshot.marks.count(mark => mark.lane == lane and mark.pace == :stopped)
  )
}

fn Journal.count_delays(edit self, highway: Highway) {
  for road in highway.roads {
    for vehicle in road.vehicles {
      @lost += (vehicle.cruise - vehicle.speed) * 1000 / vehicle.cruise
      if pace_of(vehicle.speed) != :flowing { @slowed.add((road.plan.heading, vehicle.id)) }
    }

    for lane in road.plan.first_lane..=road.plan.last_lane {
      standing = road.vehicles.count(vehicle => vehicle.lane == lane and vehicle.speed == 0)
      @longest_queue = max(@longest_queue, standing)
    }
  }
}

fn Journal.take_snapshot(edit self, crossing: Crossing) {
  @snapshots.push(Snapshot {
    tick: @tick,
    mother: crossing.mother(),
    marks: marks_on(crossing.highway),
  })

  if @is_waiting_for_jam and @lost == 0 and @snapshots.size > lead_in { _ = @snapshots.remove(0) }
  if @snapshots.size > most_snapshots {
    interval = 2 * @interval
    @snapshots.retain(snapshot => snapshot.tick % interval == 0)
    @interval = interval
  }
}

pub fn marks_on(highway: Highway) -> List<Mark> {
  highway.roads.flat_map(road => {
    road.vehicles.map(vehicle => {
      x = road.plan.heading.along(vehicle.front - vehicle.kind.length / 2)
      Mark { id: vehicle.id, lane: vehicle.lane, x, pace: pace_of(vehicle.speed) }
    })
  })
}

// The waves go on long after the ducks have gone, so this plays a copy of the crossing ahead.
pub fn Journal.record_aftermath(edit self, take crossing: Crossing) {
  for _ in 0..12 * ticks_per_second {
    events = crossing.advance(Offset {})
    @record(crossing, events)
  }
}

// One vehicle's move from a snapshot to the next.
pub data Stroke { from_tick: Int, from_x: Int, to_tick: Int, to_x: Int, pace: Pace }

pub fn Journal.strokes(self, lane: Lane) -> List<Stroke> {
  var strokes = List<Stroke>()
  for index in 1..@snapshots.size {
    (before, after) = (@snapshots[index - 1], @snapshots[index])
    was_at = Map.of(before.marks.filter(mark => mark.lane == lane), mark => (mark.id, mark.x))
    for mark in after.marks {
      if mark.lane != lane { continue }
      from_x = was_at.get(mark.id) else continue
      strokes.push(Stroke {
        from_tick: before.tick,
        from_x,
        to_tick: after.tick,
        to_x: mark.x,
        pace: mark.pace,
      })
    }
  }

  strokes
}
