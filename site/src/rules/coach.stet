// What the player would do well to do next.
import ./aim
import ./crossing { Crossing }
import ./gaps { Gap, gaps_in }
import ./units { Lane, Offset, lane_width, meter }

pub type Tip = flap | go | wait_for_eye | wait_for_gap | rest | gather | lead_on | fluttering | home

pub fn tip(crossing: Crossing) -> Tip {
  if crossing.phase == :fluttering { return :fluttering }
  if crossing.phase == :arrived { return :home }
  if is_gathering(crossing) { return :gather }
  lane = next_lane(crossing) else return :lead_on

  x = crossing.mother().x
  open = open_gaps(crossing).filter(gap => gap.lane == lane)
  if open.any(gap => gap.from <= x <= gap.to) { return :go }
  if not aim.is_flowing_at(crossing.highway, lane, crossing.mother()) { return :wait_for_gap }
  if not crossing.has_breath() { return :rest }
  if aim.target(crossing.highway, crossing.mother()) is none { :wait_for_eye } else { :flap }
}

// Whether the mother is on the middle strip, with ducklings still on the road behind her.
fn is_gathering(crossing: Crossing) -> Bool {
  y = crossing.mother().y
  0 < y < crossing.highway.far_edge()
    and crossing.highway.is_grass(y)
    and not crossing.is_past_island()
}

// The way that someone who takes every tip would go. Until there's a gap, they wait near the lane.
pub fn way(crossing: Crossing) -> Offset {
  advice = tip(crossing)
  if advice is :go | :lead_on { return Offset { y: meter } }
  lane = next_lane(crossing) else return Offset {}
  Offset {
    x: if advice == :gather { meter } else { 0 },
    y: max(lane * lane_width - meter / 2 - crossing.mother().y, 0),
  }
}

// The first lane that the mother hasn't yet set foot in.
pub fn next_lane(crossing: Crossing) -> Lane? {
  crossing.highway.lanes().first_where(lane => aim.is_ahead(lane, crossing.mother()))
}

pub fn open_gaps(crossing: Crossing) -> List<Gap> {
  var open = List<Gap>()
  for road in crossing.highway.roads {
    for lane in road.plan.first_lane..=road.plan.last_lane { open.append(gaps_in(road, lane)) }
  }

  open
}
