// What the player would do well to do next.
import ./aim
import ./crossing { Crossing }
import ./gaps { Gap, gaps_in }
import ./units { Lane, Offset, lane_width, meter }

pub type Tip =
  | flap
  | go
  | step_up
  | wait_for_eye
  | wait_for_gap
  | rest
  | gather
  | lead_on
  | too_near
  | honked_at
  | home

// From farther back than this, a gap in the next lane goes by before she can reach it.
const ready_distance = 1200

pub fn tip(crossing: Crossing) -> Tip {
  if crossing.fright is some(fright) {
    return if fright.cause == :horn { :honked_at } else { :too_near }
  }

  if crossing.phase == :arrived { return :home }
  if is_gathering(crossing) { return :gather }
  lane = next_lane(crossing) else return :lead_on

  x = crossing.mother().x
  open = open_gaps(crossing).filter(gap => gap.lane == lane)
  if open.any(gap => gap.from <= x <= gap.to) { return :go }

  is_flowing = aim.is_flowing_at(crossing.highway, lane, crossing.mother())
  is_seen = aim.target(crossing.highway, crossing.mother()) is not none
  if is_flowing and is_seen and crossing.has_breath() { return :flap }
  if lane * lane_width - crossing.mother().y > ready_distance { return :step_up }
  if not is_flowing { return :wait_for_gap }
  if crossing.has_breath() { :wait_for_eye } else { :rest }
}

// Whether the mother is on the middle strip, with ducklings still on the road behind her.
fn is_gathering(crossing: Crossing) -> Bool {
  y = crossing.mother().y
  0 < y < crossing.highway.far_edge()
    and crossing.highway.is_grass(y)
    and not crossing.is_past_island()
}

// The way that someone who takes every tip would go. Until there's a gap, they wait near the lane.
pub fn way(crossing: Crossing) -> Offset {
  advice = tip(crossing)
  if advice is :go | :lead_on { return Offset { y: meter } }
  lane = next_lane(crossing) else return Offset {}
  Offset {
    x: if advice == :gather { meter } else { 0 },
    y: max(lane * lane_width - meter / 2 - crossing.mother().y, 0),
  }
}

// The first lane that the mother hasn't yet set foot in.
pub fn next_lane(crossing: Crossing) -> Lane? {
  crossing.highway.lanes().first_where(lane => aim.is_ahead(lane, crossing.mother()))
}

pub fn open_gaps(crossing: Crossing) -> List<Gap> {
  var open = List<Gap>()
  for road in crossing.highway.roads {
    for lane in road.plan.first_lane..=road.plan.last_lane { open.append(gaps_in(road, lane)) }
  }

  open
}
