// What the player would do well to do next.
import ./aim
import ./crossing { Crossing, flap_breath }
import ./gaps { Gap, gaps_in, room_needed_by, room_to_stop }
import ./road { Road }
import ./route { road_count }
import ./units { Lane, Offset, lane_width, meter }
import ./walk { Outing }

pub type Tip =
  | flap
  | go
  | step_up
  | wait_for_eye
  | wait_for_room
  | wait_for_gap
  | rest
  | catch_breath
  | gather
  | lead_on
  | too_near
  | honked_at
  | home
  | on_to_lake
  | at_lake
  | asleep

// From farther back than this, a gap in the next lane goes by before she can reach it.
const ready_distance = 1200

// From farther back than this she's on the middle strip's very edge, with no room for the brood.
const gathering_distance = 3 * meter

// She's on a carriageway already, or at most 1.2 m short of one.
spec fn is_on_or_near_road(crossing: Crossing) -> Bool {
  any road in crossing.highway.roads {
    road.plan.start() - 1200 <= crossing.mother().y < road.plan.end()
  }
}

spec fn is_well_onto_strip(crossing: Crossing) -> Bool {
  roads = crossing.highway.roads
  roads.size == 2 and roads[0].plan.end() + 600 <= crossing.mother().y <= roads[1].plan.start()
}

// This is the tip that the page shows.
pub fn tip_for(outing: Outing) -> Tip {
  // No tip sends her out from far back on the grass.
  claim if result == :go { is_on_or_near_road(outing.crossing) }

  // Nor along the middle strip, unless she's 60 cm or more onto it.
  claim if result == :gather { is_well_onto_strip(outing.crossing) }

  if outing.walk is none { return tip(outing.crossing) }
  if outing.is_asleep() { return :asleep }
  match careful_tip(outing.crossing) {
    :lead_on if outing.road() == road_count => :on_to_lake
    :home if outing.is_at_lake() => :at_lake
    advice => advice
  }
}

pub fn tip(crossing: Crossing) -> Tip { step_up_before(next_move(crossing), crossing) }

pub fn careful_tip(crossing: Crossing) -> Tip { step_up_before(careful_move(crossing), crossing) }

// A move that can't work from so far back on the grass has to wait until she has stepped up.
fn step_up_before(move: Tip, crossing: Crossing) -> Tip {
  y = crossing.mother().y
  road = crossing.highway.roads.first_where(it => y < it.plan.end()) else return move
  way_to_go = road.plan.start() - y
  match move {
    :go if way_to_go > ready_distance => :step_up
    :gather if way_to_go > gathering_distance => :step_up
    else => move
  }
}

fn next_move(crossing: Crossing) -> Tip {
  if crossing.fright is some(fright) {
    return if fright.cause == :horn { :honked_at } else { :too_near }
  }

  if crossing.phase == :arrived { return :home }
  if is_gathering(crossing) { return :gather }
  lane = next_lane(crossing) else return :lead_on

  x = crossing.mother().x
  open = open_gaps(crossing).filter(gap => gap.lane == lane)
  if open.any(gap => gap.from <= x <= gap.to) { return :go }

  is_flowing = aim.is_flowing_at(crossing.highway, lane, crossing.mother())
  is_seen = aim.target(crossing.highway, crossing.mother()) is not none
  if is_flowing and is_seen and crossing.has_breath() { return :flap }
  if lane * lane_width - crossing.mother().y > ready_distance { return :step_up }
  if not is_flowing { return :wait_for_gap }
  if crossing.has_breath() { :wait_for_eye } else { :rest }
}

// On a long walk a close call costs a feather, so the tips look farther ahead. A wide road has to
// be crossed before the first driver's patience runs out, and with no breath wasted.
fn careful_move(crossing: Crossing) -> Tip {
  usual = next_move(crossing)
  lane = next_lane(crossing) else return usual
  road = crossing.highway.roads.first_where(it => lane <= it.plan.last_lane) else return usual
  way_to_go = lane * lane_width - crossing.mother().y
  is_setting_out = lane == road.plan.first_lane and way_to_go > 300
  has_breath_to_finish = crossing.breath >= (road.plan.last_lane - lane) * flap_breath
  match usual {
    :too_near | :honked_at => usual
    // She gets well onto the middle strip before anything else.
    _ if is_setting_out and way_to_go > gathering_distance => :step_up
    :go if is_setting_out and not has_breath_to_finish => :catch_breath
    :go if is_setting_out and is_gap_closing(crossing, road, lane) => :wait_for_gap
    :flap if not is_flap_well_timed(crossing, road, lane) => if way_to_go > ready_distance {
      :step_up
    } else {
      :wait_for_room
    }
    :step_up | :wait_for_gap
      if has_breath_to_finish and is_flap_well_timed(crossing, road, lane + 1) => :flap
    else => usual
  }
}

// Whether the next driver in that lane is coming off the brake, with little room to spare.
fn is_gap_closing(crossing: Crossing, road: Road, lane: Lane) -> Bool {
  x = road.plan.heading.along(crossing.mother().x)
  road.vehicles.any(driver => {
    driver.lane == lane
      and driver.mood.hesitation < 10
      and 0 < x - driver.front < room_needed_by(driver) + 1500
  })
}

// Whether a flap would catch a driver in that lane who would stop short of her, and so leave the
// gap where she stands. In fog nobody sees her that early, so a nearer driver has to do.
fn is_flap_well_timed(crossing: Crossing, road: Road, lane: Int) -> Bool {
  (_, driver) = aim.target(crossing.highway, crossing.mother()) else return false
  distance = road.plan.heading.along(crossing.mother().x) - driver.front
  driver.lane == lane
    and distance >= min(room_to_stop(driver) + 600, road.plan.visibility - 6 * meter)
}

// Whether the mother is on the middle strip, with ducklings still on the road behind her.
fn is_gathering(crossing: Crossing) -> Bool {
  y = crossing.mother().y
  0 < y < crossing.highway.far_edge()
    and crossing.highway.is_grass(y)
    and not crossing.is_past_island()
}

// The way that someone who takes every tip would go. Until there's a gap, they wait near the lane.
pub fn way(crossing: Crossing) -> Offset {
  if tip(crossing) is :go | :lead_on { return Offset { y: meter } }
  lane = next_lane(crossing) else return Offset {}
  Offset {
    x: if is_gathering(crossing) { meter } else { 0 },
    y: max(lane * lane_width - meter / 2 - crossing.mother().y, 0),
  }
}

// The first lane that the mother hasn't yet set foot in.
pub fn next_lane(crossing: Crossing) -> Lane? {
  claim result is none
    or any road in crossing.highway.roads { crossing.mother().y < road.plan.end() }

  crossing.highway.lanes().first_where(lane => aim.is_ahead(lane, crossing.mother()))
}

pub fn open_gaps(crossing: Crossing) -> List<Gap> {
  var open = List<Gap>()
  for road in crossing.highway.roads {
    for lane in road.plan.first_lane..=road.plan.last_lane { open.append(gaps_in(road, lane)) }
  }

  open
}
