// What the player would do well to do next. `tip` has the rules, in the order that they apply.
import ./aim
import ./crossing { Crossing, flap_breath }
import ./gaps { Gap, gaps_in, room_needed_by, room_to_stop }
import ./road { Road }
import ./route { road_count }
import ./units { Lane, lane_width, meter, ticks_per_second }
import ./vehicle { Vehicle }
import ./walk { Outing }

pub type Tip =
  | flap
  | go
  | step_up
  | wait_for_eye
  | wait_for_room
  | wait_for_gap
  | rest
  | catch_breath
  | gather
  | lead_on
  | too_near
  | honked_at
  | home
  | on_to_lake
  | at_lake
  | asleep

// From farther back than this, a gap in the next lane goes by before she can reach it.
const ready_distance = 1200

// Until she's this far onto the middle strip, there's no room on it for the brood to follow her.
const gathering_depth = 600

// Once she's this near the first lane she's stepping into it, and it's too late to hold her back.
const last_chance_distance = 300

// A driver who will be off the brake sooner than this is about to speed up.
const pulling_away_ticks = ticks_per_second / 3

// Such a driver needs this much more room than the green allows for, or the gap closes on her.
const pulling_away_room = 1500

// A driver may cover a tick's worth of road before braking for a flap, and this is a little more.
const room_to_react = 600

// In fog nobody sees her in time to stop, so a driver who is no farther than this into sight has to
// do.
const just_in_sight = 6 * meter

// The tip for the crossing, in the words for the end of a walk where that's near.
pub fn tip_to_show(outing: Outing) -> Tip {
  // No tip sends her out from far back on the grass.
  claim if result == :go { is_on_or_near_road(outing.crossing) }

  // Nor along the middle strip, unless she's 60 cm or more onto it.
  claim if result == :gather { is_well_onto_strip(outing.crossing) }

  if outing.is_asleep() { return :asleep }
  match tip(outing.crossing, is_careful: outing.walk is not none) {
    :lead_on if outing.road() == road_count => :on_to_lake
    :home if outing.is_at_lake() => :at_lake
    advice => advice
  }
}

// The first rule that fits gives the tip. On a long walk a close call costs a feather, so there the
// tips are careful, and look farther ahead.
pub fn tip(crossing: Crossing, is_careful: Bool = false) -> Tip {
  if crossing.fright is some(fright) {
    return if fright.cause == :horn { :honked_at } else { :too_near }
  }

  if crossing.phase == :arrived { return :home }
  lane = next_lane(crossing) else return :lead_on
  road = crossing.highway.road_of(lane)
  mother = crossing.mother()
  distance_to_lane = lane * lane_width - mother.y

  // She gets well onto the middle strip before she gathers the brood there. The careful tips have
  // her do it before she even looks at the lanes beyond.
  needs_strip = is_gathering(crossing) or (is_careful and is_past_near_lanes(crossing, lane))
  if needs_strip and depth_on_strip(crossing) < gathering_depth { return :step_up }
  if is_gathering(crossing) { return :gather }

  // A wide road has to be crossed before the first driver's patience runs out, so the careful tips
  // don't let her start on one that she may not finish.
  is_green = gaps_in(road, lane).any(gap => gap.from <= mother.x <= gap.to)
  is_setting_out = lane == road.plan.first_lane and distance_to_lane > last_chance_distance
  if is_careful and is_green and is_setting_out {
    if not has_breath_to_finish(crossing, road, lane) { return :catch_breath }
    if is_gap_closing(crossing, road, lane) { return :wait_for_gap }
  }

  // A flap works from any distance, so it comes before stepping up.
  watcher = if is_green { none } else { aim.target(crossing.highway, mother)?.1 }
  if watcher is some(driver) and is_worth_a_flap(crossing, road, lane, driver, is_careful) {
    return :flap
  }

  // Once she's among the traffic, she takes a green lane from however far back she is.
  is_pressing_on = is_green and not crossing.highway.is_grass(mother.y)
  if distance_to_lane > ready_distance and not is_pressing_on { return :step_up }
  if is_green { return :go }

  // There's nothing to do yet, so the tip says what she's waiting for.
  if not aim.is_flowing_at(crossing.highway, lane, mother) { return :wait_for_gap }
  if not crossing.has_breath() { return :rest }
  if watcher is none { :wait_for_eye } else { :wait_for_room }
}

// The first lane that the mother hasn't yet set foot in.
pub fn next_lane(crossing: Crossing) -> Lane? {
  claim result is none
    or any road in crossing.highway.roads { crossing.mother().y < road.plan.end() }

  crossing.highway.lanes().first_where(lane => aim.is_ahead(lane, crossing.mother()))
}

// Whether the mother is on the middle strip, with ducklings still on the road behind her.
pub fn is_gathering(crossing: Crossing) -> Bool {
  y = crossing.mother().y
  0 < y < crossing.highway.far_edge()
    and crossing.highway.is_grass(y)
    and not crossing.has_reached_strip()
}

fn is_past_near_lanes(crossing: Crossing, next: Lane) -> Bool { next > crossing.layout.near_lanes }

// This is negative while she's still short of the strip.
fn depth_on_strip(crossing: Crossing) -> Int {
  crossing.mother().y - crossing.layout.near_lanes * lane_width
}

// Whether she has a flap for each lane after that one, as far as the next grass.
fn has_breath_to_finish(crossing: Crossing, road: Road, lane: Lane) -> Bool {
  crossing.breath >= (road.plan.last_lane - lane) * flap_breath
}

// Whether the next driver in that lane is coming off the brake, with little room to spare.
fn is_gap_closing(crossing: Crossing, road: Road, lane: Lane) -> Bool {
  road.vehicles.any(driver => {
    driver.lane == lane
      and driver.mood.hesitation < pulling_away_ticks
      and 0 < distance_from(driver, road, crossing) < room_needed_by(driver) + pulling_away_room
  })
}

// The usual tips have her flap at any driver in the next lane. The careful ones waste no breath on
// one who couldn't stop, and have her work a lane ahead once the next is braking.
fn is_worth_a_flap(
  crossing: Crossing,
  road: Road,
  lane: Lane,
  driver: Vehicle,
  is_careful: Bool,
) -> Bool {
  if is_careful and not would_stop_short(crossing, road, driver) { return false }
  if driver.lane == lane { return crossing.has_breath() }
  is_careful and driver.lane == lane + 1 and has_breath_to_finish(crossing, road, lane)
}

// Whether that driver would stop before reaching her, and so leave the gap where she stands.
fn would_stop_short(crossing: Crossing, road: Road, driver: Vehicle) -> Bool {
  distance_from(driver, road, crossing)
    >= min(room_to_stop(driver) + room_to_react, road.plan.visibility - just_in_sight)
}

// How far along the road the mother is from that driver's bumper.
fn distance_from(driver: Vehicle, road: Road, crossing: Crossing) -> Int {
  road.plan.heading.along(crossing.mother().x) - driver.front
}

pub fn open_gaps(crossing: Crossing) -> List<Gap> {
  var open = List<Gap>()
  for road in crossing.highway.roads {
    for lane in road.plan.first_lane..=road.plan.last_lane { open.append(gaps_in(road, lane)) }
  }

  open
}

// She's on a carriageway already, or at most 1.2 m short of one.
spec fn is_on_or_near_road(crossing: Crossing) -> Bool {
  any road in crossing.highway.roads {
    road.plan.start() - 1200 <= crossing.mother().y < road.plan.end()
  }
}

spec fn is_well_onto_strip(crossing: Crossing) -> Bool {
  roads = crossing.highway.roads
  roads.size == 2 and roads[0].plan.end() + 600 <= crossing.mother().y <= roads[1].plan.start()
}
