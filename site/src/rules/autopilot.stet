// The player of the game behind the menu. It flaps and crosses when the usual tips say so, but
// finds its own way to the next lane's edge.
import ./coach
import ./crossing { Crossing }
import ./units { Offset, lane_width, meter }

// It waits this far from the next lane, which is nearer than the tips ask.
const waiting_distance = meter / 2

pub fn way(crossing: Crossing) -> Offset {
  if coach.tip(crossing) is :go | :lead_on { return Offset { y: meter } }
  lane = coach.next_lane(crossing) else return Offset {}

  // On the middle strip it steps up and gathers the brood at once, by walking at a slant.
  Offset {
    x: if coach.is_gathering(crossing) { meter } else { 0 },
    y: max(lane * lane_width - waiting_distance - crossing.mother().y, 0),
  }
}
