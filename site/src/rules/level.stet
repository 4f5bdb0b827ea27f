// The roads that there are to cross.
import ./road { Plan }
import ./sight { Visibility }
import ./vehicle { Kind }

// Every game on a road begins with the same traffic, so that its times can be compared.
pub const traffic_seed = 1

// `far_lanes` run the other way, beyond a strip of grass. `par` is the most flaps that earn a star.
pub table Level | title: Str | near_lanes: Int | far_lanes: Int | visibility: Visibility
    | par: Int {
  mill_lane      | "Mill Lane"      | 2 | 0 | 30_000 | 2
  quarry_road    | "Quarry Road"    | 3 | 0 | 30_000 | 3
  marsh_causeway | "Marsh Causeway" | 2 | 2 | 16_000 | 4
  airport_run    | "Airport Run"    | 4 | 0 | 30_000 | 4
  night_freeway  | "Night Freeway"  | 3 | 3 | 24_000 | 6
}

pub table advice(level: Level) -> Str {
  :mill_lane      => "Two lanes on a bright morning. Stop one, and then the other."
  :quarry_road    => "A truck hides you from the next lane, and its driver can't see a duckling up close."
  :marsh_causeway => "In fog, drivers see you late. Rest on the middle strip, and look the other way."
  :airport_run    => "Taxis cut in, and won't wait long. Slow a few lanes before you set out."
  :night_freeway  => "Six lanes of everything, after dark. Home is on the other side."
}

fn Level.mix(self) -> List<Kind> {
  match self {
    :mill_lane => [:car, :car, :car, :car, :van]
    :quarry_road => [:car, :car, :car, :van, :truck, :truck]
    :marsh_causeway => [:car, :car, :car, :van, :van, :truck]
    :airport_run => [:car, :car, :taxi, :taxi, :van]
    :night_freeway => [:car, :car, :car, :taxi, :van, :truck]
  }
}

pub fn Level.plans(self) -> List<Plan> {
  near = Plan {
    heading: :east,
    first_lane: 0,
    last_lane: @near_lanes - 1,
    mix: @mix(),
    visibility: @visibility,
  }

  if @far_lanes == 0 { return [near] }

  // The strip of grass takes up the number of one lane.
  [
    near,
    Plan {
      ..near,
      heading: :west,
      first_lane: @near_lanes + 1,
      last_lane: @near_lanes + @far_lanes,
    },
  ]
}

pub fn Level.lane_count(self) -> Int { @near_lanes + @far_lanes }

pub fn Level.next(self) -> Level? { Level.all.get(Int(self) + 1) }
