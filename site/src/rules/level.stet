// The five roads that are crossed one at a time.
import ./layout { Layout, Weather }
import ./vehicle { Kind }

// Every game on a road begins with the same traffic, so that its times can be compared.
pub const traffic_seed = 1

pub table Level  | title: Str       | near_lanes: Int | far_lanes: Int | weather: Weather {
  mill_lane      | "Mill Lane"      | 2               | 0              | :clear
  quarry_road    | "Quarry Road"    | 3               | 0              | :clear
  marsh_causeway | "Marsh Causeway" | 2               | 2              | :fog
  airport_run    | "Airport Run"    | 4               | 0              | :clear
  night_freeway  | "Night Freeway"  | 3               | 3              | :night
}

pub table advice(level: Level) -> Str {
  :mill_lane      => "Two lanes on a bright morning. Stop one, and then the other."
  :quarry_road    => "A truck hides you from the next lane, and its driver can't see a duckling up close."
  :marsh_causeway => "In fog, drivers see you late. Rest on the middle strip, and look the other way."
  :airport_run    => "Taxis cut in, and won't wait long. Slow a few lanes before you set out."
  :night_freeway  => "Six lanes of everything, after dark. Home is on the other side."
}

fn Level.mix(self) -> List<Kind> {
  match self {
    :mill_lane => [:car, :car, :car, :car, :van]
    :quarry_road => [:car, :car, :car, :van, :truck, :truck]
    :marsh_causeway => [:car, :car, :car, :van, :van, :truck]
    :airport_run => [:car, :car, :taxi, :taxi, :van]
    :night_freeway => [:car, :car, :car, :taxi, :van, :truck]
  }
}

pub fn Level.layout(self) -> Layout {
  Layout { near_lanes: @near_lanes, far_lanes: @far_lanes, weather: @weather, mix: @mix() }
}

pub fn Level.next(self) -> Level? { Level.all.get(Int(self) + 1) }
