// What a road is like: its lanes, its weather and the kinds of vehicle on it.
import ./road { Plan }
import ./sight { Visibility }
import ./vehicle { Kind }

pub table Weather | visibility: Visibility {
  clear           | 30_000
  fog             | 16_000
  night           | 24_000
}

pub data Layout {
  near_lanes: Int where 2 <= it <= 4,
  // These run the other way, beyond a strip of grass.
  far_lanes: Int where 0 <= it <= 3,
  weather: Weather,
  mix: List<Kind>,
}

pub fn Layout.lane_count(self) -> Int { @near_lanes + @far_lanes }

// The most flaps that earn a star.
pub fn Layout.par(self) -> Int { @lane_count() }

pub fn Layout.plans(self) -> List<Plan> {
  near = Plan {
    heading: :east,
    first_lane: 0,
    last_lane: @near_lanes - 1,
    mix: @mix,
    visibility: @weather.visibility,
  }

  if @far_lanes == 0 { return [near] }

  // The strip of grass takes up the number of one lane.
  [
    near,
    Plan {
      ..near,
      heading: :west,
      first_lane: @near_lanes + 1,
      last_lane: @near_lanes + @far_lanes,
    },
  ]
}
