// The nine roads of a long walk, which its number alone settles.
import random
import time

import ./layout { Layout, Weather }
import ./vehicle { Kind }

pub const road_count = 9

pub type WalkNumber = Int where 1 <= it <= 99_999_999
pub type RoadNumber = Int where 1 <= it <= road_count

pub fn number_on(day: time.Date) -> WalkNumber? {
  WalkNumber.of(day.year * 10_000 + day.month * 100 + day.day)
}

pub fn read_number(typed: Str) -> WalkNumber? { WalkNumber.of(try typed.trim().parse_digits(10)) }

// The near lanes and the far ones.
table lanes_of(road: RoadNumber, is_wider_at_first: Bool) -> (Int, Int) {
  1 or 2 | _     => (2, 0)
  3 or 4 | _     => (3, 0)
  5      | _     => (2, 2)
  6 or 8 | false => (2, 3)
  6 or 8 | true  => (3, 2)
  7      | _     => (4, 0)
  _      | _     => (3, 3)
}

fn mix_on(road: RoadNumber) -> List<Kind> {
  match road {
    1..=2 => [:car, :car, :car, :car, :van]
    3..=4 => [:car, :car, :car, :car, :van, :truck]
    else => [:car, :car, :car, :car, :car, :car, :car, :car, :taxi, :van, :van, :truck]
  }
}

// `toss` picks between the two kinds of weather that didn't just come.
table weather_after(before: Weather, road: RoadNumber, toss: Bool) -> Weather {
  _      | 1 or 2 | _     => :clear
  :clear | 7      | _     => :night
  :night | 7      | _     => :clear
  :clear | _      | true  => :fog
  :clear | _      | false => :night
  :fog   | _      | true  => :night
  :fog   | _      | false => :clear
  :night | _      | true  => :clear
  :night | _      | false => :fog
}

pub fn layouts(number: WalkNumber) -> List<Layout> {
  claim result.size == road_count
  claim every index, layout in result { is_as_promised(layout, index + 1) }
  claim every index in 2..road_count { result[index].weather != result[index - 1].weather }

  var rng = random.new(number), roads = List<Layout>()
  for road in 1..=road_count {
    (near_lanes, far_lanes) = lanes_of(road, rng.below(2) == 0)
    weather = weather_after(roads.last()?.weather else :clear, road, rng.below(2) == 0)
    roads.push(Layout { near_lanes, far_lanes, weather, mix: mix_on(road) })
  }

  roads
}

// README's table of roads, in terms that share nothing with the tables above.
spec fn is_as_promised(layout: Layout, road: Int) -> Bool {
  lanes = layout.near_lanes + layout.far_lanes
  is_divided = road == 5 or road == 6 or road >= 8
  lanes == [2, 2, 3, 3, 4, 5, 4, 5, 6][road - 1]
    and (if is_divided {
      (layout.near_lanes - layout.far_lanes).abs() <= 1
    } else {
      layout.far_lanes == 0
    })
    and layout.par() == lanes
    and layout.mix.has(:car)
    and layout.mix.has(:van)
    and layout.mix.has(:truck) == (road >= 3)
    and layout.mix.has(:taxi) == (road >= 5)
    and (road > 2 or layout.weather == :clear)
    and (road != 7 or layout.weather != :fog)
}

pub fn layout_of(number: WalkNumber, road: RoadNumber) -> Layout { layouts(number)[road - 1] }

// No two roads of any walks have the same seed for their traffic.
pub fn seed_of(number: WalkNumber, road: RoadNumber) -> Int { number * road_count + road }
