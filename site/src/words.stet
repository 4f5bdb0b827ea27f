// What the page says.
import ./rules/coach { Tip }
import ./rules/layout { Layout, Weather }
import ./rules/results { WalkResult }
import ./rules/route { RoadNumber, road_count }
import ./rules/units { ticks_per_second }

pub table tip_text(tip: Tip) -> Str {
  :flap          => "A driver can see you. Flap!"
  :go            => "The next lane is green here. Go!"
  :step_up       => "Step up to the edge of the next lane."
  :wait_for_eye  => "Nobody in the next lane can see you yet."
  :wait_for_room => "Wait for a driver who has room to stop."
  :wait_for_gap  => "That lane is braking. Find a green gap."
  :rest          => "Out of breath. It comes back on the grass."
  :catch_breath  => "Get your breath back first, for the lanes beyond."
  :gather        => "Walk along the grass, until all nine are on it."
  :lead_on       => "On to the river, until all nine are over!"
  :too_near      => "That driver came too near! All are safe, and flying back."
  :honked_at     => "That driver sounded the horn! All are safe, and flying back."
  :home          => "All nine are across!"
  :on_to_lake    => "On to the lake, until all nine are over!"
  :at_lake       => "The lake! All nine are home."
  :asleep        => "That was the last feather. Time to sleep."
}

pub fn road_name(road: RoadNumber) -> Text { "Road {road} of {road_count}" }

// A plus is the middle strip.
pub fn lanes_text(layout: Layout) -> Text {
  if layout.far_lanes == 0 {
    "{layout.near_lanes}"
  } else {
    "{layout.near_lanes}+{layout.far_lanes}"
  }
}

table weather_text(weather: Weather) -> Str {
  :clear => "in clear weather"
  :fog   => "in fog"
  :night => "at night"
}

pub fn describe(layout: Layout) -> Text {
  kinds = if layout.mix.has(:taxi) {
    "cars, vans, trucks and taxis"
  } else if layout.mix.has(:truck) {
    "cars, vans and trucks"
  } else {
    "cars and vans"
  }

  "{lanes_text(layout)} lanes {weather_text(layout.weather)}, with {kinds}. Par {layout.par()}."
}

// As minutes and seconds, such as 1:05.
pub fn clock(ticks: Int) -> Text {
  seconds = ticks / ticks_per_second
  "{seconds / 60}:{(seconds % 60).zero_pad(2)}"
}

pub fn result_text(result: WalkResult) -> Text {
  "{result.roads.with_noun("road")} in {clock(result.ticks)}"
}

// To the second, or to the minute once it's over an hour.
pub fn long_time(ticks: Int) -> Text {
  seconds = ticks / ticks_per_second
  if seconds < 3600 { return "{seconds / 60} min {seconds % 60} s" }
  "{seconds / 3600} h {seconds / 60 % 60} min"
}

expect clock(65 * 30 + 29) == "1:05"
expect long_time(801 * 30) == "13 min 21 s"
expect long_time(6719 * 30) == "1 h 51 min"
