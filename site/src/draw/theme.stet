// Each road's colors.
import ../rules/layout { Weather }
import ../rules/level { Level }

pub table Theme | grass: Str | tuft: Str | leaves: Str | water: Str | sand: Str | asphalt: Str {
  morning       | "#8fc45f"  | "#76ad4c" | "#4f9248"   | "#5cb8d4"  | "#e6d8a4" | "#4b515c"
  dusty         | "#c2bd6b"  | "#a5a353" | "#7c9445"   | "#4fb9b4"  | "#ecd6a0" | "#5c5957"
  foggy         | "#7ea478"  | "#648c63" | "#4b7a5c"   | "#6f9ea6"  | "#b4b592" | "#4c555b"
  sunset        | "#93b866"  | "#7a9f54" | "#5d8443"   | "#8fa0f0"  | "#efc794" | "#4d4d66"
  night         | "#6fa866"  | "#5a9256" | "#3f7d50"   | "#4f9ccb"  | "#c9c39c" | "#565d6b"
}

pub table theme_of(level: Level) -> Theme {
  :mill_lane      => :morning
  :quarry_road    => :dusty
  :marsh_causeway => :foggy
  :airport_run    => :sunset
  :night_freeway  => :night
}

pub table theme_in(weather: Weather) -> Theme {
  :clear => :morning
  :fog   => :foggy
  :night => :night
}
