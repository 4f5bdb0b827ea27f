// One duck, and what it means for it to be safe.
import ./highway { Highway }
import ./units { Lead, Spot, takeoff_ticks }

pub data Duck {
  spot: Spot,
  // A duck climbs by one in each tick, and at `takeoff_ticks` it's above the tallest truck.
  height: Lead = 0,
}

pub fn Duck.is_above_traffic(self) -> Bool { @height == takeoff_ticks }

// A duck is safe if it could get above the traffic before any vehicle could reach it.
pub fn Duck.is_safe(self, highway: Highway) -> Bool {
  @is_above_traffic() or highway.is_clear(@spot, takeoff_ticks - @height)
}

pub fn Duck.risen(self) -> Duck { Duck { ..self, height: min(@height + 1, takeoff_ticks) } }

// A duck that was safe a tick ago can always stay safe, by going straight up.
pub fn Duck.can_escape(self, highway: Highway) -> Bool { @risen().is_safe(highway) }
