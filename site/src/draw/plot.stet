// The chart's axes. The road runs across it, the same way as on the map, and time runs down it.
import ../rules/journal { Journal }
import ../rules/road { Heading, entrance, exit }
import ../rules/units { meter, ticks_per_second }

pub data Plot { left: Int, right: Int, first_tick: Int, last_tick: Int }

pub fn Plot.new(journal: Journal, heading: Heading) -> Plot {
  (start, end) = (heading.along(entrance), heading.along(exit))
  first_tick = journal.snapshots.first()?.tick else 0
  last_tick = max(journal.snapshots.last()?.tick else 0, first_tick + 1)
  Plot { left: min(start, end), right: max(start, end), first_tick, last_tick }
}

// These two run from 0 to 1.
pub fn Plot.across(self, x: Int) -> F64 { F64(x - @left) / F64(@right - @left) }
pub fn Plot.down(self, tick: Int) -> F64 { F64(tick - @first_tick) / F64(@last_tick - @first_tick) }

// The places to label, which are every 50 m from `origin`.
pub fn Plot.milestones(self, origin: Int) -> List<Int> {
  places = List.filled_by(9, index => origin + (index - 4) * 50 * meter)
  places.filter(x => 0.03 < @across(x) < 0.97)
}

// The ticks to label, at round times.
pub fn Plot.round_times(self) -> List<Int> {
  var step = 5 * ticks_per_second
  while (@last_tick - @first_tick) / step > 6 { step *= 2 }

  var ticks = List<Int>(), tick = @first_tick.round_up(step)
  while tick <= @last_tick {
    ticks.push(tick)
    tick += step
  }

  ticks
}
