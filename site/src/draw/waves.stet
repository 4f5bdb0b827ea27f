// The final chart, in which every vehicle in a lane leaves a line that's colored by its speed.
import browser

import ../rules/journal { Journal, Pace }
import ../rules/units { Lane, lane_width }
import ./plot { Plot }
import ./point { Point }
import ./shapes { Pen, line }

pub const width = 1600.0
pub const height = 620.0

pub const backdrop = "#18222f"
pub const duck_color = "#fff6d6"

pub table color_of(pace: Pace) -> Literal {
  :flowing  => "#4f93b5"
  :slowed   => "#e8c153"
  :crawling => "#f28a3a"
  :stopped  => "#f0453c"
}

// A slow vehicle's line is steep, so it has to be wider for a jam to look solid.
table thickness(pace: Pace) -> F64 {
  :flowing  => 2.6
  :slowed   => 6.0
  :crawling => 11.0
  :stopped  => 19.0
}

fn pixel(plot: Plot, x: Int, tick: Int) -> Point {
  Point { x: plot.across(x) * width, y: plot.down(tick) * height }
}

pub fn draw(pen: Pen, journal: Journal, lane: Lane, plot: Plot, far_edge: Int) {
  pen.fill_style = backdrop
  pen.fill_rect(0, 0, width, height)

  // The longer the crossing, the closer the lines of moving traffic lie.
  thinning = (1000.0 / F64(plot.last_tick - plot.first_tick)).clamp(0.4, 1.0)
  pen.line_cap = :round
  strokes = journal.strokes(lane)
  for pace in Pace.all {
    pen.begin_path()
    for stroke in strokes {
      if stroke.pace != pace { continue }
      (from, to) =
        (pixel(plot, stroke.from_x, stroke.from_tick), pixel(plot, stroke.to_x, stroke.to_tick))
      pen.move_to(from.x, from.y)
      pen.line_to(to.x, to.y)
    }

    pen.stroke_style = color_of(pace)
    pen.line_width = thickness(pace) * (if pace == :stopped { thinning.sqrt() } else { thinning })
    pen.stroke()
  }

  draw_mother(pen, journal, lane, plot, far_edge)
}

// Her line is bold while she's in this lane, and ends when she's over the road.
fn draw_mother(pen: Pen, journal: Journal, lane: Lane, plot: Plot, far_edge: Int) {
  for index in 1..journal.snapshots.size {
    (before, after) = (journal.snapshots[index - 1], journal.snapshots[index])
    if after.mother.y > far_edge { continue }
    (from, to) =
      (pixel(plot, before.mother.x, before.tick), pixel(plot, after.mother.x, after.tick))
    line(
      pen,
      from,
      to,
      if after.mother.y.floor_div(lane_width) == lane { 14.0 } else { 3.5 },
      duck_color,
    )
  }
}
