// Where things belong on the chart of the waves. This shares nothing with draw/plot.stet, which it
// checks.
import test_tabs { BrowserTab, css }

// One lane's chart, in pixels from its corner.
pub data Axes { width: F64, height: F64, left: Int, first_tick: Int, last_tick: Int }

// The chart that's showing spans 250 m. The 170 m that lead up to the middle of the map are on the
// side that the traffic comes from.
pub fn Axes.new(
  tab: BrowserTab,
  first_tick: Int,
  last_tick: Int,
  is_eastbound: Bool = true,
) -> Axes {
  box = tab.bounding_box(css("#waves"))
  left = if is_eastbound { -170_000 } else { -80_000 }
  Axes { width: box.width, height: box.height, left, first_tick, last_tick }
}

pub fn Axes.across(self, x: Int) -> F64 { @width * F64(x - @left) / 250_000.0 }

pub fn Axes.down(self, tick: Int) -> F64 {
  @height * F64(tick - @first_tick) / F64(@last_tick - @first_tick)
}

pub fn color_at(tab: BrowserTab, axes: Axes, x: Int, tick: Int) -> (Int, Int, Int) {
  color = tab.color_at(css("#waves"), axes.across(x), axes.down(tick))
  (color.r, color.g, color.b)
}

// Where the target is drawn, across and down from the chart's corner.
pub fn middle_of(tab: BrowserTab, target: Str) -> (F64, F64) {
  (chart, box) = (tab.bounding_box(css("#waves")), tab.bounding_box(target))
  (box.x + box.width / 2.0 - chart.x, box.y + box.height / 2.0 - chart.y)
}
