import test_tabs { css, open_tab, wait }

with test_tabs

test "the picture has a meadow at the bottom and a river at the top" {
  tab = open_tab("/")
  tab.resize(1280, 720)
  wait(200ms)
  meadow = tab.color_at(css("#stage"), 640.0, 520.0)
  expect meadow.g > meadow.r and meadow.g > meadow.b
  river = tab.color_at(css("#stage"), 640.0, 60.0)
  expect river.b > river.g > river.r
}
