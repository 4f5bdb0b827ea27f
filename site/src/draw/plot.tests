const plot = Plot { left: -170_000, right: 80_000, first_tick: 90, last_tick: 990 }

test "places and times are spread evenly over the plot" {
  expect plot.across(-170_000) == 0.0 and plot.across(30_000) == 0.8
  expect plot.down(90) == 0.0 and plot.down(540) == 0.5
}

test "the labels are round, and there are only a few however long the crossing took" {
  expect plot.milestones(6000) == [-144_000, -94_000, -44_000, 6000, 56_000]
  expect plot.round_times() == [150, 300, 450, 600, 750, 900]
  expect Plot { ..plot, last_tick: 9000 }.round_times() == [2400, 4800, 7200]
}

test "a westbound lane has its long approach on the right" {
  expect Plot(Journal(), :west)
    == Plot { left: -80_000, right: 170_000, first_tick: 0, last_tick: 1 }
}
