fn roads_in(roads: Int, seconds: Int) -> WalkResult { WalkResult { roads, ticks: 30 * seconds } }

test "more roads is better, and then less time, and each number has its own best" {
  var records = WalkRecords {}
  records.add(8, roads_in(2, 50))
  records.add(7, roads_in(4, 130))
  for (latest, best) in [
    (roads_in(3, 60), roads_in(4, 130)),
    (roads_in(4, 131), roads_in(4, 130)),
    (roads_in(4, 115), roads_in(4, 115)),
    (roads_in(5, 360), roads_in(5, 360)),
  ] {
    records.add(7, latest)
    expect records.best.get(7) == best and records.best.get(8) == roads_in(2, 50)
  }
}

test "a walk that crossed nothing sets no record" {
  var records = WalkRecords {}
  records.add(7, result_of(Walk(7)))
  expect records.best.is_empty()
}

test "the road that took the last feather has a line, but no stars and no part in the result" {
  walk = json.decode<Walk>(
    `{"number":7,"feathers":0,"crossed":[{"ticks":450,"flaps":3,"close_calls":0}],`
      + `"current":{"ticks":200,"flaps":0,"close_calls":3}}`
  )

  expect result_of(walk) == roads_in(1, 15)
  expect lines_of(walk).map(it => (Int(it.road), Int(it.score.ticks), it.stars else 0))
    == [(1, 450, 2), (2, 200, 0)]
}
