// How a walk went, and the best that the player has done on each number.
import json { Json }

import ./layout { Layout }
import ./route { RoadNumber, WalkNumber, layout_of, road_count }
import ./score { Count, Score, Stars }
import ./walk { Walk }

// The roads that were crossed, and the time spent on those.
pub data WalkResult { roads: Int where 0 <= it <= road_count, ticks: Count }
WalkResult is Json

pub fn result_of(walk: Walk) -> WalkResult {
  claim result.roads == walk.crossed.size and result.ticks == walk.crossed.sum(it => it.ticks)

  WalkResult { roads: walk.crossed.size, ticks: walk.crossed.sum(it => it.ticks) }
}

// One road of a walk that has ended. It has no stars if it wasn't crossed.
pub data Line { road: RoadNumber, layout: Layout, score: Score, stars: Stars? }

pub fn lines_of(walk: Walk) -> List<Line> {
  claim result.map(line => line.score)
    == walk.crossed + (if walk.feathers == 0 { [walk.current] } else { [] })
  claim every index, line in result {
    line.road == index + 1
      and line.layout == layout_of(walk.number, line.road)
      and line.stars
        == (if index < walk.crossed.size { some(line.score.stars(line.layout)) } else { none })
  }

  List.filled_by(walk.crossed.size + (if walk.is_worn_out() { 1 } else { 0 }), index => {
    layout = layout_of(walk.number, index + 1)
    crossed = walk.crossed.get(index)
    stars = crossed.map(score => score.stars(layout))
    Line { road: index + 1, layout, score: crossed else walk.current, stars }
  })
}

pub data WalkRecords { best: Map<WalkNumber, WalkResult> = Map() }
WalkRecords is Json

// More roads is better, and then less time.
spec fn is_as_good(a: WalkResult, b: WalkResult) -> Bool {
  a.roads > b.roads or (a.roads == b.roads and a.ticks <= b.ticks)
}

pub fn WalkRecords.add(edit self, number: WalkNumber, latest: WalkResult) {
  claim latest.roads == 0 or (@best.get(number) is some(best) and is_as_good(best, latest))

  // No record is ever lost or made worse.
  claim every other, before in old @best {
    @best.get(other) is some(after) and is_as_good(after, before)
  }

  // Nor is one made up. It was there already, or is this result on this number.
  claim every other, after in @best {
    (old @best).get(other) == after or (other == number and after == latest)
  }

  best = @best.get(number) else WalkResult { roads: 0, ticks: 0 }
  if (-latest.roads, latest.ticks) < (-best.roads, best.ticks) { @best[number] = latest }
}
