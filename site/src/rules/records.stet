// The best that the player has done on each of the five roads.
import json { Json }

import ./crossing { Crossing }
import ./level { Level }
import ./score { Stars }

pub data Best { stars: Stars, ticks: Int where it >= 0 }
Best is Json

// The key is a level's name.
pub data Records { best: Map<Text, Best> = Map() }
Records is Json

pub fn outcome(crossing: Crossing) -> Best? {
  claim (result is not none) == (crossing.phase == :arrived)
  claim if result is some(best) {
    best.ticks == crossing.ticks
      and (best.stars == 3)
        == (crossing.close_calls == 0 and crossing.flaps <= crossing.layout.par())
      and (best.stars == 1)
        == (crossing.close_calls != 0 and crossing.flaps > crossing.layout.par())
  }

  if crossing.phase != :arrived { return none }
  Best { stars: crossing.score().stars(crossing.layout), ticks: crossing.ticks }
}

pub fn Records.on(self, level: Level) -> Best? { @best.get(level.name) }

// The most stars and the quickest time are each kept, even if they came from different crossings.
pub fn Records.add(edit self, level: Level, latest: Best) {
  claim @on(level) is some(best) and best.stars >= latest.stars and best.ticks <= latest.ticks

  // No record is ever lost or made worse.
  claim every name, before in old @best {
    @best.get(name) is some(after) and after.stars >= before.stars and after.ticks <= before.ticks
  }

  // Nor is one made up. Each of its figures was there already, or is this crossing's on this road.
  claim every name, after in @best {
    was = (old @best).get(name)
    (was?.stars == after.stars or (name == level.name and after.stars == latest.stars))
      and (was?.ticks == after.ticks or (name == level.name and after.ticks == latest.ticks))
  }

  before = @on(level) else latest
  @best[level.name] = Best {
    stars: max(before.stars, latest.stars),
    ticks: min(before.ticks, latest.ticks),
  }
}
