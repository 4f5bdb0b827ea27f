// A long walk: how far the brood has come, and the feathers that it has left.
import json { Json }

import ./crossing { Crossing, Event, FlapSize, flap_breath }
import ./level { Level }
import ./route { RoadNumber, WalkNumber, layout_of, road_count, seed_of }
import ./score { Score, no_score }
import ./units { Offset, ticks_per_second }

pub const most_feathers = 5

// Only an Outing can change one of these.
pub type Walk {
  pub readonly number: WalkNumber,
  pub readonly feathers: Int where 0 <= it <= most_feathers,
  pub readonly crossed: List<Score> where it.size <= road_count,
  // Every try at the first uncrossed road adds to this.
  pub readonly current: Score,
}
  claim @crossed.size < road_count or @feathers > 0

pub Walk is Json

pub type Unfinished = Walk where not it.is_over()

pub fn Walk.new(number: WalkNumber) -> Unfinished {
  claim result.number == number and result.feathers == 3
  claim result.crossed.is_empty() and result.current == no_score

  Walk { number, feathers: 3, crossed: [], current: no_score }
}

pub fn Walk.is_at_lake(self) -> Bool { @crossed.size == road_count }

pub fn Walk.is_worn_out(self) -> Bool { @feathers == 0 }

pub fn Walk.is_over(self) -> Bool {
  claim result == (@crossed.size == 9 or @feathers == 0)

  @is_at_lake() or @is_worn_out()
}

// The first uncrossed road.
pub fn Walk.next_road(self) -> RoadNumber {
  require not @is_at_lake()

  @crossed.size + 1
}

// What the browser keeps of the latest walk.
pub data Bookmark { walk: Unfinished? = none }
Bookmark is Json

// The time is rounded down, so that there's something new to save only once a second.
pub fn Walk.bookmark(self) -> Bookmark {
  // A walk that has ended can't be continued. Any other loses nothing but part of a second.
  claim (result.walk is none) == @is_over()
  claim if result.walk is some(kept) {
    (kept.number, kept.feathers, kept.crossed) == (@number, @feathers, @crossed)
      and (kept.current.flaps, kept.current.close_calls) == (@current.flaps, @current.close_calls)
      and @current.ticks - 30 < kept.current.ticks <= @current.ticks
  }

  ticks = @current.ticks - @current.ticks % ticks_per_second
  Bookmark { walk: Unfinished.of(Walk { ..self, current: Score { ..@current, ticks } }) }
}

pub proof fn bookmark_reads_back(bookmark: Bookmark) {
  claim json.try_decode<Bookmark>(json.encode(bookmark)) == bookmark
}

// Returns false if the bookmark isn't where the caller left it, as when another tab has moved it.
pub fn Bookmark.move(edit self, from: Bookmark, to: Bookmark) -> Bool {
  claim result == (old self == from)
  claim self == (if result { to } else { old self })

  if self != from { return false }
  self = to
  true
}

// Catches up with a flap or a tick on the first uncrossed road.
fn Walk.follow(edit self, crossing: Crossing) {
  proved require not @is_over()
  proved require crossing.phase != :arrived or crossing.close_calls == @current.close_calls

  @feathers -= crossing.close_calls - @current.close_calls
  @current = crossing.score()
  if crossing.phase != :arrived { return }
  if @current.stars(crossing.layout) == 3 { @feathers = min(@feathers + 1, most_feathers) }
  @crossed.push(@current)
  @current = no_score
}

// The crossing that's being played, and the walk that it's part of, if it is.
pub type Outing { pub readonly crossing: Crossing, pub readonly walk: Walk? }
  // Until it's crossed, the road that's played is the walk's next, and the two have the same score.
  claim if @walk is some(walk) and not walk.is_over() and @crossing.phase != :arrived {
    @crossing.layout == layout_of(walk.number, walk.next_road())
      and @crossing.score() == walk.current
  }
  claim every method {
    if old @walk is some(before) { @walk is some(after) and undoes_nothing(before, after) }
  }

// This is the harm to rule out, whatever is done on a walk. No road or close call is forgotten, no
// feather comes without a road, and a walk that has ended stays as it was.
spec fn undoes_nothing(before: Walk, after: Walk) -> Bool {
  after.number == before.number
    and after.crossed.size >= before.crossed.size
    and after.crossed[..before.crossed.size] == before.crossed
    and if before.feathers == 0 or before.crossed.size == 9 {
      after == before
    } else if after.crossed.size == before.crossed.size {
      after.feathers <= before.feathers
        and after.feathers + after.current.close_calls
          == before.feathers + before.current.close_calls
    } else {
      after.feathers <= before.feathers + 1
    }
}

pub fn Outing.new(level: Level, seed: Int) -> Outing {
  claim result.walk is none
  claim (result.crossing.ticks, result.crossing.flaps, result.crossing.close_calls) == (0, 0, 0)

  Outing { crossing: Crossing(level.layout(), seed), walk: none }
}

// This is how a walk begins, goes on to its next road, starts over and is continued.
pub fn Outing.on_walk(walk: Unfinished) -> Outing {
  claim result.walk == walk

  // The road and its traffic owe nothing to how the walk has been played.
  spec road = walk.crossed.size + 1
  claim result.crossing
    == Crossing(layout_of(walk.number, road), seed_of(walk.number, road), so_far: walk.current)

  next = walk.next_road()
  layout = layout_of(walk.number, next)
  Outing { crossing: Crossing(layout, seed_of(walk.number, next), so_far: walk.current), walk }
}

// Which of the walk's roads the brood is on, or has just crossed.
pub fn Outing.road(self) -> RoadNumber? {
  walk = try @walk
  if @crossing.phase == :arrived { walk.crossed.size } else { walk.next_road() }
}

pub fn Outing.unfinished_walk(self) -> Unfinished? { Unfinished.of(copy try @walk) }

pub fn Outing.is_walk_over(self) -> Bool { @walk is some(walk) and walk.is_over() }

pub fn Outing.is_at_lake(self) -> Bool { @walk is some(walk) and walk.is_at_lake() }

pub fn Outing.is_worn_out(self) -> Bool { @walk is some(walk) and walk.is_worn_out() }

pub fn Outing.is_asleep(self) -> Bool { @is_worn_out() and @crossing.phase != :fluttering }

// The clock stops when the last feather goes.
pub fn Outing.score(self) -> Score {
  if @walk is some(walk) and walk.is_worn_out() { walk.current } else { @crossing.score() }
}

pub fn Outing.can_flap(self, size: FlapSize) -> Bool {
  not @is_walk_over() and @crossing.can_flap(size: size)
}

// Returns false if she can't flap just now.
pub fn Outing.flap(edit self, size: FlapSize = :ordinary) -> Bool {
  spec count = if not result { 0 } else if size == :big { 2 } else { 1 }
  claim result == (old self).can_flap(size)
  claim @crossing.flaps == old @crossing.flaps + count
    and @crossing.breath == old @crossing.breath - count * flap_breath
  claim @walk == (old @walk).map(before => {
    flaps = before.current.flaps + count
    Walk { ..before, current: Score { ..before.current, flaps } }
  })

  if @is_walk_over() or not @crossing.flap(size: size) { return false }
  if edit @walk is some(walk) { walk.follow(@crossing) }
  true
}

// Plays one tick. Once a walk has ended, the player no longer leads the mother.
pub fn Outing.advance(edit self, way: Offset) -> List<Event> {
  claim (@walk is none) == (old @walk is none)
  claim if old @walk is some(before) and @walk is some(after) {
    if before.is_over() or old @crossing.phase == :arrived {
      after == before
    } else {
      is_fair_step(before, after, @crossing, result)
    }
  }

  if @walk is not none and (@is_walk_over() or @crossing.phase == :arrived) {
    return @crossing.advance(Offset {})
  }

  events = @crossing.advance(way)
  if edit @walk is some(walk) { walk.follow(@crossing) }
  events
}

// All that a tick does to a walk. A close call costs one feather, a crossing with none and at most
// a flap a lane earns one, up to five, and nothing else changes them.
spec fn is_fair_step(before: Walk, after: Walk, crossing: Crossing, events: [Event]) -> Bool {
  lost = if events.any(event => event is :close_call(_) | :horn) { 1 } else { 0 }
  score = if crossing.phase == :arrived {
    after.crossed[before.crossed.size]
  } else {
    after.current
  }

  is_perfect =
    score.close_calls == 0 and score.flaps <= [2, 2, 3, 3, 4, 5, 4, 5, 6][before.crossed.size]
  after.number == before.number
    and score.ticks == before.current.ticks + 1
    and score.flaps == before.current.flaps
    and score.close_calls == before.current.close_calls + lost
    and if crossing.phase == :arrived {
      lost == 0
        and after.crossed == before.crossed + [score]
        and after.current == no_score
        and after.feathers == min(before.feathers + (if is_perfect { 1 } else { 0 }), 5)
    } else {
      after.crossed == before.crossed and after.feathers == before.feathers - lost
    }
}
