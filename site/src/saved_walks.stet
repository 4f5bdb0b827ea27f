// The unfinished walk and the best results, as the browser keeps them. Each has a slot of its own,
// so that a walk that can't be read takes no records with it.
import storage

import ./rules/results { WalkRecords, WalkResult, result_of }
import ./rules/route { WalkNumber }
import ./rules/walk { Bookmark, Unfinished, Walk }

live saved = storage.slot("walk", Bookmark {})
pub live unfinished = @saved.value.walk

live records = storage.slot("walk_records", WalkRecords {})

// Where this tab last left the walk that it's playing.
var left_at = Bookmark {}

// This gives up any unfinished walk.
pub fn begin(number: WalkNumber) -> Unfinished {
  walk = Walk(number)
  @left_at = walk.bookmark()
  @saved.set(@left_at)
  walk
}

pub fn take_up() -> Unfinished? {
  @left_at = @saved.value
  @unfinished
}

// Returns false if another tab has gone on with the walk or replaced it. Saving this tab's copy
// would then bring back feathers, or a walk that has ended.
pub fn keep(walk: Walk) -> Bool {
  (from, to) = (copy @left_at, walk.bookmark())
  if to == from { return to.walk is none or @saved.value == from }
  if not @saved.change(it => it.move(from, to)) { return false }
  @left_at = to
  true
}

pub fn add_result(walk: Walk) {
  (number, latest) = (walk.number, result_of(walk))
  @records.change(it => it.add(number, latest))
}

pub fn best_on(number: WalkNumber) -> WalkResult? { @records.value.best.get(number) }
