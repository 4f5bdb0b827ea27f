// One attempt to get the brood over a highway. `advance` plays a tick, and its steps follow it in
// order. The terms that the claims use are in crossing_spec.stet.
import ./aim
import ./brood { Brood, is_in_danger_nearby, is_one_step_on, waddle }
import ./crossing_spec {
  is_at_refuge, is_fair_flap, is_laid_out, is_last_grass_reached, is_on_middle_strip, is_to_blame,
  is_undisturbed, is_whole_brood_across, standing_ducks,
}
import ./fright { Fright }
import ./highway { Highway }
import ./highway_code { is_fair_on_each_road, is_startled }
import ./layout { Layout }
import ./score { Count, Score, no_score }
import ./sight { Figure, Pose, eye_of }
import ./units { Lane, Offset, Spot, lane_width, meter, ticks_per_second }

// A flap goes on for this long, unless it catches someone's eye first.
pub const flap_ticks = 18

// Breath comes back by one in each tick, but only on the grass.
pub const flap_breath = 2 * ticks_per_second
pub const full_breath = 3 * flap_breath

// A big flap counts as two, in breath and on the score.
pub table FlapSize | cost: Int {
  ordinary         | 1
  big              | 2
}

// How far the ducks can wander from the road on the near side, and how far the river is on the
// other.
const near_bank = 3 * meter
pub const far_bank = 3400
const river_width = 7 * meter

const swimming_way = Offset { x: -1000, y: 400 }

const start = Spot { x: 6 * meter, y: -1100 }

pub type Phase = walking | fluttering | arrived

// Something that happened in a tick, for the page to show or sound.
pub type Event = caught_eye(Lane) | close_call(Spot) | horn | reached_strip | reached_home

pub type Crossing {
  pub readonly layout: Layout,
  pub readonly highway: Highway,
  pub readonly brood: Brood,
  pub readonly phase: Phase = :walking,
  // Why the brood is flying back.
  pub readonly fright: Fright? = none,
  // Where a close call sends the brood: the last grass that they have all reached.
  pub readonly refuge: Spot = start,
  pub readonly breath: Int = full_breath,
  // How much longer the mother is flapping, how hard, and whether she has been noticed.
  pub readonly flapping: Int = 0,
  pub readonly flap_size: FlapSize = :ordinary,
  pub readonly was_noticed: Bool = false,
  // These three stop counting once the brood has arrived.
  pub readonly ticks: Count = 0,
  pub readonly flaps: Count = 0,
  pub readonly close_calls: Count = 0,
}
  claim not @highway.roads.is_empty()
  claim is_laid_out(@highway, @layout)
  // She never spends breath that she hasn't got.
  claim 0 <= @breath <= full_breath
  // The refuge is on the near bank or the middle strip.
  claim @refuge.y == start.y or is_on_middle_strip(@refuge.y, @highway)
  // Every duck can always get above the traffic before a vehicle could reach it.
  claim every duck in @brood.ducks { duck.is_safe(@highway) }
  // So the brood never walks on after a close call, since a duck can only escape one by taking off.
  claim if @phase == :walking { @brood.is_on_foot() }
  // The cause of a close call is there to show for just as long as the flight lasts.
  claim (@fright is not none) == (@phase == :fluttering)
  // A brood that has arrived stays across.
  claim if @phase == :arrived { @brood.is_beyond(@highway.far_edge()) }

// On a long walk, `so_far` is what earlier tries at this road have run up.
pub fn Crossing.new(layout: Layout, seed: Int, so_far: Score = no_score) -> Crossing {
  claim result.phase == :walking and result.layout == layout and is_at_refuge(result)
  claim result.refuge.y < 0
  claim result.score() == so_far and result.flapping == 0

  Crossing {
    layout,
    highway: Highway(layout.plans(), seed),
    brood: Brood(start),
    ticks: so_far.ticks,
    flaps: so_far.flaps,
    close_calls: so_far.close_calls,
  }
}

// Plays one tick, in which the player leads the mother that way.
pub fn Crossing.advance(edit self, way: Offset) -> List<Event> {
  // A crossing counts when the whole brood has arrived, and no sooner.
  claim (@phase == :arrived) == (old @phase == :arrived or is_whole_brood_across(self))

  // From then on, the brood stays across and the score stands still. The page is told just once.
  claim if old @phase == :arrived {
    is_whole_brood_across(self)
      and (@ticks, @flaps, @close_calls) == (old @ticks, old @flaps, old @close_calls)
  }

  // Until then, the clock counts every tick. No tick starts a flap, or takes one off the score.
  claim if old @phase != :arrived { @ticks == old @ticks + 1 }
  claim @flaps == old @flaps and (@flapping == 0 or @flapping < old @flapping)

  // Nor does one take more breath for a flap, change its size, or have it go on once it's been
  // seen.
  claim old @breath <= @breath <= old @breath + 1
  claim @flap_size == old @flap_size and (@was_noticed or not old @was_noticed)
  claim is_fair_flap(old self, self)

  claim result.has(:reached_home) == (@phase == :arrived and old @phase != :arrived)

  // A walking brood either takes a short step with no danger near, or has one close call. That
  // takes a horn, or a vehicle that could reach somewhere a duck was about to step.
  claim if @close_calls == old @close_calls {
    if old @phase == :walking { is_undisturbed(self) and is_one_step_on(old @brood, @brood) }
  } else {
    old @phase == :walking
      and @close_calls == old @close_calls + 1
      and (@highway.is_honking() or is_in_danger_nearby(old @brood, @highway))
  }

  claim result.any(event => event is :close_call(_) | :horn) == (@close_calls != old @close_calls)

  // The blame goes to the vehicle that caused the close call, and stays there until they land.
  claim if @fright is some(blamed) {
    if old @phase == :fluttering {
      @fright == old @fright
    } else {
      is_to_blame(blamed, @highway, old @brood)
    }
  }

  // The refuge follows a walking brood, and stays put for a fluttering one.
  claim if @phase == :walking {
    is_last_grass_reached(old self, self) and @refuge.x == @mother().x
  }

  claim if @phase == :fluttering { @refuge == old @refuge }

  // A brood that has been sent back does nothing else until it has all landed there.
  claim if old @phase == :fluttering or @close_calls != old @close_calls {
    @refuge == old @refuge
      and (@phase == :fluttering or (@phase == :walking and is_at_refuge(self)))
  } else {
    @phase != :fluttering
  }

  // The traffic keeps its rules, and all that it's shown is the real ducks.
  spec ducks = standing_ducks(old @brood, (old self).mothers_pose())
  claim is_fair_on_each_road(old @highway.roads, @highway.roads, ducks)

  // The traffic moves, and then the ducks. A driver may catch sight of her flap on the way.
  var events = List<Event>()
  pose = @mothers_pose()
  step = @mothers_step(pose, way)
  @move_traffic_and_ducks(pose, step, edit events)
  @catch_eye(pose, edit events)
  @wind_down_flap()
  if @phase == :arrived { return events }

  // The rest depends on where the ducks have got to.
  @ticks += 1
  @recover_breath()
  @end_flight_if_landed()
  if @phase == :walking { @update_refuge(edit events) }
  @arrive_if_all_across(edit events)
  events
}

fn Crossing.mothers_pose(self) -> Pose {
  claim result == :mother or (result is :flapping_at(_) and @flapping > 0 and not @was_noticed)
  claim if result is :flapping_at(eyes) {
    every a in eyes {
      (@flap_size != :big or aim.is_before_next_grass(a.lane, @mother(), @highway))
        and every b in eyes { a.lane != b.lane or a.id == b.id }
    }
  }

  if not @is_seeking_eye() { return :mother }
  if @flap_size == :big {
    drivers = aim.big_targets(@highway, @mother())
    return if drivers.is_empty() { :mother } else { :flapping_at(drivers.map(eye_of)) }
  }

  (_, driver) = aim.target(@highway, @mother()) else return :mother
  :flapping_at([eye_of(driver)])
}

fn Crossing.mothers_step(self, pose: Pose, way: Offset) -> Offset {
  claim if @phase == :arrived {
    result.y >= 0 or @mother().y + result.y >= @highway.far_edge()
  }

  // She stands still to flap, until there's a driver to flap at.
  if @is_seeking_eye() and pose == :mother { return Offset {} }

  // Once she's in the river she swims on by herself, which draws the last ducklings off the road.
  shore = @highway.far_edge() + far_bank
  is_swimming = @mother().y > shore + meter / 2
  wanted = if is_swimming {
    swimming_way
  } else if @phase == :arrived {
    Offset { y: 1000 }
  } else {
    way
  }

  step = wanted.limited_to(waddle)
  y = (@mother().y + step.y).clamp(-near_bank, shore + river_width)
  Offset { x: step.x, y: y - @mother().y }
}

// The two are one step, since the ducks are only safe again once they have answered the traffic's
// move.
fn Crossing.move_traffic_and_ducks(edit self, pose: Pose, step: Offset, edit events: List<Event>) {
  proved require if @phase == :arrived {
    step.y >= 0 or @mother().y + step.y >= @highway.far_edge()
  }

  claim (@phase == :arrived) == (old @phase == :arrived)
  claim is_fair_on_each_road(old @highway.roads, @highway.roads, standing_ducks(old @brood, pose))

  claim every road in @highway.roads {
    every driver in road.vehicles { not is_startled(driver) or pose.is_aimed_at(driver) }
  }

  // Whenever a close call is counted, the brood is sent back.
  claim if @close_calls != old @close_calls { @phase == :fluttering }

  @highway.advance(figures_of(@brood, pose))
  match @phase {
    :walking => {
      (cause, close_call) = walk_or_take_fright(edit @brood, step, @highway) else return
      events.push(close_call)
      @close_calls += 1
      @phase = :fluttering
      @fright = cause
      @brood.flutter(@refuge, @highway)
    }
    :fluttering => @brood.flutter(@refuge, @highway)
    // No vehicle comes onto the far bank, so nothing there can frighten them back.
    :arrived => _ = @brood.walk(step, @highway)
  }
}

// Drivers take no notice of a duck that's in the air.
fn figures_of(brood: Brood, mothers_pose: Pose) -> List<Figure> {
  claim result == standing_ducks(brood, mothers_pose)

  var figures = List<Figure>()
  for place, duck in brood.ducks {
    pose = if place == 0 { mothers_pose } else { :duckling }
    if duck.height == 0 {
      figures.push(Figure { x: duck.spot.x, y: duck.spot.y, pose })
    }
  }

  figures
}

// If a horn or a vehicle stops the brood from taking that step, the result is who is to blame, and
// what the page is told.
fn walk_or_take_fright(edit brood: Brood, step: Offset, highway: Highway) -> (Fright?, Event)? {
  if highway.is_honking() { return (fright.from_horn(highway), :horn) }
  spot = try brood.walk(step, highway)
  (fright.at_spot(highway, spot), :close_call(spot))
}

// A van may have come between them before the driver looked, and then the flap has to go on. A big
// one ends as soon as anybody sees it, so that all who brake for it do so at once.
fn Crossing.catch_eye(edit self, pose: Pose, edit events: List<Event>) {
  claim self == Crossing { ..old self, was_noticed: @was_noticed }
  claim @was_noticed
    == (old @was_noticed
      or (pose is :flapping_at(eyes)
        and eyes.any(eye => @highway.has_startled_driver_in(eye.lane))))

  :flapping_at(eyes) = pose else return
  for eye in eyes {
    if not @highway.has_startled_driver_in(eye.lane) { continue }
    @was_noticed = true
    events.push(:caught_eye(eye.lane))
  }
}

// A close call cuts a flap short.
fn Crossing.wind_down_flap(edit self) {
  @flapping = if @phase == :fluttering { 0 } else { max(@flapping - 1, 0) }
}

fn Crossing.recover_breath(edit self) {
  if @highway.is_grass(@mother().y) { @breath = min(@breath + 1, full_breath) }
}

fn Crossing.end_flight_if_landed(edit self) {
  if @phase == :fluttering and @brood.has_landed_at(@refuge) {
    @phase = :walking
    @fright = none
  }
}

fn Crossing.update_refuge(edit self, edit events: List<Event>) {
  strip = @layout.near_lanes * lane_width
  if @layout.far_lanes > 0 and not @has_reached_strip() and @brood.is_beyond(strip) {
    @refuge.y = strip + lane_width / 2
    events.push(:reached_strip)
  }

  // If they have all walked back, a close call mustn't fly them over the road for nothing.
  if @brood.ducks.all(duck => duck.spot.y <= 0) { @refuge.y = start.y }
  @refuge.x = @mother().x
}

fn Crossing.arrive_if_all_across(edit self, edit events: List<Event>) {
  if @brood.is_beyond(@highway.far_edge()) {
    @phase = :arrived
    @fright = none
    events.push(:reached_home)
  }
}

pub fn Crossing.has_breath(self) -> Bool { @breath >= flap_breath }

pub fn Crossing.can_flap(self, size: FlapSize = :ordinary) -> Bool {
  @phase == :walking and @breath >= size.cost * flap_breath and not @is_seeking_eye()
}

fn Crossing.is_seeking_eye(self) -> Bool { @flapping > 0 and not @was_noticed }

// Returns false if she can't flap just now.
pub fn Crossing.flap(edit self, size: FlapSize = :ordinary) -> Bool {
  // A flap moves nobody. It reaches a driver only by being seen, in a later tick.
  claim self == Crossing {
    ..old self,
    breath: @breath,
    flapping: @flapping,
    flap_size: @flap_size,
    was_noticed: @was_noticed,
    flaps: @flaps,
  }

  // Every flap is paid for in breath and counted, a big one as two. One that's refused changes
  // nothing.
  spec count = if size == :big { 2 } else { 1 }
  claim if result {
    @flaps == old @flaps + count
      and @breath == old @breath - count * flap_breath
      and @flap_size == size
  } else {
    self == old self
  }

  // It's refused only if she isn't walking, is short of breath, or is in a flap that nobody has
  // seen.
  claim result
    == (old @phase == :walking
      and old @breath >= count * flap_breath
      and (old @flapping <= 0 or old @was_noticed))

  if not @can_flap(size: size) { return false }
  @breath -= size.cost * flap_breath
  @flapping = flap_ticks
  @flap_size = size
  @was_noticed = false
  @flaps += size.cost
  true
}

pub fn Crossing.mother(self) -> Spot { @brood.mother().spot }

pub fn Crossing.score(self) -> Score {
  Score { ticks: @ticks, flaps: @flaps, close_calls: @close_calls }
}

// How many ducklings are standing on the far bank.
pub fn Crossing.ducklings_across(self) -> Int {
  @brood.ducks[1..].count(duck => duck.height == 0 and duck.spot.y >= @highway.far_edge())
}

// Whether the middle strip is the last grass that the whole brood reached. The refuge is either
// there or on the near bank, where y is negative.
pub fn Crossing.has_reached_strip(self) -> Bool { @refuge.y > 0 }
