import ./coach
import ./helpers { all_vehicles, north }
import ./players { LatePlayer, Move, prompt_move }
import ./units { ticks_per_second }
import ./vehicle { Vehicle }

fn Outing.walk_so_far(self) -> Walk { @walk else panic("it's not a walk") }

// Goes on from the near bank of the first uncrossed road.
fn Outing.set_out(edit self) {
  self = Outing.on_walk(@unfinished_walk() else panic("the walk is over"))
}

fn Outing.stand(edit self, ticks: Int) {
  for _ in 0..ticks { _ = @advance(Offset {}) }
}

fn Outing.make(edit self, move: Move) {
  if move.is_flapping { _ = @flap() }
  _ = @advance(move.way)
}

fn Outing.take_tip(edit self, most_flaps: Int? = none) {
  @make(prompt_move(@crossing, may_flap: @crossing.flaps != most_flaps))
}

fn Outing.step_into_traffic(edit self) {
  while @crossing.phase == :walking { _ = @advance(north) }
}

fn Outing.land(edit self) {
  while @crossing.phase == :fluttering { _ = @advance(Offset {}) }
}

// Crosses with no further close call, and with that many flaps on the score if any are given. It
// looks for a moment to set out at which that comes off.
fn Outing.cross(edit self, flaps: Int? = none) {
  for _ in 0..200 {
    var trial = copy self
    while trial.crossing.phase == :walking and trial.crossing.ticks < @crossing.ticks + 1200 {
      is_over = coach.tip(trial.crossing) == :lead_on
      if is_over and trial.crossing.flaps < (flaps else 0) { _ = trial.flap() }
      trial.take_tip(most_flaps: flaps)
    }

    if trial.crossing.phase == :arrived and (flaps is none or trial.crossing.flaps == flaps) {
      self = trial
      return
    }

    @stand(10)
  }

  panic("no moment was right")
}

fn Outing.traffic(self) -> List<Vehicle> { all_vehicles(@crossing) }

fn Outing.feathers(self) -> Int { @walk_so_far().feathers }

test "a three-star crossing earns a feather, up to five, and a horn costs one" {
  set_time_limit(120s)
  var outing = Outing.on_walk(Walk(7))
  expect outing.road() == 1 and outing.feathers() == 3
  for (flaps, feathers) in [(2, 4), (2, 5), (3, 5)] {
    outing.cross(flaps: flaps)
    expect outing.feathers() == feathers
    outing.set_out()
  }

  while outing.crossing.mother().y < 1500 { outing.take_tip() }
  while outing.crossing.phase == :walking { outing.stand(1) }
  expect outing.crossing.fright?.cause == :horn and outing.feathers() == 4
  outing.land()
  outing.cross()
  expect outing.road() == 4 and outing.feathers() == 4

  outing.set_out()
  outing.cross(flaps: 5)
  expect outing.road() == 5 and outing.feathers() == 4
  expect outing.walk_so_far().crossed.map(it => it.close_calls) == [0, 0, 0, 1, 0]
}

test "the next road begins with the same traffic, however the last was played" {
  var brisk = Outing.on_walk(Walk(7)), slow = Outing.on_walk(Walk(7))
  expect brisk.traffic() != Outing.on_walk(Walk(8)).traffic()
  brisk.cross()
  brisk.set_out()

  slow.stand(40 * ticks_per_second)
  slow.step_into_traffic()
  slow.land()
  slow.cross()
  slow.set_out()
  expect slow.road() == 2 and slow.feathers() == 2 and slow.traffic() == brisk.traffic()
}

// On this walk's first road, lane changes open the second lane, so one flap can be enough.
test "starting over brings back the traffic, but no feather, flap or star" {
  var outing = Outing.on_walk(Walk(23))
  start = copy outing
  expect outing.flap()
  outing.set_out()
  outing.step_into_traffic()
  ticks = outing.crossing.ticks
  outing.set_out()
  expect outing.traffic() == start.traffic() and outing.crossing.mother() == start.crossing.mother()
  expect outing.score() == Score { ticks, flaps: 1, close_calls: 1 } and outing.feathers() == 2

  outing.cross(flaps: 2)
  expect outing.score().stars(outing.crossing.layout) == 2 and outing.feathers() == 2
}

test "a big flap is two toward a walk's par, even after starting over" {
  var outing = Outing.on_walk(Walk(7))
  expect outing.flap(size: :big)
  var again = copy outing
  outing.cross(flaps: 2)
  expect outing.feathers() == 4

  again.set_out()
  expect again.flap(size: :big)
  again.cross(flaps: 4)
  expect again.feathers() == 3
}

test "after the last feather, the brood flies back and sleeps, and nothing more counts" {
  var outing = Outing.on_walk(Walk(7))
  for _ in 0..3 {
    outing.land()
    expect not outing.is_worn_out()
    outing.step_into_traffic()
  }

  (ended, score) = (outing.walk_so_far(), outing.score())
  expect ended.is_over() and not outing.is_asleep() and outing.unfinished_walk() is none
  outing.land()
  for _ in 0..20 * ticks_per_second {
    expect outing.is_asleep() and not outing.flap() and outing.advance(north).is_empty()
    expect not outing.can_flap(:big) and not outing.flap(size: :big)
  }

  expect outing.walk == ended and outing.score() == score and outing.road() == 1
  expect outing.crossing.brood.ducks.all(duck => duck.height == 0 and duck.spot.y == -1100)
}

test "someone who takes the careful tips a fifth of a second late gets to the lake" {
  set_time_limit(120s)
  var outing = Outing.on_walk(Walk(each(7, 8, 20_270_108, 99_999_999)))
  for road in 1..=road_count {
    outing.set_out()
    var player = LatePlayer { is_careful: true, only_tips: true }
    while outing.crossing.phase != :arrived {
      expect outing.road() == road and not outing.is_worn_out()
      outing.make(player.choose(outing.crossing))
    }
  }

  ended = outing.walk_so_far()
  outing.stand(100)
  expect ended.is_at_lake() and outing.walk == ended and outing.road() == 9
}
