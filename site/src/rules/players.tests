// The scripted players that the tests share. Each chooses a Move, so that it can play a lone
// crossing or a walk.
import ./autopilot
import ./coach { Tip }
import ./crossing { Crossing, Event }
import ./helpers { Course }
import ./units { Offset, lane_width, ticks_per_second }

// What a player does in one tick.
pub data Move { is_flapping: Bool, way: Offset }

pub fn Move.make(self, edit crossing: Crossing) -> List<Event> {
  if @is_flapping { _ = crossing.flap() }
  crossing.advance(@way)
}

// The prompt player flaps as soon as the tip says to, and walks as the menu's autopilot does.
pub fn prompt_move(crossing: Crossing, may_flap: Bool = true, is_careful: Bool = false) -> Move {
  Move {
    is_flapping: may_flap and coach.tip(crossing, is_careful: is_careful) == :flap,
    way: autopilot.way(crossing),
  }
}

// Plays one tick as the prompt player, by the usual tips.
pub fn take_tip(edit crossing: Crossing, may_flap: Bool = true) -> List<Event> {
  move = prompt_move(crossing, may_flap: may_flap)
  move.make(edit crossing)
}

// The late player acts on each tip a fifth of a second after it shows. Unless `only_tips` is set,
// they keep to the very edge of the next lane without being told.
pub data LatePlayer {
  is_careful: Bool,
  only_tips: Bool,
  heard: List<Tip> = List.filled(ticks_per_second / 5, Tip.wait_for_eye),
}

pub fn LatePlayer.choose(edit self, crossing: Crossing) -> Move {
  latest = coach.tip(crossing, is_careful: @is_careful)
  @heard.push(latest)
  advice = @heard.remove(0)
  curb = (coach.next_lane(crossing) else 7) * lane_width - 400
  to_curb = if @only_tips { 0 } else { max(curb - crossing.mother().y, 0) }
  is_walking = advice is :go | :lead_on or (@only_tips and advice == :step_up)
  Move {
    is_flapping: advice == :flap and latest == :flap,
    way: Offset {
      x: if advice == :gather { 1000 } else { 0 },
      y: if is_walking { 1000 } else { to_curb },
    },
  }
}

// Has the late player cross, or get as far as `until_y`, in up to that many seconds.
pub fn follow_coach(
  course: Course,
  until_y: Int = 50_000,
  first_tick: Int = 0,
  only_tips: Bool = false,
  seconds: Int = 120,
) -> Crossing {
  var crossing = course.start(), player = LatePlayer { is_careful: course.is_on_walk, only_tips }
  for _ in 0..first_tick { _ = crossing.advance(Offset {}) }
  while crossing.phase != :arrived and crossing.ticks < first_tick + seconds * ticks_per_second {
    if crossing.mother().y >= until_y { break }
    move = player.choose(crossing)
    _ = move.make(edit crossing)
  }

  crossing
}
