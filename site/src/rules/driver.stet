// How a driver works the pedals. Nothing here is given the road, but only one driver's Outlook.
import ./sight { Outlook }
import ./units { Speed, meter, stride, ticks_per_second }
import ./vehicle { Mood, Vehicle, best_pickup, bumper_space, duck_radius }

// Each of these is the speed that's lost in a tick.
const engine_braking = 40
const light_braking = 60
const firm_braking = 200
pub const hardest_braking = 330

const queue_gap = 2400
const duck_gap = 1600
const headway_ms = 150
const reaction_ticks = 20

// How long a flap keeps a driver on the brake.
pub const tap_ticks = 54

// A driver would rather stop than go slower than this.
const creeping_speed = 1500

// The driver's choice of speed for the next tick.
pub fn react(driver: Vehicle, outlook: Outlook) -> (Speed, Mood) {
  claim result.0 <= driver.speed + best_pickup
  claim if outlook.ahead is some(ahead) {
    stride(result.0) <= max(driver.gap_to(ahead) - bumper_space, 0)
  }

  // Only a flap that's aimed at this driver startles them, and one that they see always does.
  spec sees_flap = any duck in outlook.ducks { duck.pose.is_aimed_at(driver) }
  claim if sees_flap {
    result.1.surprise == tap_ticks and (result.0 < driver.speed or result.0 == 0)
  } else {
    result.1.surprise < driver.mood.surprise or result.1.surprise == 0
  }

  // Nobody drives on at a duck that they can see in their way, once it's as near as they can stop.
  claim every duck in outlook.ducks {
    is_in_the_way = (duck.y - driver.y).abs() <= driver.kind.half_width + duck_radius
    if is_in_the_way and duck.x - driver.front <= driver.speed * driver.speed / 12_000 + meter {
      result.0 < driver.speed or result.0 == 0
    }
  }

  // Patience runs out only while a driver is stopped, with a duck in sight and in the way.
  claim if result.1.waited != 0 and driver.cruise >= creeping_speed {
    result.0 == 0
      and result.1.waited == driver.mood.waited + 1
      and any duck in outlook.ducks { driver.heads_for(duck.y) }
  }

  is_flapped_at = outlook.ducks.any(duck => duck.pose.is_aimed_at(driver))
  surprise = if is_flapped_at { tap_ticks } else { max(driver.mood.surprise - 1, 0) }
  for_traffic = min(speed_behind(driver, outlook.ahead), speed_behind(driver, outlook.also_ahead))
  for_ducks = if surprise > 0 { 0 } else { speed_for_ducks(driver, outlook) }

  // With a car close behind, nobody dares to brake more than firmly for a duck.
  wanted = min(for_traffic, max(for_ducks, driver.speed - firm_braking))
  (speed, hesitation) = work_pedals(driver, wanted)

  is_waiting = speed == 0 and surprise == 0 and for_ducks < creeping_speed
  waited = if is_waiting { driver.mood.waited + 1 } else { 0 }
  (short_of_bumper(speed, driver, outlook), Mood { hesitation, surprise, waited })
}

// How much road a driver needs, to stop for a duck that steps out now.
pub fn stopping_distance(driver: Vehicle) -> Int {
  driver.speed * driver.speed / (2 * firm_braking * ticks_per_second)
}

fn speed_behind(driver: Vehicle, vehicle: Vehicle?) -> Int {
  ahead = vehicle else return driver.cruise
  min(driver.cruise, safe_speed(driver.gap_to(ahead) - queue_gap, ahead.speed))
}

// A driver tries to stop far enough back to keep the ducks in sight.
fn speed_for_ducks(driver: Vehicle, outlook: Outlook) -> Int {
  in_the_way = outlook.ducks.filter(duck => driver.heads_for(duck.y))
  nearest = in_the_way.min_by(duck => duck.x) else return driver.cruise
  safe_speed(nearest.x - driver.front - driver.kind.blind_spot() - duck_gap, 0)
}

// The fastest that a driver can go and still stop within `room`, if what's ahead brakes firmly.
// This is the safe speed of Krauss's car-following model.
fn safe_speed(room: Int, speed_ahead: Int) -> Int {
  braking = firm_braking * ticks_per_second
  lag = braking * headway_ms / 1000
  (lag * lag + max(speed_ahead * speed_ahead + 2 * braking * room, 0)).isqrt() - lag
}

// Drivers stay on the brake a little longer than they need to. So each one slows more than the one
// ahead, and that's how a single tap grows into a jam.
fn work_pedals(driver: Vehicle, wanted: Int) -> (Speed, Int) {
  claim result.0 <= driver.speed + best_pickup

  speed = driver.speed
  if wanted < creeping_speed {
    (max(wanted.clamp(speed - hardest_braking, speed - firm_braking), 0), reaction_ticks)
  } else if wanted < speed {
    is_braking = wanted < speed - engine_braking
    (
      max(wanted, speed - hardest_braking),
      if is_braking { reaction_ticks } else { driver.mood.hesitation },
    )
  } else if driver.mood.hesitation > 0 {
    (max(speed - light_braking, 0), driver.mood.hesitation - 1)
  } else {
    (min(wanted, speed + driver.kind.pickup), 0)
  }
}

// The last resort, which rules out a crash whatever the pedals did. It stops a vehicle faster than
// brakes could, so the tests check that it's never needed.
fn short_of_bumper(speed: Speed, driver: Vehicle, outlook: Outlook) -> Speed {
  ahead = outlook.ahead else return speed
  min(speed, max(driver.gap_to(ahead) - bumper_space, 0) * ticks_per_second)
}
