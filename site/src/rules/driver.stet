// How a driver works the pedals. Nothing here is given the road, but only one driver's Outlook.
import ./sight { Outlook }
import ./units { Speed, stride, ticks_per_second }
import ./vehicle { Mood, Vehicle, best_pickup, bumper_space }

// Each of these is the speed that's lost in a tick.
const light_braking = 70
const firm_braking = 200
pub const hardest_braking = 330

const queue_gap = 2400
const headway_ms = 400
const reaction_ticks = 14

// A driver would rather stop than go slower than this.
const creeping_speed = 1500

// The driver's choice of speed for the next tick.
pub fn react(driver: Vehicle, outlook: Outlook) -> (Speed, Mood) {
  claim result.0 <= driver.speed + best_pickup
  claim if outlook.ahead is some(ahead) {
    stride(result.0) <= max(driver.gap_to(ahead) - bumper_space, 0)
  }

  (speed, hesitation) = work_pedals(driver, wanted_speed(driver, outlook))
  (short_of_bumper(speed, driver, outlook), Mood { hesitation })
}

fn wanted_speed(driver: Vehicle, outlook: Outlook) -> Int {
  ahead = outlook.ahead else return driver.cruise
  min(driver.cruise, safe_speed(driver.gap_to(ahead) - queue_gap, ahead.speed))
}

// The fastest that a driver can go and still stop within `room`, if what's ahead brakes firmly.
// This is the safe speed of Krauss's car-following model.
fn safe_speed(room: Int, speed_ahead: Int) -> Int {
  braking = firm_braking * ticks_per_second
  lag = braking * headway_ms / 1000
  (lag * lag + max(speed_ahead * speed_ahead + 2 * braking * room, 0)).isqrt() - lag
}

// Drivers stay on the brake a little longer than they need to. So each one slows more than the one
// ahead, and that's how a single tap grows into a jam.
fn work_pedals(driver: Vehicle, wanted: Int) -> (Speed, Int) {
  claim result.0 <= driver.speed + best_pickup

  speed = driver.speed
  if wanted < speed - light_braking {
    (max(max(wanted, speed - hardest_braking), 0), reaction_ticks)
  } else if wanted < creeping_speed {
    (max(speed - firm_braking, 0), reaction_ticks)
  } else if driver.mood.hesitation > 0 {
    (max(speed - light_braking, 0), driver.mood.hesitation - 1)
  } else {
    (max(min(wanted, speed + driver.kind.pickup), 0), 0)
  }
}

// The last resort, which rules out a crash whatever the pedals did. It stops a vehicle faster than
// brakes could, so the tests check that it's never needed.
fn short_of_bumper(speed: Speed, driver: Vehicle, outlook: Outlook) -> Speed {
  ahead = outlook.ahead else return speed
  min(speed, max(driver.gap_to(ahead) - bumper_space, 0) * ticks_per_second)
}
