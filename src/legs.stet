// How effort becomes speed, and what it costs. A step is one second, so its watts are also joules.
import server/store
import ./road { Speed }

pub const full_strength = 15_000
pub const sustainable_watts = 250  // Riding harder spends strength, and riding easier restores it.

pub type Effort = Int where 0 <= it <= 10
pub type Watts = Int where 0 <= it <= 900

pub const effort_watts: [Watts; 11] = [0, 80, 130, 170, 210, 250, 310, 380, 470, 620, 900]

// For 80 kg, a joule adds this much to the square of a speed in centimeters a second.
const squared_speed_per_joule = 250

// Only `ride` can change a rider's strength.
pub type Legs { pub readonly strength: Int where 0 <= it <= full_strength = full_strength }

pub Legs is store.Row

pub fn Legs.new() -> Legs { Legs {} }

pub fn Legs.percent(self) -> Int { @strength * 100 / full_strength }

// The joules that the tires take in a second, at 4 newtons.
pub fn rolling_resistance(speed: Speed) -> Size { (4 * speed).ceil_div(100) }

pub data Stroke { speed: Speed, watts: Watts }

// Rides for a second against `resistance` joules, at up to `effort`. The rider eases off or brakes
// so as not to exceed `speed_limit`.
pub fn Legs.ride(
  edit self,
  speed: Speed,
  resistance: Size,
  effort: Effort,
  speed_limit: Speed,
) -> Stroke {
  claim result.watts <= effort_watts[effort] and result.speed <= speed_limit

  // Every watt above the sustainable is paid for in full, and only easier riding restores any.
  claim if result.watts >= sustainable_watts {
    @strength == old @strength - (result.watts - sustainable_watts)
  } else {
    @strength == min(old @strength + (sustainable_watts - result.watts), 15_000)
  }

  // A rider only falls short of their effort at the speed limit, or with nothing left.
  claim result.watts == effort_watts[effort] or result.speed == speed_limit or @strength == 0

  // Anyone who pedals keeps moving, unless they brake to a stop or meet more than any wind.
  claim if effort > 0 and speed_limit > 0 and 250 * resistance < speed * speed + 20_000 {
    result.speed > 0
  }

  // Nobody gains speed that they didn't pedal for.
  claim result.speed == 0
    or result.speed * result.speed <= speed * speed + 250 * (result.watts - resistance)

  available = min(effort_watts[effort], sustainable_watts + @strength)
  to_gain = speed_limit * speed_limit - speed * speed
  needed = resistance + to_gain.ceil_div(squared_speed_per_joule)
  watts = min(available, max(needed, 0))
  reached = max(speed * speed + squared_speed_per_joule * (watts - resistance), 0).isqrt()

  @strength = min(@strength + sustainable_watts - watts, full_strength)
  Stroke { speed: min(reached, speed_limit), watts }
}
