// The circuit and its wind. Lengths are in centimeters, and speeds in centimeters a second.
import random

// The circuit is a square, ridden clockwise: north, east, south and then west to the line.
pub const side_length = 60_000
pub const lap = 4 * side_length

pub const lanes = 7
pub const lane_width = 80
pub const top_speed = 2_500
const strongest_wind = 800

pub type Lane = Int where 1 <= it <= lanes  // Lane 1 is on the left.
pub type Speed = Int where 0 <= it <= top_speed
pub type Offset = Int where -lap / 2 <= it < lap / 2
type WindSpeed = Int where 0 <= it <= strongest_wind
type WindPart = Int where -strongest_wind <= it <= strongest_wind

pub const all_lanes: List<Lane> = [1, 2, 3, 4, 5, 6, 7]

// Where a rider is. `distance` counts every lap of the race, so it also gives the race order.
pub data Body { distance: Size, lane: Lane, speed: Speed }

// How far ahead the other rider is on the circuit, whichever lap each is on. Behind is negative.
pub fn Body.offset_to(self, other: Body) -> Offset {
  claim (other.distance - @distance - result).floor_mod(lap) == 0

  (other.distance - @distance + lap / 2).floor_mod(lap) - lap / 2
}

// The columns are the parts of a unit vector, in thousandths.
pub table Compass | north: Int | east: Int | title: Str {
  n               | 1000       | 0         | "north"
  ne              | 707        | 707       | "northeast"
  e               | 0          | 1000      | "east"
  se              | -707       | 707       | "southeast"
  s               | -1000      | 0         | "south"
  sw              | -707       | -707      | "southwest"
  w               | 0          | -1000     | "west"
  nw              | 707        | -707      | "northwest"
}

pub data Wind { from: Compass, speed: WindSpeed }

// The wind as it meets the road. A tailwind, or one from the left, is negative.
pub data Air { from_ahead: WindPart, from_right: WindPart }

// The way that the road runs, as steps to the north and to the east.
spec fn heading(distance: Int) -> (Int, Int) {
  along = distance % 240_000
  if along < 60_000 { return (1, 0) }
  if along < 120_000 { return (0, 1) }
  if along < 180_000 { (-1, 0) } else { (0, -1) }
}

pub fn Wind.at(self, distance: Size) -> Air {
  // Turned back from the road to the compass, it's the same wind on every side.
  claim heading(distance) is (to_north, to_east)
    and result.from_ahead * to_north - result.from_right * to_east == @speed * @from.north / 1000
    and result.from_ahead * to_east + result.from_right * to_north == @speed * @from.east / 1000

  north = @speed * @from.north / 1000
  east = @speed * @from.east / 1000
  match distance % lap / side_length {
    0 => Air { from_ahead: north, from_right: east }
    1 => Air { from_ahead: east, from_right: -north }
    2 => Air { from_ahead: -north, from_right: -east }
    else => Air { from_ahead: -east, from_right: north }
  }
}

pub fn random_wind(edit dice: random.Rng) -> Wind {
  Wind { from: Compass.all[dice.below(Compass.all.size)], speed: dice.between(200, strongest_wind) }
}

// The air that a rider feels, which is the wind plus their own motion. It points upwind.
pub data Flow {
  from_ahead: Int where -strongest_wind <= it <= strongest_wind + top_speed,
  from_right: WindPart,
}

pub fn Air.felt_at(self, speed: Speed) -> Flow {
  Flow { from_ahead: @from_ahead + speed, from_right: @from_right }
}

pub fn Flow.speed(self) -> Int {
  (@from_ahead * @from_ahead + @from_right * @from_right).isqrt()
}

// The joules that an unsheltered rider spends against the air in a second.
pub fn Air.drag(self, speed: Speed) -> Size {
  flow = @felt_at(speed)
  if flow.from_ahead <= 0 { return 0 }

  // Half the air's density times the rider's drag area is 0.18 kg/m.
  18 * flow.from_ahead * flow.speed() * speed / 100_000_000
}
