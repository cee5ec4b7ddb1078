// The sprint at the end of each lap.
import ./road { Body }

pub const points_by_place: List<Int> = [10, 7, 5, 3, 2, 1]

// How many seconds the line stays open after the first rider reaches it.
const open_for = 20

pub data Sprint {
  number: Size,
  line: Size,                  // the race distance at which it's decided
  finishers: List<Text> = [],  // in order
  closes_at: Size? = none,
}

// A rider who has just ridden for a second, and so has come `body.speed` in that time. `joined`
// is lower for those who have been on the road longer.
pub data Contender { name: Text, body: Body, joined: Size = 0 }

pub fn first() -> Sprint { Sprint { number: 1, line: road.lap } }

pub fn Sprint.next(self) -> Sprint { Sprint { number: @number + 1, line: @line + road.lap } }

pub fn Sprint.is_over(self, second: Size) -> Bool { @closes_at is some(end) and second >= end }

pub fn Sprint.open(edit self, second: Size) { @closes_at = @closes_at else (second + open_for) }

// Places the riders who crossed the line in the last second.
pub fn Sprint.place(edit self, contenders: [Contender]) {
  @finishers.append(finishing_order(contenders, @line).map(contender => contender.name))
}

pub fn has_just_crossed(body: Body, line: Size) -> Bool {
  body.distance - body.speed < line <= body.distance
}

// Whether the rider has just crossed the line on any lap, even if no sprint is open there.
pub fn has_just_ended_a_lap(body: Body) -> Bool {
  has_just_crossed(body, body.distance - body.distance % road.lap)
}

// How many nanoseconds ago a rider crossed the line. That's fine enough to split any two riders
// whose times differ at all.
fn time_since_crossing(body: Body, line: Size) -> Int {
  (body.distance - line) * 1_000_000_000 / body.speed
}

// The time since crossing is the distance past the line over the speed. This compares two exactly.
spec fn crossed_no_later(first: Body, second: Body, line: Int) -> Bool {
  (first.distance - line) * second.speed >= (second.distance - line) * first.speed
}

pub spec fn beats(
  first: Body,
  first_joined: Int,
  second: Body,
  second_joined: Int,
  line: Int,
) -> Bool {
  crossed_no_later(first, second, line)
    and (first_joined < second_joined or not crossed_no_later(second, first, line))
}

pub spec fn is_in_joining_order(contenders: [Contender]) -> Bool {
  every at in 0..contenders.size {
    every later in at + 1..contenders.size { contenders[at].joined < contenders[later].joined }
  }
}

// The photo finish. A faster rider may be further past the line, and still have reached it later.
fn finishing_order(contenders: [Contender], line: Size) -> List<Contender> {
  claim every contender in contenders {
    result.has(contender) == has_just_crossed(contender.body, line)
  }

  claim every at in 1..result.size { crossed_no_later(result[at - 1].body, result[at].body, line) }

  claim every contender in result { contenders.has(contender) }

  // An exact tie goes to whoever has been on the road longer.
  claim if is_in_joining_order(contenders) {
    every at in 0..result.size {
      every later in at + 1..result.size {
        beats(result[at].body, result[at].joined, result[later].body, result[later].joined, line)
      }
    }
  }

  crossed = contenders.filter(contender => has_just_crossed(contender.body, line))
  prove if is_in_joining_order(contenders) { is_in_joining_order(crossed) }
  order = crossed.sorted_by(contender => -time_since_crossing(contender.body, line))
  prove every at in 0..order.size {
    every later in at + 1..order.size {
      crossed_no_later(order[at].body, order[later].body, line)
        and if crossed_no_later(order[later].body, order[at].body, line) {
          time_since_crossing(order[at].body, line) == time_since_crossing(order[later].body, line)
        }
    }
  } by {
    nanoseconds_are_enough(order[at].body, order[later].body, line)
    rounding_keeps_the_order(order[later].body, order[at].body, line)
  }

  order
}

proof fn rounding_keeps_the_order(first: Body, second: Body, line: Size) {
  require has_just_crossed(first, line) and has_just_crossed(second, line)
  claim if crossed_no_later(first, second, line) {
    time_since_crossing(first, line) >= time_since_crossing(second, line)
  }

  second_time = time_since_crossing(second, line)
  prove second_time * second.speed * first.speed
    <= (second.distance - line) * 1_000_000_000 * first.speed
  if crossed_no_later(first, second, line) {
    prove second_time * first.speed <= (first.distance - line) * 1_000_000_000
  }
}

proof fn nanoseconds_are_enough(first: Body, second: Body, line: Size) {
  require has_just_crossed(first, line) and has_just_crossed(second, line)
  require time_since_crossing(first, line) >= time_since_crossing(second, line)
  claim crossed_no_later(first, second, line)

  // Rounding loses less than a nanosecond, and two times that differ at all differ by at least
  // 1 / (first.speed * second.speed) seconds, which is more.
  second_time = time_since_crossing(second, line)
  second_past = second.distance - line
  prove second_past * 1_000_000_000 * first.speed < (second_time + 1) * first.speed * second.speed
}

pub fn Sprint.points_of(self, name: Str) -> Int {
  place = @finishers.find_where(finisher => finisher == name) else return 0
  points_by_place.get(place) else 0
}

// ## Three distances to a line

// To this sprint's own line, which is where the points are. It's negative once the rider is past
// it, and over a lap for one who was too late for the sprint before.
pub fn Sprint.to_scoring_line(self, body: Body) -> Int { @line - body.distance }

// What a player is shown. Once they've passed this sprint's line, it's to the next one's.
pub fn Sprint.distance_to_go(self, body: Body) -> Int {
  distance = @to_scoring_line(body)
  if distance > 0 { distance } else { distance + road.lap }
}

// To the line on the road, whichever lap the rider is on, and whether or not a sprint is open
// there.
pub fn rest_of_lap(body: Body) -> Int { road.lap - body.distance % road.lap }
