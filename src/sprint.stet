// The sprint at the end of each lap.
import ./road { Body }

pub const points_by_place: List<Int> = [10, 7, 5, 3, 2, 1]

// How many seconds the line stays open after the first rider reaches it.
const open_for = 20

pub data Sprint {
  number: Size,
  line: Size,                  // the race distance at which it's decided
  finishers: List<Text> = [],  // in order
  closes_at: Size? = none,
}

// A rider who has just ridden for a second, and so has come `body.speed` in that time.
pub data Contender { name: Text, body: Body }

pub fn first() -> Sprint { Sprint { number: 1, line: road.lap } }

pub fn Sprint.next(self) -> Sprint { Sprint { number: @number + 1, line: @line + road.lap } }

pub fn Sprint.is_over(self, second: Size) -> Bool { @closes_at is some(end) and second >= end }

pub fn Sprint.open(edit self, second: Size) { @closes_at = @closes_at else (second + open_for) }

// Places the riders who crossed the line in the last second.
pub fn Sprint.place(edit self, contenders: [Contender]) {
  for contender in finishing_order(contenders, @line) { @finishers.push(contender.name) }
}

pub fn has_just_crossed(body: Body, line: Size) -> Bool {
  body.distance - body.speed < line <= body.distance
}

// How many nanoseconds ago a rider crossed the line. That's fine enough to split any two riders
// whose times differ at all.
fn time_since_crossing(body: Body, line: Size) -> Int {
  (body.distance - line) * 1_000_000_000 / body.speed
}

// The photo finish. A faster rider may be further past the line, and still have reached it later.
fn finishing_order(contenders: [Contender], line: Size) -> List<Contender> {
  crossed = contenders.filter(contender => has_just_crossed(contender.body, line))
  crossed.sorted_by(contender => -time_since_crossing(contender.body, line))
}

pub fn Sprint.points_of(self, name: Str) -> Int {
  place = @finishers.find_where(finisher => finisher == name) else return 0
  points_by_place.get(place) else 0
}
