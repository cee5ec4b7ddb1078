// What happens to the riders who have just crossed the line.
part of race

fn Race.watch_the_line(edit self) {
  // A sprint goes on just if the rider is at least a second's ride past the last line.
  claim every at in 0..@riders.size {
    body = @riders[at].body
    body == old @riders[at].body
      and is_sprinting(@riders[at])
        == (is_sprinting(old @riders[at]) and body.distance % road.lap >= body.speed)
  }

  claim @sprint.number == old @sprint.number and @sprint.line == old @sprint.line
  claim is_clocked(old @sprint, @sprint, @second, old @riders)
  claim fair_play.are_points_by_place(old @sprint, @sprint, old @riders, @riders)
  claim if fair_play.has_distinct_names(old @riders) {
    is_photo_finish(@sprint.finishers[old @sprint.finishers.size..], old @sprint.line, old @riders)
  }

  if @riders.any(rider => rider.body.distance >= @sprint.line) { @sprint.open(@second) }
  already_paid = copy @sprint.finishers
  @sprint.place(contenders_for(@sprint.line, @riders))
  for edit rider in @riders {
    if not already_paid.has(rider.name) {
      rider.points += @sprint.points_of(rider.name)
      if @sprint.finishers.first() == rider.name { rider.wins += 1 }
    }

    // A late rider's line isn't `@sprint.line`, which has moved on by a lap.
    if sprint.has_just_ended_a_lap(rider.body) { rider.end_sprint() }
  }
}

fn contenders_for(line: Size, riders: [Rider]) -> List<Contender> {
  claim every contender in result {
    contender.joined < riders.size
      and contender.name == riders[contender.joined].name
      and contender.body == riders[contender.joined].body
      and riders[contender.joined].contests_from <= line
  }

  claim every at in 0..riders.size {
    riders[at].contests_from > line or any contender in result { contender.joined == at }
  }

  claim sprint.is_in_joining_order(result)

  var contenders = List<Contender>()
  for joined, rider in riders {
    if not rider.is_sitting_out(line) {
      contenders.push(Contender { name: rider.name, body: rider.body, joined })
    }
  }

  contenders
}

// `placed` has just the riders who have crossed the line and can score, in order.
spec fn is_photo_finish(placed: [Text], line: Size, riders: [Rider]) -> Bool {
  placed.all(name => riders.any(rider => rider.name == name))
    and (every rider in riders {
      placed.has(rider.name)
        == (rider.contests_from <= line and sprint.has_just_crossed(rider.body, line))
    })
    and every place in 0..placed.size {
      every later in place + 1..placed.size {
        every one in 0..riders.size {
          every other in 0..riders.size {
            if riders[one].name == placed[place] and riders[other].name == placed[later] {
              sprint.beats(riders[one].body, one, riders[other].body, other, line)
            }
          }
        }
      }
    }
}

// The clock starts once anyone is at the line or past it.
spec fn is_clocked(was: Sprint, now: Sprint, second: Int, riders: [Rider]) -> Bool {
  has_arrived = any rider in riders { rider.body.distance >= was.line }
  match (was.closes_at, now.closes_at) {
    (some(end), _) => now.closes_at == end
    (none, none) => not has_arrived and now.finishers.size == was.finishers.size
    (none, some(end)) => has_arrived and end == second + 20
  }
}

// `rolled` has the riders after they've moved, and before the broom wagon comes.
spec fn is_between(before: [Rider], rolled: [Rider], after: [Rider]) -> Bool {
  before.size == rolled.size == after.size and every at in 0..before.size {
    rolled[at].name == before[at].name
      and rolled[at].contests_from == before[at].contests_from
      and rolled[at].body.distance == before[at].body.distance + rolled[at].body.speed
      and (fair_play.is_set_down(before[at], after[at])
        or after[at].body.speed == rolled[at].body.speed)
  }
}

proof fn clock_follows_the_arrivals(
  was: Sprint,
  now: Sprint,
  second: Int,
  before: [Rider],
  rolled: [Rider],
  after: [Rider],
) {
  require now.line == was.line and is_clocked(was, now, second, rolled)
  require is_between(before, rolled, after)
  claim fair_play.is_timed(was, now, second, before, after)
}

proof fn photo_shows_the_arrivals(
  placed: [Text],
  line: Size,
  before: [Rider],
  rolled: [Rider],
  after: [Rider],
) {
  require is_photo_finish(placed, line, rolled)
  require is_between(before, rolled, after)
  claim fair_play.are_those_who_finished(placed, line, before, after)
  claim fair_play.is_in_order_of_arrival(placed, line, before, after)
}
