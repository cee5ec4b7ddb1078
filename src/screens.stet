// What a player is shown on request.
import ./groups { Group }
import ./race { Race }
import ./rider { Rider }
import ./road { Air }

// ## Units

fn meters(centimeters: Int) -> Int { (centimeters + 50).floor_div(100) }

fn km_per_hour(speed: Int) -> Int { (speed * 36 + 500) / 1_000 }

pub fn ordinal(place: Int) -> Text {
  suffix = if place % 100 is 11..=13 {
    "th"
  } else {
    match place % 10 {
      1 => "st"
      2 => "nd"
      3 => "rd"
      else => "th"
    }
  }

  "{place}{suffix}"
}

pub fn describe_air(air: Air) -> Text {
  side = if air.from_right > 0 { "right" } else { "left" }
  along = if air.from_ahead > 0 { "headwind" } else { "tailwind" }
  if air.from_right == 0 { return along }
  if air.from_ahead == 0 { "wind from {side}" } else { "{along} from {side}" }
}

// ## The status line

// How far it is to the next sprint that the rider hasn't passed.
pub fn distance_to_line(race: Race, me: Rider) -> Int {
  to_line = race.sprint.line - me.body.distance
  if to_line > 0 { to_line } else { to_line + road.lap }
}

fn group_index(all: [Group], me: Rider) -> Size {
  all.find_where(group => group.riders.any(rider => rider.name == me.name))
    else panic("a rider on the road is in a group")
}

fn gap_between(ahead: Group, behind: Group) -> Int {
  meters(ahead.tail().body.distance - behind.head().body.distance)
}

fn describe_place(race: Race, me: Rider) -> Text {
  all = groups.of(race.riders)
  at = group_index(all, me)
  riders = all[at].riders
  place = 1 + riders.count(rider => rider.body.distance > me.body.distance)
  var text: Text = if riders.size == 1 { "alone" } else { "{ordinal(place)} of {riders.size}" }
  if me.look(race.riders, race.wind).wheel() is some(wheel) {
    text.add(", wheel {meters(wheel.ahead)} m")
  }

  if at > 0 {
    text.add(", group ahead {gap_between(all[at - 1], all[at])} m")
  }

  if at + 1 < all.size { text.add(", behind {gap_between(all[at], all[at + 1])} m") }
  text
}

pub fn status(race: Race, me: Rider) -> Text {
  air = race.wind.at(me.body.distance)
  doing = if me.orders.pace is :steady { "effort" } else { me.orders.pace.name }
  parts = [
    "{meters(distance_to_line(race, me))} m to go",
    "{km_per_hour(me.body.speed)} km/h",
    "strength {me.legs.percent()}%",
    "{doing} {me.orders.effort}: {me.watts} W, saving {me.shelter}",
    "lane {me.body.lane}, {describe_air(air)}",
    describe_place(race, me),
  ]
  parts.join(" | ") + "\n"
}
