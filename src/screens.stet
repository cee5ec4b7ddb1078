// What a player is shown on request.
import unicode
import ./bots { Bot }
import ./groups { Group }
import ./opinion { Opinion }
import ./partners { Partner, max_players }
import ./race { Race }
import ./rider { Account, Rider }
import ./road { Air, Body, Lane, Wind }
import ./shelter
import ./sprint { Sprint }

const riders_shown_each_way = 7
const standings_shown = 10

// ## Units

fn meters(centimeters: Int) -> Int { (centimeters + 50).floor_div(100) }

fn km_per_hour(speed: Int) -> Int { (speed * 36 + 500) / 1_000 }

fn kilojoules(joules: Int) -> Text { "{(F64(joules) / 1000.0).to_fixed(1)} kJ" }

pub fn ordinal(place: Int) -> Text {
  suffix = if place % 100 is 11..=13 {
    "th"
  } else {
    match place % 10 {
      1 => "st"
      2 => "nd"
      3 => "rd"
      else => "th"
    }
  }

  "{place}{suffix}"
}

pub fn describe_air(air: Air) -> Text {
  side = if air.from_right > 0 { "right" } else { "left" }
  along = if air.from_ahead > 0 { "headwind" } else { "tailwind" }
  if air.from_right == 0 { return along }
  if air.from_ahead == 0 { "wind from {side}" } else { "{along} from {side}" }
}

pub fn describe_wind(wind: Wind) -> Text {
  "{km_per_hour(wind.speed)} km/h from the {wind.from.title}"
}

fn name_for(me: Rider, name: Str) -> Text {
  if name == me.name { "you" } else { name }
}

// ## The status line

fn group_index(all: [Group], me: Rider) -> Size {
  all.find_where(group => group.riders.any(rider => rider.name == me.name))
    else panic("a rider on the road is in a group")
}

fn gap_between(ahead: Group, behind: Group) -> Int {
  meters(ahead.tail().body.distance - behind.head().body.distance)
}

fn describe_place(race: Race, me: Rider) -> Text {
  all = groups.of(race.riders)
  at = group_index(all, me)
  riders = all[at].riders
  place = 1 + riders.count(rider => rider.body.distance > me.body.distance)
  var text: Text = if riders.size == 1 { "alone" } else { "{ordinal(place)} of {riders.size}" }
  if me.orders.wheel(me.look(race.riders, race.wind)) is some(wheel) {
    text.add(", wheel {meters(wheel.ahead)} m")
  }

  if at > 0 {
    text.add(", group ahead {gap_between(all[at - 1], all[at])} m")
  }

  if at + 1 < all.size { text.add(", behind {gap_between(all[at], all[at + 1])} m") }
  text
}

pub fn status(race: Race, me: Rider) -> Text {
  air = race.wind.at(me.body.distance)
  var doing: Text = if me.orders.pace is :steady { "effort" } else { me.orders.pace.name }
  if me.orders.chosen_wheel is some(name) { doing.add(" {name}") }
  parts = [
    "{meters(race.sprint.distance_to_go(me.body))} m to go",
    "{km_per_hour(me.body.speed)} km/h",
    "strength {me.legs.percent()}%",
    "{doing} {me.orders.effort}: {me.watts} W, saving {me.shelter}",
    "lane {me.body.lane}, {describe_air(air)}",
    describe_place(race, me),
  ]
  parts.join(" | ") + "\n"
}

// ## The road

// How much of the drag the rider would be spared in this lane, as a percentage.
pub fn shelter_in_lane(race: Race, me: Rider, lane: Lane) -> Int {
  drag = race.wind.at(me.body.distance).drag(me.body.speed)
  if drag == 0 { return 0 }
  others = race.riders.filter(rider => rider.name != me.name).map(rider => rider.body)
  gifts = shelter.gifts_to(Body { ..me.body, lane }, others, race.wind)
  100 * gifts.sum(gift => gift.joules) / drag
}

fn draw_lanes(race: Race, me: Rider, rider: Rider) -> Text {
  marks = road.all_lanes.map(lane => {
    if rider.name != me.name {
      return if lane == rider.body.lane { "o" } else { "." }
    }

    if lane == me.body.lane { return "@" }
    saved = shelter_in_lane(race, me, lane)
    if saved >= 25 { "#" } else if saved >= 10 { "+" } else { "." }
  })

  "| {marks.join(" ")} |"
}

fn describe_riding(rider: Rider) -> Str {
  if rider.orders.pace is :swing { return "swinging off" }
  if rider.watts > 700 { return "sprinting" }
  if rider.seconds_in_front > 0 { "in front" } else { "" }
}

fn describe_lead_outs(race: Race, me: Rider) -> Text {
  var text = ""
  for lead_out in race.lead_outs.granted {
    (friend, player) = (lead_out.friend.title, lead_out.player)
    is_in_sight =
      race.riders.any(rider => (rider.name == friend or rider.name == player) and me.can_see(rider))
    if lead_out.is_on() and is_in_sight {
      text.add("{friend} is leading {name_for(me, player)} out.\n")
    }
  }

  text
}

pub fn look(race: Race, me: Rider) -> Text {
  seen = race.riders
    .filter(rider => me.can_see(rider))
    .sorted_by(rider => -me.body.offset_to(rider.body))
  at = seen.find_where(rider => rider.name == me.name) else panic("a rider can see itself")
  from = max(at - riders_shown_each_way, 0)
  rows = seen[from..].first_items(at - from + 1 + riders_shown_each_way).map(rider => {
    gap = meters(me.body.offset_to(rider.body))
    row: List<Text> = [
      if rider.name == me.name { "" } else if gap > 0 { "+{gap} m" } else { "{gap} m" },
      draw_lanes(race, me, rider),
      name_for(me, rider.name),
      "{rider.legs.percent()}%",
      describe_riding(rider),
    ]
    row
  })

  rows_and_key = rows + [["lane", "  1 2 3 4 5 6 7"]]

  side = me.body.distance % road.lap / road.side_length
  to_corner = road.side_length - me.body.distance % road.side_length
  here = describe_air(race.wind.at(me.body.distance))
  next = describe_air(race.wind.at(me.body.distance + to_corner))
  "Side {side + 1} of 4, {here}. In {meters(to_corner)} m, {next}. "
    + "The wind is {describe_wind(race.wind)}.\n"
    + unicode.format_table(rows_and_key, [:right, :left, :left, :right])
    + describe_lead_outs(race, me)
    + "You save {shelter_in_lane(race, me, me.body.lane)}% of the drag. "
    + "Beside you, # is good shelter and + is some.\n"
}

pub fn gaps(race: Race, me: Rider) -> Text {
  all = groups.of(race.riders)
  var text = ""
  for at, group in all {
    behind = all[0].head().body.distance - group.head().body.distance
    speed = group.head().body.speed
    time = if speed > 0 { ", {behind.ceil_div(speed)} s" } else { "" }
    text.add(if at == 0 { "In the lead" } else { "At {meters(behind)} m{time}" })
    names = group.riders.map(rider => name_for(me, rider.name))
    text.add(" ({km_per_hour(speed)} km/h): {names.join(", ")}\n")
  }

  text
}

// ## Sprints

pub fn sprint_result(result: Sprint, me: Rider) -> Text {
  scorers = result.finishers.first_items(sprint.points_by_place.size)
  if scorers.is_empty() { return "Sprint {result.number}: nobody scored.\n" }
  places = scorers.map(name => "{name_for(me, name)} +{result.points_of(name)}")
  mine = match result.finishers.find(me.name) {
    some(0) => "You won!"
    some(at) => "You were {ordinal(at + 1)}."
    none => "You weren't placed."
  }

  "Sprint {result.number}: {places.join(", ")}. {mine}\n"
}

// The standings only cover recent sprints, or nobody could catch the computer riders.
pub fn results(race: Race, me: Rider) -> Text {
  latest = race.results.last() else return "There hasn't been a sprint yet.\n"
  var points = Map<Text, Int>()
  for result in race.results {
    for name in result.finishers { points.get_or_insert(name, 0) += result.points_of(name) }
  }

  scorers = points.entry_list().filter(entry => entry.value > 0).sorted_by(entry => -entry.value)
  var rows = List<List<Text>>()
  for at, entry in scorers {
    if at >= standings_shown and entry.key != me.name { continue }
    place = 1 + scorers.count(other => other.value > entry.value)
    rows.push([ordinal(place).pad_start(6), name_for(me, entry.key), "{entry.value}"])
  }

  sprint_result(latest, me)
    + "Points over the last {race.results.size.with_noun("sprint", "sprints")}:\n"
    + unicode.format_table(rows, [:right, :left, :right])
    + "In all, you have {me.points.with_noun("point", "points")}"
    + " and {me.wins.with_noun("win", "wins")}.\n"
}

// ## The account

fn describe_opinion(opinion: Opinion) -> Text {
  if opinion == Opinion {} { return "has nothing to go on" }
  owed = opinion.seconds_owed()
  turns = if owed > 0 { "you owe {owed} s in front" } else { "you're {-owed} s in credit" }
  "{opinion.verdict().name}: {turns}"
}

fn account_row(name: Str, account: Account, remark: Str = "") -> List<Text> {
  [name, kilojoules(account.given), kilojoules(account.received), remark]
}

pub fn account(me: Rider, partners: [Partner]) -> Text {
  var rows: List<List<Text>> = [["Shelter", "you gave", "you got", "their view of you"]]
  for bot in Bot.all {
    exchanged = partners.first_where(partner => partner.name == bot.title)?.account else Account {}
    rows.push(account_row(bot.title, exchanged, describe_opinion(me.judged_by(bot))))
  }

  var players = partners.filter(partner => partner.is_player())
  players.truncate(max_players)
  for player in players { rows.push(account_row(player.name, player.account)) }

  listed = partners.filter(partner => not partner.is_player()) + players
  unlisted = Account {
    given: me.account.given - listed.sum(partner => partner.account.given),
    received: me.account.received - listed.sum(partner => partner.account.received),
  }

  if unlisted != Account {} { rows.push(account_row("Not listed", unlisted)) }
  rows.push(account_row("Total", me.account))
  unicode.format_table(rows, [:left, :right, :right])
}
