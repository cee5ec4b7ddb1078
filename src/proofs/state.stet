// Why a second of the race passes the checks that are made on saving.
part of state

// `start` has the riders as they lined up for the second, and `after` has them at its end.
spec fn begin_at(all: [Ride], start: [Rider], after: [Rider]) -> Bool {
  all.size == start.size == after.size and every at in 0..all.size {
    identical(all[at].now, after[at])
      and after[at].name == start[at].name
      and is_same_rider(all[at].was, start[at])
  }
}

proof fn rides_begin_at(before: State, start: State, after: State) {
  require start.is_valid() and start.carries_on_from(before)
  require start.race.riders.size == after.race.riders.size
  require every at in 0..start.race.riders.size {
    after.race.riders[at].name == start.race.riders[at].name
  }

  claim begin_at(rides(before, after), start.race.riders, after.race.riders)
}

proof fn strength_is_earned(
  before: Race,
  start: [Rider],
  after: Race,
  gifts: [List<Gift>],
  all: [Ride],
) {
  require begin_at(all, start, after.riders) and after.second == before.second + 1
  require fair_play.is_from_upwind(gifts, start, before.wind)
  require fair_play.is_credited(gifts, start, after.riders)
  require every at in 0..start.size {
    fair_play.is_paid_for(start[at], after.riders[at], before.wind)
  }

  claim referee.is_strength_earned(before, after, all)
}

proof fn shelter_is_credited(before: State, after: State) {
  require after.has_balance_of(before)
  claim is_shelter_credited(before, after)
}

proof fn opinions_are_witnessed(
  before: Race,
  start: [Rider],
  after: Race,
  gifts: [List<Gift>],
  lead_outs: LeadOuts,
  all: [Ride],
) {
  require begin_at(all, start, after.riders) and after.second == before.second + 1
  require fair_play.is_credited(gifts, start, after.riders)
  require every at in 0..start.size {
    every gift in gifts[at] { gift.joules > 0 }
  }

  require every at in 0..start.size {
    every bot: Bot {
      witness.is_remembered(bot, at, after.riders[at], start, gifts, lead_outs)
    }
  }

  claim referee.are_opinions_witnessed(before, after, all)

  prove every at in 0..start.size { gifts[at].is_empty() or after.riders[at].shelter > 0 }
  prove every at in 0..start.size {
    every bot: Bot {
      referee.is_credit_deserved(bot, start[at], after.riders[at], 0)
        and (after.riders[at].judged_by(bot) == start[at].judged_by(bot)
          or witness.is_watched_by(bot, start[at], start))
    }
  }

  prove every at in 0..start.size {
    every bot: Bot {
      if witness.is_watched_by(bot, start[at], start) { referee.is_near(bot, start[at], all) }
    }
  }
}

proof fn points_are_earned(before: Race, start: [Rider], after: Race, all: [Ride]) {
  require begin_at(all, start, after.riders) and after.second == before.second + 1
  require fair_play.has_distinct_names(start)
  require after.sprint.number == before.sprint.number or not after.results.is_empty()
  require fair_play.are_points_by_place(
    before.sprint,
    after.since(before.sprint),
    start,
    after.riders,
  )
  require fair_play.are_places_by_arrival(
    before.sprint,
    after.since(before.sprint),
    start,
    after.riders,
  )
  claim referee.are_points_earned(before, after, all)
}

proof fn nothing_is_scored(before: State, after: State) {
  require before.is_valid() and identical(before.race, after.race)
  claim are_points_earned(before, after)
}
