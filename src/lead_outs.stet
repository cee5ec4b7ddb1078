// A computer rider's promise to lead a player out for a sprint, when it will make one, and when
// that ends.
import server/store
import ./bots { Bot, Duty, LedPlayer }
import ./fair_play
import ./rider { Rider, is_own_sighting }
import ./sprint { Sprint, rest_of_lap }

// The player's distances from the line.
const earliest_ask = 120_000
const wind_up = 50_000
const pull_off = 25_000

const credit_needed = 10_000  // in milliseconds, like an opinion's
const strength_needed = 30    // percent

// `named` holds none for a name that isn't a computer rider's.
pub type Ask = anyone | named(Bot?)

pub type Refusal =
  | not_now
  | already_granted
  | not_nearby
  | not_earned(Bot)
  | too_tired(Bot)
  | busy(Bot)
  | nobody

pub type Answer = agreed(Bot) | refused(Refusal)

// `resumed` is taking over from a connection that's still open. Any other return is `Ending.left`.
pub type Cancel = called_off | resumed

// All but the first of these are early.
pub type Ending =
  | pulled_off
  | canceled(Cancel)
  | left
  | player_lifted
  | friend_lifted
  | out_of_sight
  | spent
  | no_longer_a_friend

// Only these bring the price back. Leaving or resuming doesn't, or reconnecting would give credit.
pub fn Ending.is_falling_through(self) -> Bool {
  match self {
    :player_lifted | :friend_lifted | :out_of_sight | :spent | :no_longer_a_friend => true
    :pulled_off | :canceled(_) | :left => false
  }
}

pub data LeadOut {
  player: Text,
  friend: Bot,
  line: Size,
  ending: Ending? = none,
  taken: Size = 0,  // all the credit that the friend has taken as its price, in milliseconds
}

pub fn LeadOut.is_on(self) -> Bool { @ending is none }

// Every lead-out that has been granted for the open sprint, and any that outlasted an earlier one.
pub type LeadOuts { pub readonly granted: List<LeadOut> = [] }
  // allow(slow-guard): it holds about one sprint's, and each took a player with credit.
  claim every first in 0..@granted.size {
    every second in first + 1..@granted.size {
      (one, other) = (@granted[first], @granted[second])

      // A player gets one for a sprint, and a computer rider gives one at a time.
      (one.player != other.player or one.line != other.line)
        and (one.friend != other.friend or one.ending is not none or other.ending is not none)
    }
  }

pub LeadOuts is store.Row

pub fn LeadOuts.new() -> LeadOuts { LeadOuts {} }

fn LeadOuts.has_granted(self, player: Str, line: Size) -> Bool {
  @granted.any(lead_out => lead_out.player == player and lead_out.line == line)
}

// The lead-out that this computer rider is giving.
pub fn LeadOuts.ridden_by(self, bot: Bot) -> read LeadOut? {
  @granted.first_where(lead_out => lead_out.friend == bot and lead_out.is_on())
}

// The lead-out that this player is getting.
pub fn LeadOuts.ridden_for(self, player: Rider) -> read LeadOut? {
  @granted.first_where(lead_out => lead_out.player == player.name and lead_out.is_on())
}

// `prices` has what each lead-out has just taken.
pub fn LeadOuts.record(edit self, prices: [Size]) {
  require prices.size == @granted.size
  claim @granted.size == old @granted.size
  claim every at in 0..@granted.size {
    (was, now) = (old @granted[at], @granted[at])
    now == LeadOut { ..was, taken: now.taken } and now.taken == was.taken + prices[at]
  }

  for at, price in prices { @granted[at].taken += price }
}

pub fn LeadOuts.end(edit self, at: Size, ending: Ending) { @granted[at].ending = ending }

// `line` is the open sprint's.
pub fn LeadOuts.forget_before(edit self, line: Size) {
  @granted.retain(lead_out => lead_out.is_on() or lead_out.line >= line)
}

pub fn rider_of(bot: Bot, riders: [Rider]) -> read Rider? {
  riders.first_where(rider => rider.bot == bot)
}

// ## Asking

// Returns why nobody at all will lead this player out.
fn LeadOuts.bar_to(self, player: Rider, sprint: Sprint) -> Refusal? {
  // Once a sprint's clock has started, it closes before anyone can come from 500 m.
  can_score = not player.is_sitting_out(sprint.line) and sprint.closes_at is none
  if not (can_score and wind_up <= sprint.to_scoring_line(player.body) <= earliest_ask) {
    return :not_now
  }

  if @has_granted(player.name, sprint.line) { :already_granted } else { none }
}

// Returns why this computer rider won't.
fn LeadOuts.objection_of(self, bot: Bot, player: Rider, riders: [Rider]) -> Refusal? {
  friend = rider_of(bot, riders) else return :not_nearby
  if not friend.can_see(player) { return :not_nearby }
  opinion = player.judged_by(bot)
  if opinion.verdict() is not :friend or opinion.turn_credit < credit_needed {
    return :not_earned(bot)
  }

  if friend.legs.percent() < strength_needed { return :too_tired(bot) }
  if @ridden_by(bot) is not none { :busy(bot) } else { none }
}

// Returns those who would agree, with the strongest first, and ties in the order of `Bot.all`.
pub fn LeadOuts.willing(self, player: Rider, riders: [Rider], sprint: Sprint) -> List<Bot> {
  claim every bot: Bot {
    result.has(bot) == (@answer_of(bot, player, riders, sprint) is :agreed(_))
  }

  claim every at in 1..result.size { comes_before(result[0], result[at], riders) }

  if @bar_to(player, sprint) is not none { return [] }
  Bot.all
    .filter(bot => @objection_of(bot, player, riders) is none)
    .sorted_by(
      bot => (-(rider_of(bot, riders) else panic("it's in sight")).legs.strength, Int(bot))
    )
}

spec fn strength_of(bot: Bot, riders: [Rider]) -> Int {
  riders.first_where(rider => rider.bot == bot)?.legs.strength else 0
}

spec fn comes_before(one: Bot, other: Bot, riders: [Rider]) -> Bool {
  (ones, others) = (strength_of(one, riders), strength_of(other, riders))
  ones > others or (ones == others and Int(one) <= Int(other))
}

spec fn LeadOuts.answer_of(
  self,
  named: Bot?,
  player: Rider,
  riders: [Rider],
  sprint: Sprint,
) -> Answer {
  is_in_range = 50_000 <= sprint.line - player.body.distance <= 120_000
  if not is_in_range or player.contests_from > sprint.line or sprint.closes_at is not none {
    return :refused(:not_now)
  }

  if any earlier in @granted {
    earlier.player == player.name and earlier.line == sprint.line
  } {
    return :refused(:already_granted)
  }

  bot = named else return :refused(:not_nearby)
  friend = riders.first_where(rider => rider.bot == bot) else return :refused(:not_nearby)
  if friend.body.offset_to(player.body).abs() > 5_000 { return :refused(:not_nearby) }
  opinion = player.judged_by(bot)
  if opinion.sheltered_me < 1_500 or opinion.turn_credit < 10_000 {
    return :refused(:not_earned(bot))
  }

  if friend.legs.strength < 4_500 { return :refused(:too_tired(bot)) }
  if any other in @granted { other.friend == bot and other.ending is none } {
    return :refused(:busy(bot))
  }

  :agreed(bot)
}

pub fn LeadOuts.ask(edit self, ask: Ask, player: Rider, riders: [Rider], sprint: Sprint) -> Answer {
  // A refusal changes nothing.
  claim @granted == match result {
    :agreed(friend) => old @granted + [LeadOut { player: player.name, friend, line: sprint.line }]
    :refused(_) => old @granted
  }

  // The answer is the first reason that applies.
  claim if ask is :named(bot) { result == (old self).answer_of(bot, player, riders, sprint) }

  // With no name, nobody who would have agreed is stronger, or as strong and listed earlier.
  claim if result is :agreed(friend) {
    result == (old self).answer_of(friend, player, riders, sprint)
  }

  claim every bot: Bot {
    if ask is :anyone and (old self).answer_of(bot, player, riders, sprint) is :agreed(_) {
      result is :agreed(friend) and (friend == bot or comes_before(friend, bot, riders))
    }
  }

  if @bar_to(player, sprint) is some(reason) { return :refused(reason) }
  friend = match ask {
    :anyone => @willing(player, riders, sprint).first() else return :refused(:nobody)
    :named(bot) => bot else return :refused(:not_nearby)
  }

  if @objection_of(friend, player, riders) is some(reason) { return :refused(reason) }
  @granted.push(LeadOut { player: player.name, friend, line: sprint.line })
  :agreed(friend)
}

// ## Riding

// Once it's granted, a lead-out goes by the rest of the lap and not by the scoring line, so that a
// player who gives up a lap isn't led around another.
fn is_winding_up(player: Rider) -> Bool { rest_of_lap(player.body) <= wind_up }

// Whether the rider has to pay for any shelter that this computer rider gives them now.
pub fn LeadOuts.is_charging(self, bot: Bot, rider: Rider) -> Bool {
  is_winding_up(rider) and @granted.any(lead_out => {
    lead_out.is_on() and lead_out.friend == bot and lead_out.player == rider.name
  })
}

// `line` is the open sprint's.
pub fn LeadOuts.duty_of(self, rider: Rider, riders: [Rider], line: Size) -> Duty {
  // A computer rider only rides for the player that it agreed to, and only while it sees them.
  claim if result.player() is some(seen) {
    any lead_out in @granted {
      lead_out.ending is none and rider.bot == lead_out.friend and any player in riders {
        player.name == lead_out.player and is_own_sighting(seen, rider, player)
      }
    }
  }

  bot = rider.bot else return :free
  if @ridden_by(bot) is some(lead_out)
      and riders.first_where(other => other.name == lead_out.player) is some(player)
      and rider.can_see(player) {
    has_another_wheel = player.orders.chosen_wheel is some(name) and name != rider.name
    seen = LedPlayer { sighting: rider.sighting_of(player), has_another_wheel }
    return if is_winding_up(player) { :leading(seen) } else { :positioning(seen) }
  }

  has_pulled_off = @granted.any(lead_out => {
    lead_out.friend == bot and lead_out.line == line and lead_out.ending == :pulled_off
  })

  if has_pulled_off { :done } else { :free }
}

// ## Ending

// Returns why the lead-out has to end now, if it does.
pub fn LeadOut.due_ending(self, riders: [Rider], lifted: [Text]) -> Ending? {
  claim if result is none { fair_play.is_for_a_friend_in_sight(self, riders) }

  player = riders.first_where(rider => rider.name == @player) else return :left
  friend = rider_of(@friend, riders) else return :out_of_sight
  if lifted.has(player.name) { return :player_lifted }
  if lifted.has(friend.name) { return :friend_lifted }
  if not friend.can_see(player) { return :out_of_sight }
  if rest_of_lap(player.body) <= pull_off or player.orders.is_sprint() { return :pulled_off }
  if friend.legs.strength == 0 { return :spent }
  if player.judged_by(@friend).verdict() is :friend { none } else { :no_longer_a_friend }
}
