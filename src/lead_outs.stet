// A computer rider's promise to lead a player out for a sprint, when it will make one, and when
// that ends.
import server/store
import ./bots { Bot, Duty }
import ./rider { Rider }
import ./road
import ./sprint { Sprint }

// The player's distances from the line.
const earliest_ask = 120_000
const wind_up = 50_000
const pull_off = 25_000

const credit_needed = 10_000  // in milliseconds, like an opinion's
const strength_needed = 30    // percent

// `named` holds none for a name that isn't a computer rider's.
pub type Ask = anyone | named(Bot?)

pub type Refusal =
  | not_now
  | already_granted
  | not_nearby
  | not_earned(Bot)
  | too_tired(Bot)
  | busy(Bot)
  | nobody

pub type Answer = agreed(Bot) | refused(Refusal)

pub type Cancel = called_off | resumed

// All but the first of these are early.
pub type Ending =
  | pulled_off
  | canceled(Cancel)
  | left
  | player_lifted
  | friend_lifted
  | out_of_sight
  | spent
  | no_longer_a_friend

pub data LeadOut { player: Text, friend: Bot, line: Size, ending: Ending? = none }

pub fn LeadOut.is_on(self) -> Bool { @ending is none }

// Every lead-out that has been granted for the open sprint, and any that outlasted an earlier one.
pub type LeadOuts { pub readonly granted: List<LeadOut> = [] }

pub LeadOuts is store.Row

pub fn LeadOuts.new() -> LeadOuts { LeadOuts {} }

fn LeadOuts.has_granted(self, player: Str, line: Size) -> Bool {
  @granted.any(lead_out => lead_out.player == player and lead_out.line == line)
}

// The lead-out that this computer rider is giving.
pub fn LeadOuts.given_by(self, bot: Bot) -> read LeadOut? {
  @granted.first_where(lead_out => lead_out.friend == bot and lead_out.is_on())
}

pub fn LeadOuts.end(edit self, at: Size, ending: Ending) { @granted[at].ending = ending }

// Call this when a sprint closes.
pub fn LeadOuts.forget_ended(edit self) { @granted.retain(lead_out => lead_out.is_on()) }

pub fn rider_of(bot: Bot, riders: [Rider]) -> read Rider? {
  riders.first_where(rider => rider.bot == bot)
}

// ## Asking

// Returns why nobody at all will lead this player out.
fn LeadOuts.bar_to(self, player: Rider, sprint: Sprint) -> Refusal? {
  // Once a sprint's clock has started, it closes before anyone can come from 500 m.
  can_score = player.contests_from <= sprint.line and sprint.closes_at is none
  if not (can_score and wind_up <= sprint.line - player.body.distance <= earliest_ask) {
    return :not_now
  }

  if @has_granted(player.name, sprint.line) { :already_granted } else { none }
}

// Returns why this computer rider won't.
fn LeadOuts.objection_of(self, bot: Bot, player: Rider, riders: [Rider]) -> Refusal? {
  friend = rider_of(bot, riders) else return :not_nearby
  if not friend.can_see(player) { return :not_nearby }
  opinion = player.judged_by(bot)
  if opinion.verdict() is not :friend or opinion.turn_credit < credit_needed {
    return :not_earned(bot)
  }

  if friend.legs.percent() < strength_needed { return :too_tired(bot) }
  if @given_by(bot) is not none { :busy(bot) } else { none }
}

// Returns those who would agree, with the strongest first, and ties in the order of `Bot.all`.
pub fn LeadOuts.willing(self, player: Rider, riders: [Rider], sprint: Sprint) -> List<Bot> {
  if @bar_to(player, sprint) is not none { return [] }
  Bot.all
    .filter(bot => @objection_of(bot, player, riders) is none)
    .sorted_by(bot => -(rider_of(bot, riders) else panic("it's in sight")).legs.strength)
}

pub fn LeadOuts.ask(edit self, ask: Ask, player: Rider, riders: [Rider], sprint: Sprint) -> Answer {
  if @bar_to(player, sprint) is some(reason) { return :refused(reason) }
  friend = match ask {
    :anyone => @willing(player, riders, sprint).first() else return :refused(:nobody)
    :named(bot) => bot else return :refused(:not_nearby)
  }

  if @objection_of(friend, player, riders) is some(reason) { return :refused(reason) }
  @granted.push(LeadOut { player: player.name, friend, line: sprint.line })
  :agreed(friend)
}

// ## Riding

// This goes by the circuit, so that a player who gives up a lap isn't led around another.
fn to_line(player: Rider) -> Int { road.lap - player.body.distance % road.lap }

// Whether the rider has to pay for any shelter that this computer rider gives them now.
pub fn LeadOuts.is_charging(self, bot: Bot, rider: Rider) -> Bool {
  to_line(rider) <= wind_up and @granted.any(lead_out => {
    lead_out.is_on() and lead_out.friend == bot and lead_out.player == rider.name
  })
}

// `line` is the open sprint's.
pub fn LeadOuts.duty_of(self, rider: Rider, riders: [Rider], line: Size) -> Duty {
  bot = rider.bot else return :free
  if @given_by(bot) is some(lead_out)
      and riders.first_where(other => other.name == lead_out.player) is some(player)
      and rider.can_see(player) {
    seen = rider.sighting_of(player)
    return if to_line(player) <= wind_up { :leading(seen) } else { :escorting(seen) }
  }

  has_pulled_off = @granted.any(lead_out => {
    lead_out.friend == bot and lead_out.line == line and lead_out.ending == :pulled_off
  })

  if has_pulled_off { :done } else { :free }
}

// ## Ending

// Returns why the lead-out has to end now, if it does.
pub fn LeadOut.due_ending(self, riders: [Rider], lifted: [Text]) -> Ending? {
  player = riders.first_where(rider => rider.name == @player) else return :left
  friend = rider_of(@friend, riders) else return :out_of_sight
  if lifted.has(player.name) { return :player_lifted }
  if lifted.has(friend.name) { return :friend_lifted }
  if not friend.can_see(player) { return :out_of_sight }
  if to_line(player) <= pull_off or player.orders.is_sprint() { return :pulled_off }
  if friend.legs.strength == 0 { return :spent }
  if player.judged_by(@friend).verdict() is :friend { none } else { :no_longer_a_friend }
}
