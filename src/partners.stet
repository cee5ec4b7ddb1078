// Each player's account, broken down by who was on the other side of it.
import server/store
import ./bots { Bot }
import ./rider { Account, Rider }
import ./shelter { Gift }

// A player's list has every computer rider, and this many other players. The rider's totals still
// have those who were dropped from it.
pub const max_players = 64

pub type Partners { by_player: store.Table<(Text, Text), Account> = store.Table() }

pub Partners is store.Tables

pub fn Partners.new() -> Partners { Partners {} }

pub data Partner { name: Text, account: Account }

pub fn Partner.is_player(self) -> Bool { not Bot.all.any(bot => bot.title == @name) }

// Returns the largest first.
pub fn Partners.of(self, player: Str) -> List<Partner> {
  all = @by_player.all()
    .under(player)
    .map(row => Partner { name: row.key().1, account: row.value() })
  all.sorted_by(partner => -(partner.account.given + partner.account.received))
}

// `gifts` has what each of `riders` received in a second.
pub fn Partners.record(edit self, riders: [Rider], gifts: [List<Gift>]) {
  for at, receiver in riders {
    for gift in gifts[at] {
      giver = riders[gift.from]
      if giver.bot is none {
        @add(giver.name, receiver.name, Account { given: gift.joules }, riders)
      }

      if receiver.bot is none {
        @add(receiver.name, giver.name, Account { received: gift.joules }, riders)
      }
    }
  }
}

fn Partners.add(edit self, player: Str, partner: Str, more: Account, company: [Rider]) {
  is_new = not @by_player.has((player, partner))
  earlier = @by_player.get((player, partner)) else Account {}
  @by_player.put((player, partner), Account {
    given: earlier.given + more.given,
    received: earlier.received + more.received,
  })

  if is_new { @trim(player, company) }
}

// Drops the smallest players from a list that has too many. It spares those in `company`, or a new
// partner would be dropped before their shelter could add up.
pub fn Partners.trim(edit self, player: Str, company: [Rider]) {
  for rank, partner in @of(player).filter(partner => partner.is_player()) {
    if rank >= max_players and not company.any(rider => rider.name == partner.name) {
      @by_player.remove((player, partner.name))
    }
  }
}
