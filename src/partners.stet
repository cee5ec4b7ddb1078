// Each player's account, broken down by who was on the other side of it.
import server/store
import ./rider { Account, Rider }
import ./shelter { Gift }

// Past this, a player's smallest partner is dropped from the list. The rider's totals still have
// it.
const max_partners = 64

pub type Partners { by_player: store.Table<(Text, Text), Account> = store.Table() }

pub Partners is store.Tables

pub fn Partners.new() -> Partners { Partners {} }

pub data Partner { name: Text, account: Account }

// Returns the largest first.
pub fn Partners.of(self, player: Str) -> List<Partner> {
  all = @by_player.all()
    .under(player)
    .map(row => Partner { name: row.key().1, account: row.value() })
  all.sorted_by(partner => -(partner.account.given + partner.account.received))
}

// `gifts` has what each of `riders` received in a second.
pub fn Partners.record(edit self, riders: [Rider], gifts: [List<Gift>]) {
  for at, receiver in riders {
    for gift in gifts[at] {
      giver = riders[gift.from]
      if giver.bot is none {
        @add(giver.name, receiver.name, Account { given: gift.joules })
      }

      if receiver.bot is none {
        @add(receiver.name, giver.name, Account { received: gift.joules })
      }
    }
  }
}

fn Partners.add(edit self, player: Str, partner: Str, more: Account) {
  if not @by_player.has((player, partner)) and @by_player.count_under(player) >= max_partners {
    smallest = @of(player).last() else panic("the list is full")
    @by_player.remove((player, smallest.name))
  }

  earlier = @by_player.get((player, partner)) else Account {}
  @by_player.put((player, partner), Account {
    given: earlier.given + more.given,
    received: earlier.received + more.received,
  })
}
