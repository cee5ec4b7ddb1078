// Nobody joins a group. A group is just the riders who happen to be close together.
import ./pilot
import ./rider { Rider }

// The riders are in race order.
pub data Group { riders: List<Rider> } where riders.size > 0

pub fn Group.head(self) -> read Rider { @riders[0] }

pub fn Group.tail(self) -> read Rider { @riders[@riders.size - 1] }

// Returns the groups in race order.
pub fn of(riders: [Rider]) -> List<Group> {
  var groups = List<Group>()
  for rider in riders.sorted_by(rider => -rider.body.distance) {
    if groups.last() is some(group)
        and group.tail().body.distance - rider.body.distance <= pilot.group_gap {
      groups[groups.size - 1].riders.push(rider)
    } else {
      groups.push(Group { riders: [rider] })
    }
  }

  groups
}

// The group with the most computer riders. Players don't count, so that a crowd of them can't stop
// at the roadside and have every newcomer start there.
pub fn bunch(riders: [Rider]) -> Group {
  groups = of(riders)
  groups.max_by(group => group.riders.count(rider => rider.bot is not none))
    else panic("the computer riders never leave the road")
}
