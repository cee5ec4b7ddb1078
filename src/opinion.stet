// What one computer rider thinks of one rider, from the seconds in which it could see them.

// In milliseconds of riding in front. The limits mean that nobody can live on old turns for long,
// and that anybody can make amends.
const most_credit = 30_000
const most_debt = 30_000
const passenger_debt = 15_000
const most_debt_of_a_friend = 12_000

const friendly_shelter = 1_500  // This many joules is about 15 seconds on a rider's wheel.

pub data Opinion {
  turn_credit: Int where -most_debt <= it <= most_credit = 0,
  sheltered_me: Size = 0,  // joules
}

pub type Verdict = neutral | friend | passenger

// What a rider was seen doing for a second. `sat_in` has the number of riders who could have
// shared the turn, since in a group of ten, a fair share is one second in ten. `led_out` is a
// second in the shelter of the judge's own lead-out.
pub type Deed = pulled | sat_in(among: Company) | led_out | other
type Company = Int where it >= 1

pub spec fn Opinion.is_followed_by(self, next: Opinion, deed: Deed, joules_to_me: Int) -> Bool {
  next.sheltered_me == @sheltered_me + joules_to_me
    and next.turn_credit == match deed {
      :pulled => min(@turn_credit + 1_000, 30_000)
      :sat_in(among) => max(@turn_credit - 1_000 / among, -30_000)
      :led_out => if @turn_credit > 1_000 { @turn_credit - 1_000 } else { min(@turn_credit, 0) }
      :other => @turn_credit
    }
}

// What a second in the shelter of the judge's lead-out would take.
pub fn Opinion.price(self) -> Size { @turn_credit.clamp(0, 1_000) }

pub fn Opinion.after(self, deed: Deed, joules_to_me: Size) -> Opinion {
  claim @is_followed_by(result, deed, joules_to_me)

  turn_credit = match deed {
    :pulled => min(@turn_credit + 1_000, most_credit)
    :sat_in(among) => max(@turn_credit - 1_000 / among, -most_debt)
    :led_out => @turn_credit - @price()
    :other => @turn_credit
  }

  Opinion { turn_credit, sheltered_me: @sheltered_me + joules_to_me }
}

// Gives back the price of a lead-out, as far as the limit allows. Returns what was really added.
pub fn Opinion.refund(edit self, taken: Size) -> Size {
  claim @turn_credit == min(old @turn_credit + taken, 30_000)
  claim result == @turn_credit - old @turn_credit

  added = min(taken, most_credit - @turn_credit)
  @turn_credit += added
  added
}

// Everyone in a line shelters the rider behind for free, so shelter alone doesn't make a friend.
pub fn Opinion.verdict(self) -> Verdict {
  if @turn_credit <= -passenger_debt { return :passenger }
  is_friend = @sheltered_me >= friendly_shelter and @turn_credit >= -most_debt_of_a_friend
  if is_friend { :friend } else { :neutral }
}

// Rounded up, and negative for a rider who is in credit.
pub fn Opinion.seconds_owed(self) -> Int { (-@turn_credit).ceil_div(1_000) }
