// The words for each message, which is about a lead-out or a lost wheel.
import ./lead_outs { Ending, Refusal }
import ./messages { Event }

pub fn describe(event: Event) -> Text {
  match event {
    :lost_wheel(name) => "You've lost {name}'s wheel."
    :answered(:agreed(friend)) => "{friend.title} will lead you out."
    :answered(:refused(reason)) => explain(reason)
    :ended(friend, ending) => describe_ending(ending, friend.title)
    :refunded(friend, ending, added) =>
      describe_ending(ending, friend.title) + describe_refund(added)
  }
}

fn describe_refund(milliseconds: Size) -> Text {
  seconds = milliseconds / 1_000
  if seconds == 0 { return "" }
  " You get {seconds.with_noun("second", "seconds")} of credit back."
}

fn describe_ending(ending: Ending, friend: Str) -> Text {
  why: Text = match ending {
    :pulled_off => return "{friend} pulls off. Go!"
    :canceled(:called_off) => "you called it off"
    :canceled(:resumed) => "you resumed"
    :left => "you left"
    :player_lifted => "the broom wagon has lifted you"
    :friend_lifted => "the broom wagon has lifted {friend}"
    :out_of_sight => "{friend} has lost sight of you"
    :spent => "{friend} has run out of strength"
    :no_longer_a_friend => "{friend} no longer counts you a friend"
  }

  "Your lead-out is over, since {why}."
}

fn explain(refusal: Refusal) -> Text {
  match refusal {
    :not_now => "You can only ask for a lead-out 500 to 1,200 m from a line where you can score."
    :already_granted => "You've already been granted a lead-out for this sprint."
    :not_nearby => "That isn't a computer rider within 50 m of you."
    :not_earned(bot) => "{bot.title} only leads out a friend who is at least 10 seconds in credit."
    :too_tired(bot) => "{bot.title} has under 30% strength, and is too tired to lead you out."
    :busy(bot) => "{bot.title} is leading out someone else."
    :nobody => "Nobody will lead you out."
  }
}
