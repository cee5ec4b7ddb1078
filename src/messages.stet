// What a player has to be told, but that doesn't show in the race afterwards. Messages are saved
// with the second that they belong to, so nobody hears of something that a crash could undo.
import ./bots { Bot }
import ./lead_outs { Answer, Ending }

pub type Event =
  | lost_wheel(Text)
  | answered(Answer)
  | ended(Bot, Ending)
  | refunded(Bot, Ending, Size)  // It ended, and this many milliseconds of credit came back.

// An ending has two shapes because saved races hold both, and have to go on loading. `ended` is
// from before there were refunds, and is still used when nothing came back.
pub fn of_ending(friend: Bot, ending: Ending, refund: Size) -> Event {
  if refund > 0 { :refunded(friend, ending, refund) } else { :ended(friend, ending) }
}

type Kind = lost_wheel | agreement | refusal | ending

fn Event.kind(self) -> Kind {
  match self {
    :lost_wheel(_) => :lost_wheel
    :answered(:agreed(_)) => :agreement
    :answered(:refused(_)) => :refusal
    :ended(_, _) | :refunded(_, _, _) => :ending
  }
}

pub data Message { to: Text, second: Size, event: Event }

// A player's latest message of each kind is kept, so a slow client can skip seconds.
pub fn post(edit messages: List<Message>, take message: Message) {
  messages.retain(
    earlier => earlier.to != message.to or earlier.event.kind() != message.event.kind()
  )
  messages.push(message)
}
