// What a player can type while riding.
import ./bots { Bot }
import ./legs { Effort }
import ./pilot { Orders, Pace }
import ./road { Lane }
import ./seats { Request }

pub type Interval = Int where 0 <= it <= 3_600  // Seconds between status lines, or 0 for none.

pub type Screen = status | look | gaps | results | account

pub type Command =
  | order(Request)
  | follow(name: Text, effort: Effort)  // This is only an order if that rider is in sight.
  | show(Screen)
  | watch(Interval)
  | help
  | quit

pub const help = """
  Effort goes from 0 to 10. Above 5 it spends strength, and below 5 it restores some.
    follow [N]  f   hold the wheel ahead and steer for its shelter, at up to effort N (8)
    follow NAME [N] the same, behind any rider who is up to 50 m ahead, passing those between
    pull [N]    p   ride at effort N (7), past anyone slower. A number alone does the same
    attack      a   effort 9
    sprint      x   effort 10 until the line. It empties full legs in 24 seconds
    swing       s   drift to the back of the line, and follow
    leadout [NAME]  500 to 1,200 m from the line, ask a friend (the strongest) to lead you out.
                    You need 10 seconds of credit with them, which their shelter spends from 500 m
    leadout off     call it off. You only get one for each sprint
    lane N          ride in lane 1 (left) to 7 (right). Also: left, right, lane auto
    look        l   the road around you, and where the shelter is
    gaps        g   every group on the circuit
    results     r   the last sprint, and the standings
    account     w   the work you have given and received, and what the others think of you
    status          one line on how you're doing. So does an empty line
    watch N         that line every N seconds (5), or never if N is 0
    quit            leave. Your rider waits for you, as tired as you left it
  When you reach the front, `pull` for 10 or 15 seconds and then `swing`.

  """

fn pace(pace: Pace, effort: Effort) -> Command {
  // Following needs the shelter, so it also undoes a choice of lane.
  steering: seats.Steering? = if pace is :steady { none } else { :automatic }
  :order(Request { pace: (pace, effort), steering })
}

pub fn follow(name: Str, effort: Effort) -> Request {
  Request { pace: (:follow, effort), chosen_wheel: name, steering: :automatic }
}

fn steer_to(lane: Lane) -> Command { :order(Request { steering: :to(lane) }) }

// `lane` is where the rider is now. Returns none for anything that isn't a command.
pub fn parse(line: Str, lane: Lane) -> Command? {
  usual_limit = Orders {}.effort
  match line.lower_ascii().words().list() {
    [] | ["status"] => :show(:status)
    ["look" | "l"] => :show(:look)
    ["gaps" | "g"] => :show(:gaps)
    ["account" | "w"] => :show(:account)
    ["results" | "r"] => :show(:results)
    ["follow" | "f"] => pace(:follow, usual_limit)
    ["follow" | "f", name] if name[0].is_letter() => :follow(name, usual_limit)
    ["follow" | "f", name, effort] if name[0].is_letter() => {
      :follow(name, try Effort.of(try effort.to_int()))
    }
    ["follow" | "f", effort] => pace(:follow, try Effort.of(try effort.to_int()))
    ["pull" | "p"] => pace(:steady, 7)
    ["pull" | "p" | "effort", effort] => pace(:steady, try Effort.of(try effort.to_int()))
    ["attack" | "a"] => pace(:steady, 9)
    ["sprint" | "x"] => pace(:steady, 10)
    ["swing" | "s"] => pace(:swing, usual_limit)
    ["leadout"] => :order(Request { ask: :anyone })
    ["leadout", "off"] => :order(Request { calls_off: true })
    ["leadout", name] => :order(Request { ask: :named(Bot.from_name(name)) })
    ["lane", "auto"] => :order(Request { steering: :automatic })
    ["lane", number] => steer_to(try Lane.of(try number.to_int()))
    ["left"] => steer_to(max(lane - 1, 1))
    ["right"] => steer_to(min(lane + 1, road.lanes))
    ["watch", seconds] => :watch(try Interval.of(try seconds.to_int()))
    ["help" | "?"] => :help
    ["quit"] => :quit
    [effort] => pace(:steady, try Effort.of(try effort.to_int()))
    else => none
  }
}

pub fn acknowledgment(request: Request) -> Text {
  if request.ask is not none { return "Asking for a lead-out." }
  if request.calls_off { return "Calling off any lead-out." }
  match (request.pace, request.steering) {
    (some((:steady, effort)), _) => "Riding at effort {effort}."
    (some((:follow, effort)), _) => match request.chosen_wheel {
      some(name) => "Following {name}, at up to effort {effort}."
      none => "Following, at up to effort {effort}."
    }
    (some((:swing, _)), _) => "Swinging off."
    (none, some(:to(lane))) => "Moving to lane {lane}."
    (none, _) => "Steering for shelter when you follow."
  }
}
