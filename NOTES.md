# Notes

## Rules that must always hold
1. I only get shelter from riders who are really upwind of me, and close, and every joule of it is
   credited to those who gave it. That goes for a chosen wheel and a lead-out too.
2. A computer rider judges me only by riding that it saw.
3. Time away is never rest. My rider is frozen from when I leave, however long for, so reconnecting
   never gives me back strength, even if the server restarted in between.
4. Nobody rides harder than their remaining strength can pay for.
5. A sprint goes to whoever reached the line first. Reaching it late earns no place and no points.
6. Nobody is still sprinting once they have passed the line that they were sprinting for, and ending
   a sprint gives no strength back by itself.
7. A player is a name and its key, so nobody else can ride under my name. A second name is a fresh
   rider, with no points and no friends.
8. A computer rider only leads out a friend whom it can see, and one at a time.
9. I get at most one lead-out for a sprint, and one that's delivered is paid for in full. I never
   get back more than it took, and never get that twice. Leaving, resuming and a restart give back
   neither the lead-out nor any credit.
10. I never hear a turn call while I'm sprinting, or in the last 250 m of a sprint that I can score
    in.
11. I only hear that I've taken a fair turn when I have.
12. What I'm told changes nothing in the race by itself.
13. Typing the hint to chase never loses me the wheel that I chose.
14. Whatever players type, the computer riders go on lapping and sprinting. Nobody slows to a stop,
    except a player at effort 0 and any players who are following them.

## Other rules
These are the ones that neither SPEC.md nor README.md gives.

### The race
- It runs whether or not anyone is connected. It pauses while it can't be saved.
- The wind shifts after each sprint. Riders more than 30 m apart are in different groups, and the
  bunch is the group with the most computer riders.
- Nobody crashes or blocks the road. A rider whose spot is taken is moved to the nearest free lane.
- The computer riders go around a player who leads too softly, as they do one of their own, and so
  around any players or friend who keep to that player's speed. If they can't see who leads a line
  of players, they go around it when it's slower than effort 5 would be, or their own turn if that's
  softer.
- A follower who reaches the front soft-pedals for 8 seconds before swinging off.
- A newcomer can score in the next sprint only if it's at least half a lap away.
- An exact tie at the line goes to whoever has been on the road longer. The standings cover the last
  ten sprints.
- `10` and `pull 10` are sprints too. A sprint ends in the second that the rider crosses the line,
  on any lap, however late and whether or not they can score. It's the only order that the line
  ends, and a lift ends only a sprint or a chosen wheel.

### A chosen wheel
- It can be on another lap. It's held if that rider slows, or its follower chooses a lane, and its
  follower never swings off unasked. Plain `follow` counts as another pace, and so ends it.
- Going back with a swinger passes down a chain of chosen wheels. Until the swing ends those riders
  aren't in front, nobody follows them unless by name, and they make way for the line. A leader with
  only such riders behind has nobody to swing off for.
- If someone is already on that wheel, the chooser rides past them and sits 20 cm closer, so by the
  rule for a taken spot the other is moved. A computer rider doesn't give way to a passenger.
- After `follow`, a word is a name if it begins with a letter.

### Lead-outs
- A request is answered at the next second, on the race as it stood. If a player makes several in
  one second, only the last is heard, and `leadout off` withdraws one that hasn't been heard yet.
- A player can't score, and so is refused, once anyone has reached that line. A lead-out that has
  been granted goes on even if the sprint closes.
- One that ends in a second frees the friend for those who ask in that second. It never restarts,
  even if its refund makes the player a friend again.
- A follower gives up any other wheel when a friend agrees, and takes the friend's whenever it's
  ahead and they have chosen no other. They keep their effort, and go back to plain `follow` when
  the lead-out ends.
- Before 500 m the friend follows, or rides at effort 5 in front, and doesn't swing off. It won't
  wait for a player at under 14 km/h, so one who stops loses the lead-out.
- The line passes a friend, as it does a swinger, while the friend is coming back from over 5 m
  ahead, or is keeping just ahead of a player who swings off or has chosen another wheel. A friend
  doesn't come back for a player whose chosen wheels lead to one who is doing the latter.
- At 250 m the friend pulls off, and keeps the price, even if its strength or its friendship ends in
  that second. A lift or losing sight in that second comes first, so there's no "Go!".
- A refund includes the last second's price. The player is told what was really added, rounded down.
- Each connection that resumes is told once of a lead-out that leaving ended, however soon it came
  back. One that takes over from a connection that's still open ends the lead-out by resuming, and
  only it is told. The exception is a `leadout off` that's still waiting out a pause: a connection
  that takes over then hears that it was called off, and one that came back hears nothing.
- Each connection is told afresh of everyone who would agree, strongest first.

### Calls
- The turn calls are "You're second wheel", "YOUR TURN IN FRONT", "That's a fair turn" and "There's
  no road left in your wake". One that was held back is made in the first second that it can be.
- "That's a fair turn" takes 12 unbroken seconds in front, of which any 10 were a turn. The player
  also has to be pulling, with a follower, and owe nothing to any computer rider in sight. A new
  connection starts the 10 again, and seconds that a slow client skipped don't count.
- A call isn't repeated, in any wording, until it has been untrue for 10 seconds. So a turn call
  that was made before 250 m or a sprint, and has stayed true, isn't made again afterwards.
- The 600 m call names the friend whenever a lead-out is on, whatever the player's orders.
- Calls go by the second that was just ridden, so they don't allow for an order typed since.
- A connection gets no call or status line unasked until a second has been ridden with its orders.

### Being judged
- A computer rider only sees shelter if it sees both the riders, so shelter to or from someone
  further off is neither a turn nor sitting in.
- It can tell how hard anyone in sight is riding, and whether they're in front, swinging off or
  keeping to a chosen wheel or a lead-out. It counts their time in front from when they last came
  into its sight.
- While a computer rider sees someone take a turn, each sheltered rider that it sees owes an equal
  share of that time. It counts at most 30 seconds of debt or of credit, and never forgets.
- A passenger owes 15 seconds. A friend has given that judge 1.5 kJ, and owes at most 12 seconds.
- Computer riders judge each other in the same way. Rocco and Felix are lazy.

### Players
- A name is 2 to 12 letters or digits, begins with a letter, and ignores case. A lost key can't be
  replaced.
- If the server can't tell whether a new name was saved, it says so, and gives the key anyway.
- Before signing in, a wrong key, a line that isn't a command or two silent minutes closes the
  connection. At any time, so does a line of over 256 bytes, or one that stalls for a minute.
- A player is turned away, after signing in, if 100 others are on the road, or 82 from their own
  Internet address. A new name is still theirs.
- Nothing that a connection sends extends its 5 seconds to sign in through a crowd. One that leaves
  its replies to pile up unread before signing in is closed too.
- Resuming takes over from an older connection, even on a full road. A rider comes back where they
  stopped, following, so after more than about half a minute away, the broom wagon collects them.
- An account lists every computer rider and the 64 largest other players. A smaller one is only
  forgotten once one of the two has left the road. Its totals are always complete.
