# Reviews

Bugs 1 to 4 have since been fixed, as has keeping players out without signing in. A player whose
connection drops during a lead-out is now told on returning.

## 2027-01-07, at c733f6f

Two bugs, both seen on the built server with a new data folder.

### 1. A chosen wheel brings both riders to a dead stop when that rider swings off
- **Input.** Type `join ann`, then `follow greta` at the first status line, and nothing more.
- **Right answer.** Greta takes her turn, drifts to the back and follows, with Ann on her wheel.
  README.md says that to swing is to "leave the front, drift to the back and follow", and NOTES.md
  that a chosen wheel is "held even if that rider slows or swings off".
- **What happened.** Greta swung off at 40 s, at 29 km/h. By 47 s both were at 0 km/h, on full
  strength. The bunch rode away, and they stood 1,987 m from the line, with Greta still "swinging
  off", until the broom wagon came at 106 s. So both sat out the next sprint. No `*` line warned Ann.
- **How often.** In simulated races it happened with each of the twelve computer riders, and in 56
  of the 58 random starts in which the chosen rider swung off. It works on players too: if Bob has
  typed `follow ann`, Ann's `swing` stops her within 8 seconds.

### 2. Two players can stop all the computer riders, for as long as they like
- **Input.** Ann and Bob join. Ann types `pull 8`, and Bob `follow ann 10`. Once Ann is first, at
  about 15 s, she types `0`. It's the same, in simulation, if Bob then types plain `follow`.
- **Right answer.** The computer riders go around them and race on, as they do around one slow
  player. NOTES.md says "Nobody crashes or blocks the road", and SPEC.md that the circuit never
  closes.
- **What happened.** All twelve slowed down in a line behind Bob, with six lanes free. From about
  116 s, `gaps` showed all 14 riders at 0 km/h, 1,849 m from the line. At 498 s they were still
  there, on full strength, and `results` said "There hasn't been a sprint yet." In simulation they
  hadn't moved after an hour.

### Gaps for the owner to decide
- **A dropped connection during a lead-out loses its price,** which is NOTES.md's open question. In
  simulation, a player who had paid 8 seconds and was away for 2 got nothing back, and wasn't told
  on returning that the lead-out was over.
- **Idle players can keep everyone out.** 100 connections that said nothing for over two minutes all
  kept their seats, and the next player got "The road is full."
- **A data file that's cut short after a crash loads as an earlier race.** After `kill -9`, with
  state.1 cut in half, the server started and logged only that it was removing 1,498 bytes. Ann's
  strength went from 39% to 78%, and Bob's key no longer worked. After a clean stop, the same cut is
  refused with exit code 4.
- README.md's other limits still stand, and weren't tried: names that never expire, keys sent in the
  clear, and a rider who rides on through a silent network failure.

### Also tried, with nothing found
- **On the built server:** odd numbers, case, CR LF, bad UTF-8, a 256-byte line, typing a byte at a
  time, half-closed and stalled connections, the limit of 200 names, `kill -9` in a sprint, and a
  second server on the same folder, directly and through a link. With 100 players, five of them
  flooding commands, the race kept to one second a second.
- **In simulation:** 36 races of 12,000 seconds, with 1 to 8 players who took turns, asked for
  lead-outs, typed random orders, left and resumed. About 3,500 lead-outs ended, in all nine ways.
  Each player who was still on the road was told, and each stated refund was within 2 seconds of
  the change in their credit over that second.
- `stet run test/fair_player.stet` prints README.md's figures.

## 2027-01-07, second review, at d354358

Two more bugs, both seen on the built server with a new data folder. The code hasn't changed since
the review above, so its two still stand.

### 3. Swinging off during a lead-out brakes the player to a crawl, and drops them from the bunch
- **Input.** Type `join ann` and `pull 8`, and then `6` once the status line says "1st of 13". At 98
  s, Ann hears "Marco would lead you out". Type `leadout`, and when he agrees, `swing`. The game
  prompts this order of events, since "That's a fair turn. `swing` when you like" is still called
  during a lead-out. Unlike bug 1, it needs no `follow NAME`.
- **Right answer.** Ann drifts to the back and follows, as README.md says of `swing`, with Marco
  just ahead of her. With the same input but no `leadout`, she stays at 40 km/h or more, and the 13
  riders are in one group 45 seconds later.
- **What happened.** Ann went from 49 to 8 km/h in 23 seconds, with 57% strength left, and the
  riders near her slowed too. The bunch split in three. With 850 m to go, Ann, Marco, Felix and Ines
  were 146 m behind the leaders. Three runs agreed.
- **How often.** A simulated player took each turn when called, swung off when told, and took each
  lead-out that was offered, for 600 laps. They fell below 20 km/h in 56 of the 197 lead-outs in
  which they swung off, and in none of the other 374.
- **A second way in,** seen only in simulation, is to choose another computer rider's wheel during a
  lead-out, which NOTES.md allows. Even where neither of the two swung off, the player fell below 20
  km/h in 87 of 178 tries, and most of the computer riders did in 73.

### 4. "That's a fair turn" is called for riding that wasn't a turn
- **Input.** Type `join ann` and `pull 8`. Once the status line says "1st of 13", type `6` and `lane
  7`. When the call comes, type `swing` and `account`.
- **Right answer.** No such call yet. NOTES.md says that a turn is riding in front "while giving
  someone shelter", and README.md that one takes 10 or 15 seconds.
- **What happened.** At 15 s Ann heard "There's no road left in your wake, so this isn't a turn". At
  22 s, in the same lane and wind, she heard "That's a fair turn. `swing` when you like." `account`
  showed her 2 s in credit with everyone.
- **How often.** For a simulated player who pulled when called and never chose a lane, 32 of 667
  such calls came after at most 2 seconds of a turn, and 19 after none. In 20 of the 32 there had
  been no warning.
- **The warning can be wrong too.** In simulation, after 12 of 43 calls of "this isn't a turn", each
  of the next five seconds in that lane was a turn by NOTES.md's rule.

### A gap for the owner to decide
- **Keeping everyone out takes no names at all.** README.md says that it takes 100. But 110
  connections that never signed in, and each sent an empty line every 3 seconds, were all still open
  after 150 s. A returning player with the right key was told "The road is full" on all five tries,
  with no player on the road. This was over loopback, so a remote client may need more addresses.

### Also tried, with nothing found
- **The most names.** The built server took 100,000, of which 60,000 joined the road, over 500 stops
  that were by turns SIGTERM and `kill -9`. It refused the next name, and all of 2,000 sampled keys
  worked. It then started in 0.2 s, and kept time with 100 players for 4 minutes, in 27 MB.
- **The data folder removed, or replaced by a copy, while in use.** The server refused a new name
  and logged why. It also carried on after being suspended for 70 s.
- **Timeouts.** Half a line closed the connection after 60 s, and silence before signing in after
  120.
- **In simulation:** the computer riders alone for 869 laps, each of 200 to 270 s; a lone player who
  kept one order for 85 laps, who never won; and 1 to 100 players who took their turns, of whom at
  most one in a race was called a passenger before their first. Teams of up to 24 tried to lap the
  bunch. One did, and gave up the lap.
