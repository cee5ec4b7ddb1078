# Reviews

## 2027-01-07, at c733f6f

Two bugs, both seen on the built server with a new data folder.

### 1. A chosen wheel brings both riders to a dead stop when that rider swings off
- **Input.** Type `join ann`, then `follow greta` at the first status line, and nothing more.
- **Right answer.** Greta takes her turn, drifts to the back and follows, with Ann on her wheel.
  README.md says that to swing is to "leave the front, drift to the back and follow", and NOTES.md
  that a chosen wheel is "held even if that rider slows or swings off".
- **What happened.** Greta swung off at 40 s, at 29 km/h. By 47 s both were at 0 km/h, on full
  strength. The bunch rode away, and they stood 1,987 m from the line, with Greta still "swinging
  off", until the broom wagon came at 106 s. So both sat out the next sprint. No `*` line warned Ann.
- **How often.** In simulated races it happened with each of the twelve computer riders, and in 56
  of the 58 random starts in which the chosen rider swung off. It works on players too: if Bob has
  typed `follow ann`, Ann's `swing` stops her within 8 seconds.

### 2. Two players can stop all the computer riders, for as long as they like
- **Input.** Ann and Bob join. Ann types `pull 8`, and Bob `follow ann 10`. Once Ann is first, at
  about 15 s, she types `0`. It's the same, in simulation, if Bob then types plain `follow`.
- **Right answer.** The computer riders go around them and race on, as they do around one slow
  player. NOTES.md says "Nobody crashes or blocks the road", and SPEC.md that the circuit never
  closes.
- **What happened.** All twelve slowed down in a line behind Bob, with six lanes free. From about
  116 s, `gaps` showed all 14 riders at 0 km/h, 1,849 m from the line. At 498 s they were still
  there, on full strength, and `results` said "There hasn't been a sprint yet." In simulation they
  hadn't moved after an hour.

### Gaps for the owner to decide
- **A dropped connection during a lead-out loses its price,** which is NOTES.md's open question. In
  simulation, a player who had paid 8 seconds and was away for 2 got nothing back, and wasn't told
  on returning that the lead-out was over.
- **Idle players can keep everyone out.** 100 connections that said nothing for over two minutes all
  kept their seats, and the next player got "The road is full."
- **A data file that's cut short after a crash loads as an earlier race.** After `kill -9`, with
  state.1 cut in half, the server started and logged only that it was removing 1,498 bytes. Ann's
  strength went from 39% to 78%, and Bob's key no longer worked. After a clean stop, the same cut is
  refused with exit code 4.
- README.md's other limits still stand, and weren't tried: names that never expire, keys sent in the
  clear, and a rider who rides on through a silent network failure.

### Also tried, with nothing found
- **On the built server:** odd numbers, case, CR LF, bad UTF-8, a 256-byte line, typing a byte at a
  time, half-closed and stalled connections, the limit of 200 names, `kill -9` in a sprint, and a
  second server on the same folder, directly and through a link. With 100 players, five of them
  flooding commands, the race kept to one second a second.
- **In simulation:** 36 races of 12,000 seconds, with 1 to 8 players who took turns, asked for
  lead-outs, typed random orders, left and resumed. About 3,500 lead-outs ended, in all nine ways.
  Each player who was still on the road was told, and each stated refund was within 2 seconds of
  the change in their credit over that second.
- `stet run test/fair_player.stet` prints README.md's figures.
