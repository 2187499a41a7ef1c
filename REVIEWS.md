# Reviews

## 2027-01-09: independent review
I read the spec, the code and the claims, and tried each gap that README.md and NOTES.md name. The
trials included ten-minute sessions with the demo's hand (delay, tremor, taps and sensor noise), single
losses, outages, restarts, the ends of each range, and 120,000 steady targets under tight limits.
Figures are for a limit of 8 N and 1 m/s, with the other settings at their defaults.

### Bugs, all fixed
1. With the spare credit gone, sensor noise buzzed the handle by 125 mN and emptied the reserve. At 30
   micrometers of noise, every wall was gone for good within a minute.
2. A plain wall earned credit when it was left partway through a tick. A thousand taps gave the player
   275 mJ, on an opening credit of 50.
3. After an outage, the handle kept pushing a player who had let go, for up to half of the timeout.
4. A force limit of 1,000,000 cut a stronger force without recording it.
5. `Vector.is_within` could say yes to a negative limit.

### For the owner to decide
The spec left these open, so the review changed none. The owner has since had four mended: the wall
past the limit, the lost update, the late message and the long blend. The rest are settled as they
were, and NOTES.md has their rules.

| What was tried | What happened | The alternative |
|-|-|-|
| Pressing a 2 N/mm wall far past the force limit, once a second | It earned 0.7 J a press, so the energy limit no longer holds it back | Meter the force as cut to the limit |
| 1,000 taps on a spring that stiffens with depth, each left in one tick | It earned 330 mJ | Always credit the lesser of a tick's two forces |
| A 1 J push during an outage, and then a 2 N motor | The motor had almost no force for 2.4 s | Report the receiver's balance to the sender |
| One tick at 7 times `max_speed`, at full force | No force for the rest of the session, without a grant | The same |
| A 5 N motor starting at 0.3 m/s, on a perfect link | 21 ticks were short of energy in the first 250, some with no force | Send when credit has grown |
| Losing the one update of a step from 1 N to 5 N | The guess was 7.5 N for 22 ticks, though the next message arrived | Put the trend in the message |
| A message that arrives a minute late | The limp handle pushed with 7.8 N, and then faded | Refuse messages that are too far behind |
| Flipping the top bits of a message's tick and credit | 560 kJ was credited, and all later messages were stale | Add a checksum |
| Restarting just the receiver, with the same `session` | 2 J that had been spent was credited again | A handshake |
| `blend_ticks: 100` | Letting go took 504 ticks, since heartbeats restart the blend | Restart it only if the force changed |

### What the first fix leaves
Any force that can refill the account can also lose from it, so no rule can save the reserve from every
motion. With 30 micrometers of noise, all 16 lab sessions kept at least 24 of their 25 mJ. With 100,
which is near the `max_speed / 8` that counts as a press, four lost 7 to 15 mJ in ten minutes, and their
walls came back weak. Before the fix, three of those four were emptied, and one lost nothing. A press
slower than about 1 mm/s no longer brings a starved wall back.

## 2027-01-09: second review, after reports and spacing
**No bug was found.** I read the code and the claims, and drove the package from a program that imports
it. The trials were README.md's example, the demo's figures, 20 million packed forces, 3,000 rough
sessions with random settings and a hand that tries to gain energy, twenty-minute leans on the demo's
wall, walls and motors with known work, timeouts from 4 to 10,000, and one whole session of 2^32 ticks.

### For the owner to decide
Each of these followed the written rules, but could hurt a user. The worst are first. Figures are for a
limit of 8 N and 1 m/s, with other settings at their defaults. The owner has since had three mended:
letting go with repeats, the narrow zone and the long outage. Rule 9 now allows for rounding, and the
rest are settled as they were.

| What was tried | What happened | The alternative |
|-|-|-|
| A link that queues, and carries 25 messages a second, which is fewer than the 40 heartbeats. A 6 N push ends after a minute | The handle pushed for 36 s more, and named no limit. No message was late, since the delay grew slowly. No `spacing` would help | Limit the total lag, and not just its growth |
| A 40 Hz buzz between -3 N and 3 N, with a `spacing` of 25 | It was felt as a steady 3 N push one way, with no limit named. README.md warns only of a wobble, an overshoot or nothing | Warn of it, or send the mean force of a rest |
| A click of 5 N for one tick, on a steady 1 N, with a `spacing` of 10 | The handle reached 7.5 N, and was over 2 N for 14 ticks. With no spacing it reached 2 N | Follow no line during a rest |
| Heartbeats that are a minute late: one, and then two more 50 ticks after it | The limp handle pushed with 5.9 N | Believe a run only once it answers a recent report |
| One false motion of 1,000,000 at the sender, under 6 N | 6 J was credited | Meter no more than `max_speed` on an axis |
| 1,000 taps on a plain 2 N/mm wall while resting on a floor, so that contact never changes | They earned 180 mJ | Let the caller say that a contact changed |
| One forged report, with an `allowance` of 200 mJ, a `repeat_after` of 4 and a `spacing` of 10 | It took the whole allowance. The real reports were then stale, so a steady force took 250 updates a second | Authenticate reports |
| Letting go of 6 N, with a `blend_ticks` of 25, a `repeat_after` of 4 and no reports | It took 160 ticks in place of 24, since each repeat starts the blend again | Start it again only if the force changed |
| A 5 N motor that guides the hand to and fro once a second, at up to 0.3 m/s, on README.md's 107 mJ | From tick 2,009 it was short of energy at times, by up to 1.8 N. A steady 6 N motor, on its 122 mJ, dipped by up to 0.2 N from tick 2,774 | Say that a motor which keeps running needs grants or an allowance |
| A steady force of (5,000, 5,000, 0), in a `Zone` with both shares at 0 | It took 1,000 updates a second, since packing alone leaves it just over the floor of 20 off | Compare the guess with the packed force |
| A contact that flickers at random, with a `spacing` of 5 | It took about 500 updates a second, where the link was meant to carry 200 | Advise the game to steady its contact |
| A `timeout` of 10,000, and a long outage under 1 N | There was no force for 4,001 ticks after the link came back, and then it rose | Carry the rounding over from tick to tick |
| The demo's stiffness of 0.5 N/mm, with forces rounded to whole mN, pressed 40 mm at 2 a tick and let out at 37 | Ten presses earned 0.04 mJ. That's harmless, but rule 9 in NOTES.md says none | Allow for rounding in the rule |

## 2027-01-09: third review, where the second didn't look
**One bug was found.** I read the code and the claims, and drove the package from a program that imports
it. The trials were scenes in two dimensions, one exercise after another in the same session, a limp
hand, delay in both directions, ripples inside the zone, a simulation that runs in bursts or slowly,
20,000 slanted motors in random units, and the benchmark. Figures are for a limit of 8 N and 1 m/s, with
other settings at their defaults.

### Bug, since fixed: a corner of two plain walls, pressed past the force limit, earns credit without end
**Input.** Two walls meet at a right angle. At depths `a` and `b`, the handle is at `(-a, -b)` and the
force is `(2 * a, b)`. It's in contact while either depth is above 0, and the link is perfect. Both ends
get the same motion, of 100 a tick on each axis that moves. The depths go from (0, 0) to (1,000, 1,000),
then in laps through (11,000, 1,000), (11,000, 11,000), (1,000, 11,000) and (1,000, 1,000), and at last
back to (0, 0).

**The right answer** is that `sender.credited` stays at 50,000,000. The simulation's work over the trip
is exactly 0. Rule 9 in NOTES.md, which the owner gave as one that must hold, says that pressing a plain
wall past the force limit earns no credit. None of README.md's exceptions applies: the stiffnesses are
fixed whole numbers, both walls are met and left just as contact changes, and the handle never stores
more than 92 mJ of its 1 J. With a `force_limit` of 100,000, the same trip does earn nothing.

**What it did.** Each lap, of 0.4 s, earned 17 mJ, and the handle gave that to the player.

| Laps | `sender.credited` | The commands' net work on the hand |
|-|-|-|
| 1 | 67,132,606 | 20 mJ |
| 5 | 135,783,030 | 99 mJ |
| 1,000 | 17,212,576,000 | 17.2 J |

A corner of two equally stiff walls earned nothing, but other passive scenes did:
- Two walls at 45 degrees, with a force of `(3 * a + b, a + b)`, earned 0.9 J in 100 of those laps.
- One wall and a 3 N weight that pulls along it, with a force of `(2 * a, -3,000)`, earned 1.9 J in 100
  laps the other way round. Under the higher limit, it earned just the 32 mJ of the weight's fall.
- The demo's hand, stirring once a second in a corner of 2 and 0.5 N/mm with no delay, gained 1.4 J in a
  minute. With the demo's damping and delay, it earned nothing.

NOTES.md also says that the simulation's force is metered as cut to the force limit. Here, that line
and rule 9 seem to disagree.

### For the owner to decide
Each of these followed the written rules, but could hurt a user. The worst are first. The owner has since
had the ripple's flood mended, and the rest are settled as they were.

| What was tried | What happened | The alternative |
|-|-|-|
| Ten of the demo's presses on its wall, with a delay of 10 each way. Then a spring is to draw a limp hand 100 mm along | The hand never moved. For a minute, the simulation pulled with up to 10 N and the handle gave none, naming `energy`. A hand that doesn't move earns no credit, so it can't recover. Sixty presses on an undamped wall did the same with no delay. With no presses first, the hand went all the way | Say that a game must grant energy before it guides a passive hand |
| README.md's opening credit for a motor of 5,000 at a speed of 300, where the motion also takes the link's delay to reach the sender, as in the demo | With 10 each way it dipped to 3.5 N, and with 25 it had no force for 11 ticks. With the round trip as "the link's delay", it was steady | Say that the formula takes the round trip |
| A 250 Hz ripple of 135 mN on 3 N, whose whole swing is inside the zone | It took 498 updates a second, where heartbeats take 40. Flipping between 2,880 and 3,120 on each tick took 996. Random noise of 135 mN was felt as up to 456, since the guess follows it | Follow no line between updates that are within the zone of each other |
| 1,000 taps, 3 mm into a plain 2 N/mm wall at 300 a tick, on a perfect link and 107 mJ. Then a 2 N motor at 100 a tick | The motor was under half of its force for 926 ticks. An `allowance` of 200 mJ made no difference | Start a motor's credit from the handle's reported balance |
| A 40 Hz shake between 12 N and 28 N, all of it past the force limit | It took 280 updates a second, though every command was 8 N. With a `spacing` of 10, the commands dipped to 6.2 N | Compare and predict the force as cut to the limit |
