# Reviews

## 2027-01-09: independent review
I read the spec, the code and the claims, and tried each gap that README.md and NOTES.md name. The
trials included ten-minute sessions with the demo's hand (delay, tremor, taps and sensor noise), single
losses, outages, restarts, the ends of each range, and 120,000 steady targets under tight limits.
Figures are for a limit of 8 N and 1 m/s, with the other settings at their defaults.

### Bugs, all fixed
1. With the spare credit gone, sensor noise buzzed the handle by 125 mN and emptied the reserve. At 30
   micrometers of noise, every wall was gone for good within a minute.
2. A plain wall earned credit when it was left partway through a tick. A thousand taps gave the player
   275 mJ, on an opening credit of 50.
3. After an outage, the handle kept pushing a player who had let go, for up to half of the timeout.
4. A force limit of 1,000,000 cut a stronger force without recording it.
5. `Vector.is_within` could say yes to a negative limit.

### For the owner to decide
The spec left these open, so the review changed none. The owner has since had four mended: the wall
past the limit, the lost update, the late message and the long blend. The rest are settled as they
were, and NOTES.md has their rules.

| What was tried | What happened | The alternative |
|-|-|-|
| Pressing a 2 N/mm wall far past the force limit, once a second | It earned 0.7 J a press, so the energy limit no longer holds it back | Meter the force as cut to the limit |
| 1,000 taps on a spring that stiffens with depth, each left in one tick | It earned 330 mJ | Always credit the lesser of a tick's two forces |
| A 1 J push during an outage, and then a 2 N motor | The motor had almost no force for 2.4 s | Report the receiver's balance to the sender |
| One tick at 7 times `max_speed`, at full force | No force for the rest of the session, without a grant | The same |
| A 5 N motor starting at 0.3 m/s, on a perfect link | 21 ticks were short of energy in the first 250, some with no force | Send when credit has grown |
| Losing the one update of a step from 1 N to 5 N | The guess was 7.5 N for 22 ticks, though the next message arrived | Put the trend in the message |
| A message that arrives a minute late | The limp handle pushed with 7.8 N, and then faded | Refuse messages that are too far behind |
| Flipping the top bits of a message's tick and credit | 560 kJ was credited, and all later messages were stale | Add a checksum |
| Restarting just the receiver, with the same `session` | 2 J that had been spent was credited again | A handshake |
| `blend_ticks: 100` | Letting go took 504 ticks, since heartbeats restart the blend | Restart it only if the force changed |

### What the first fix leaves
Any force that can refill the account can also lose from it, so no rule can save the reserve from every
motion. With 30 micrometers of noise, all 16 lab sessions kept at least 24 of their 25 mJ. With 100,
which is near the `max_speed / 8` that counts as a press, four lost 7 to 15 mJ in ten minutes, and their
walls came back weak. Before the fix, three of those four were emptied, and one lost nothing. A press
slower than about 1 mm/s no longer brings a starved wall back.

## 2027-01-09: second review, after reports and spacing
**No bug was found.** I read the code and the claims, and drove the package from a program that imports
it. The trials were README.md's example, the demo's figures, 20 million packed forces, 3,000 rough
sessions with random settings and a hand that tries to gain energy, twenty-minute leans on the demo's
wall, walls and motors with known work, timeouts from 4 to 10,000, and one whole session of 2^32 ticks.

### For the owner to decide
Each of these follows the written rules, but could hurt a user. The worst are first. Figures are for a
limit of 8 N and 1 m/s, with other settings at their defaults.

| What was tried | What happened | The alternative |
|-|-|-|
| A link that queues, and carries 25 messages a second, which is fewer than the 40 heartbeats. A 6 N push ends after a minute | The handle pushed for 36 s more, and named no limit. No message was late, since the delay grew slowly. No `spacing` would help | Limit the total lag, and not just its growth |
| A 40 Hz buzz between -3 N and 3 N, with a `spacing` of 25 | It was felt as a steady 3 N push one way, with no limit named. README.md warns only of a wobble, an overshoot or nothing | Warn of it, or send the mean force of a rest |
| A click of 5 N for one tick, on a steady 1 N, with a `spacing` of 10 | The handle reached 7.5 N, and was over 2 N for 14 ticks. With no spacing it reached 2 N | Follow no line during a rest |
| Heartbeats that are a minute late: one, and then two more 50 ticks after it | The limp handle pushed with 5.9 N | Believe a run only once it answers a recent report |
| One false motion of 1,000,000 at the sender, under 6 N | 6 J was credited | Meter no more than `max_speed` on an axis |
| 1,000 taps on a plain 2 N/mm wall while resting on a floor, so that contact never changes | They earned 180 mJ | Let the caller say that a contact changed |
| One forged report, with an `allowance` of 200 mJ, a `repeat_after` of 4 and a `spacing` of 10 | It took the whole allowance. The real reports were then stale, so a steady force took 250 updates a second | Authenticate reports |
| Letting go of 6 N, with a `blend_ticks` of 25, a `repeat_after` of 4 and no reports | It took 160 ticks in place of 24, since each repeat starts the blend again | Start it again only if the force changed |
| A 5 N motor that guides the hand to and fro once a second, at up to 0.3 m/s, on README.md's 107 mJ | From tick 2,009 it was short of energy at times, by up to 1.8 N. A steady 6 N motor, on its 122 mJ, dipped by up to 0.2 N from tick 2,774 | Say that a motor which keeps running needs grants or an allowance |
| A steady force of (5,000, 5,000, 0), in a `Zone` with both shares at 0 | It took 1,000 updates a second, since packing alone leaves it just over the floor of 20 off | Compare the guess with the packed force |
| A contact that flickers at random, with a `spacing` of 5 | It took about 500 updates a second, where the link was meant to carry 200 | Advise the game to steady its contact |
| A `timeout` of 10,000, and a long outage under 1 N | There was no force for 4,001 ticks after the link came back, and then it rose | Carry the rounding over from tick to tick |
| The demo's stiffness of 0.5 N/mm, with forces rounded to whole mN, pressed 40 mm at 2 a tick and let out at 37 | Ten presses earned 0.04 mJ. That's harmless, but rule 9 in NOTES.md says none | Allow for rounding in the rule |
