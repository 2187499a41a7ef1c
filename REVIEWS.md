# Reviews

## 2027-01-09: independent review
I read the spec, the code and the claims, and tried each gap that README.md and NOTES.md name. The
trials included ten-minute sessions with the demo's hand (delay, tremor, taps and sensor noise), single
losses, outages, restarts, the ends of each range, and 120,000 steady targets under tight limits.
Figures are for a limit of 8 N and 1 m/s, with the other settings at their defaults.

### Bugs, all fixed
1. With the spare credit gone, sensor noise buzzed the handle by 125 mN and emptied the reserve. At 30
   micrometers of noise, every wall was gone for good within a minute.
2. A plain wall earned credit when it was left partway through a tick. A thousand taps gave the player
   275 mJ, on an opening credit of 50.
3. After an outage, the handle kept pushing a player who had let go, for up to half of the timeout.
4. A force limit of 1,000,000 cut a stronger force without recording it.
5. `Vector.is_within` could say yes to a negative limit.

### For the owner to decide
The spec left these open, so the review changed none. The owner has since had four mended: the wall
past the limit, the lost update, the late message and the long blend. The rest are settled as they
were, and NOTES.md has their rules.

| What was tried | What happened | The alternative |
|-|-|-|
| Pressing a 2 N/mm wall far past the force limit, once a second | It earned 0.7 J a press, so the energy limit no longer holds it back | Meter the force as cut to the limit |
| 1,000 taps on a spring that stiffens with depth, each left in one tick | It earned 330 mJ | Always credit the lesser of a tick's two forces |
| A 1 J push during an outage, and then a 2 N motor | The motor had almost no force for 2.4 s | Report the receiver's balance to the sender |
| One tick at 7 times `max_speed`, at full force | No force for the rest of the session, without a grant | The same |
| A 5 N motor starting at 0.3 m/s, on a perfect link | 21 ticks were short of energy in the first 250, some with no force | Send when credit has grown |
| Losing the one update of a step from 1 N to 5 N | The guess was 7.5 N for 22 ticks, though the next message arrived | Put the trend in the message |
| A message that arrives a minute late | The limp handle pushed with 7.8 N, and then faded | Refuse messages that are too far behind |
| Flipping the top bits of a message's tick and credit | 560 kJ was credited, and all later messages were stale | Add a checksum |
| Restarting just the receiver, with the same `session` | 2 J that had been spent was credited again | A handshake |
| `blend_ticks: 100` | Letting go took 504 ticks, since heartbeats restart the blend | Restart it only if the force changed |

### What the first fix leaves
Any force that can refill the account can also lose from it, so no rule can save the reserve from every
motion. With 30 micrometers of noise, all 16 lab sessions kept at least 24 of their 25 mJ. With 100,
which is near the `max_speed / 8` that counts as a press, four lost 7 to 15 mJ in ten minutes, and their
walls came back weak. Before the fix, three of those four were emptied, and one lost nothing. A press
slower than about 1 mm/s no longer brings a starved wall back.
