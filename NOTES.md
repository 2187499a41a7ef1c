# Notes

## Rules that must always hold

### Energy
1. The handle never gives me more energy than the sender has credited.
2. The force limit never makes a scene earn more credit than the highest limit would, and pressing a
   plain wall past it earns none while `storage` holds my push. (The wall can earn some if its force is
   rounded, if its stiffness varies with depth, or if contact doesn't change as it's met and left.
   A top-up isn't earned, and rule 3 limits it.)
3. Whatever comes back on the link, even forged reports, top-ups never total more than the allowance,
   and a shortfall is paid once: no top-up takes the expected balance above the opening credit.

### Force
4. The handle never pushes me harder than the force limit.
5. If messages stop, the handle goes limp within the configured number of ticks, and a late message on
   its own never makes a limp handle push.
6. The force doesn't jump, unless a safety limit makes it.
7. Whenever a limit changes what I feel, the record says so. (The zone and a rest aren't limits.)
8. Repeats of a force that hasn't changed never make letting go take longer. Letting go means a break
   of contact or a force of zero. (After any other drop, the guess runs on past the new force, so the
   first repeat corrects it and starts the blend again. That happens once, and can add up to
   `repeat_after` ticks to a long blend.)

### Updates
9. When I make or break contact, an update is sent on that very tick.
10. A change that's big enough for me to notice is sent as soon as the rest after the latest update is
    over, if it's still there, unless the update would bring just what the handle is guessing. However
    fast the force shakes, it's never sent sooner than that, which is `spacing` ticks after the update
    before. (A change of contact, a heartbeat or a repeat doesn't wait for a rest, and starts a new one.)
11. A smaller change waits for the heartbeat, or for the repeat of an unconfirmed update. A force that
    stays inside the zone doesn't flood the link: it takes at most two updates for each heartbeat's
    ticks, apart from repeats and changes of contact.
12. While my latest update is unconfirmed, the sender never waits longer than `repeat_after` ticks, if
    that's set, to send another.
13. Once an update is accepted, no earlier loss changes what the handle guesses.

## Other rules that a user would notice

### Energy
- **Credit.** In each of the sender's two meters, the simulation's work over a tick goes by the mean of
  the forces at its two ends, each cut to that meter's limit. It goes by the one that gives the player
  less if contact changed in that tick, or if the force rose to the limit while the player pressed into
  it. A cut is rounded against the player, and what only one meter would pay for is never paid later.
  Work is metered even while the link is down, so a motor can go unpaid after a push that the handle
  never resisted. Every kind of update carries the credit, rounded down to a multiple of 1,024.
- **Running short.** As the receiver's balance nears the half of the opening credit that it holds back,
  the force is capped like a spring that reaches the force limit in four ticks at top speed. Below that
  half, a resting hand feels nothing, and one that presses in meets a light force of up to 1/64 of the
  limit, which refills the account. A press starts at `max_speed / 8` of travel within about 128 ticks,
  so noise isn't one.

### Force
- **Blending.** A blend moves by at least a unit a tick, so it always finishes.
- **Fading.** A fade takes at least a unit a tick off each axis, so a weak force is gone before the
  timeout. A receiver that hasn't yet had a message names silence too, from half of the timeout.
- **Returning from a silence.** An update ends a silence only if a command has already faded. The force
  then comes back over as many ticks as it was fading or gone, up to half of the timeout, and the record
  puts those ticks down to silence. Force that's no longer wanted goes at the usual pace. The return is
  even, however weak the force or long the timeout, so it can be slower than a unit a tick. With the
  default blend, a steady force that no other limit cuts stays within a twentieth of its size, or 2 if
  that's more, of a straight line.
- **The shortest cut.** A slanted force or step that's cut to a length of 1 goes along its largest axis.
- **Two limits at once.** When energy cuts a step that the rate limit had shortened, the rate limit is
  named too, unless the force would have been the same without it.
- **The strongest force.** A simulated force above 1,000,000 is sent as 1,003,520 in the same direction,
  so that every force limit acts on it, and the record's error is measured from there.

### Updates and reports
- **The guess's line.** A guess follows the line through the latest update and the one that was sent
  before it, for at most twice the gap between them, and by at most half of the latest force. It follows
  no line across a change of contact, or a gap of over 65,535 ticks.
- **Ripples.** An update is a small change if the force of the one before is still inside the zone. If
  two in a row are small, and the second finds the guess outside the zone, that's a ripple. For a
  heartbeat's ticks from then, no small change brings a line. A step into a ripple takes its own update
  besides the two of rule 11.
- **Collecting a report.** A report tells of the handle as its tick left it. One that the caller doesn't
  collect before the next tick is lost, and the limits that a lost report named aren't sent again.
- **Malformed reports.** Bytes that no handle could have written, such as a `spent` that no account can
  reach, aren't a report. Before the sender's first update, a report that names any update is malformed.

### Long sessions
- **The sender's end.** A session ends after 2^32 ticks (49 days at 1 kHz), or at 2^50 of credit
  (1.1 MJ). The sender then fails with `SessionOver`. A top-up that's cut to the session's room uses only
  that much of the allowance. The session is then full, and ends when the simulation next earns credit.
- **The handle's end.** A receiver's counts of ticks stop at 2^56 (two million years at 1 kHz), and it
  carries on working. Only after a single silence of that length can a paused simulation no longer
  resume. Reports from after that many ticks are stale.
