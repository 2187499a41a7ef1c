# Notes

## Open questions about the spec
- Is it letting go, for rule 16, if the force drops to a small one while contact stays as it was? I took
  letting go to be a break of contact, or a force of zero. After any other drop, the guess runs on past
  the new force, so the first repeat corrects it and starts the blend again. That happens once, and can
  add up to `repeat_after` ticks to a long blend.

## Rules that must always hold
1. The handle never gives me more energy than the sender has credited.
2. The handle never pushes me harder than the force limit.
3. When I touch something or let go of it, an update is sent on that very tick.
4. If messages stop, the handle goes limp within the configured number of ticks.
5. A change that's big enough for me to notice is sent as soon as the rest after the latest update is
   over, if it's still there, unless the update would bring just what the handle is guessing.
   A smaller one waits for the heartbeat, or for the repeat of an unconfirmed update.
6. The force doesn't jump, unless a safety limit makes it.
7. Whenever a limit changes what I feel, the record says so. (The zone and a rest aren't limits.)
8. Once an update is accepted, no earlier loss changes what the handle guesses.
9. Pressing a plain wall past the force limit earns no credit, while `storage` holds my push.
   (It can earn some if its force is rounded, if its stiffness varies with depth, or if contact doesn't
   change as it's met and left. A top-up isn't earned, and rule 11 limits it.)
10. A late message on its own never makes a limp handle push.
11. Whatever comes back on the link, even forged reports, top-ups never total more than the allowance.
12. A shortfall is paid once: no top-up takes the expected balance above the opening credit.
13. While my latest update is unconfirmed, the sender never waits longer than `repeat_after` ticks, if
    that's set, to send another.
14. However fast the force shakes, that never brings an update fewer than `spacing` ticks after the one
    before. (A change of contact, a heartbeat or a repeat doesn't wait for a rest, and starts a new one.)
15. The force limit never makes a scene earn more credit than the highest limit would.
16. Repeats of a force that hasn't changed never make letting go take longer.
17. A force that stays inside the zone doesn't flood the link. It takes at most two updates for each
    heartbeat's ticks, apart from repeats and changes of contact.

## Other rules that a user would notice
- Returning the player's own push is free up to `storage`, and all beyond that needs credit. With a
  `storage` of 0, every push outward needs it.
- The caller gives `max_speed`. A handle that exceeds it can overdraw the account for a tick, and is
  then limp until credit covers the debt. A wall earns none, so that takes a grant or a top-up.
- Credit is the opening amount, what the simulation gives out beyond what the player put into it,
  whatever the game grants, and the top-ups. It's metered even while the link is down, so a motor can
  go unpaid after a push that the handle never resisted. A spring that isn't linear may earn some.
- Credit waits for a message. It travels only with updates of any kind, rounded down to a multiple
  of 1,024, so a motor that starts on too little opening credit stutters.
- The link may lose, delay, repeat and reorder messages, but doesn't alter them. There's no checksum or
  authentication. A restart of either end needs a new session number.
- The first tick of a session always sends an update.
- A late message that isn't newer leaves the run as it is, even after a long gap.
- A report tells of the handle as its tick left it. One that the caller doesn't collect before the next
  tick is lost, and the limits that a lost report named aren't sent again.
- Bytes that no handle could have written, such as a `spent` that no account can reach, aren't a report.
  Before the sender's first update, a report that names any update is malformed.
- The latest update stays confirmed until another is sent, whatever later reports name. Before the
  first, nothing is confirmed.
- A top-up that's cut to the session's room uses only that much of the allowance. The session is then
  full, and ends when the simulation next earns credit.
- A guess follows the line through the latest update and the one that was sent before it, for at most
  twice the gap between them, and by at most half of the latest force. It follows no line across a
  change of contact, or a gap of over 65,535 ticks.
- An update is a small change if the force of the one before is still inside the zone. If two in a row
  are small, and the second finds the guess outside the zone, that's a ripple. For a heartbeat's ticks
  from then, no small change brings a line. A step into a ripple takes its own update besides the two.
- A simulated force above 1,000,000 is sent as 1,003,520 in the same direction, so that every force
  limit acts on it, and the record's error is measured from there.
- In each of the sender's two meters, the simulation's work over a tick goes by the mean of the forces
  at its two ends, each cut to that meter's limit. It goes by the one that gives the player less if
  contact changed in that tick, or if the force rose to the limit while the player pressed into it.
  A cut is rounded against the player. What only one meter would pay for is never paid later.
- The receiver holds back half of the opening credit. As its balance nears that, the force is capped
  like a spring that reaches the force limit in four ticks at top speed. Below it, a resting hand feels
  nothing, and one that presses in meets a light force of up to 1/64 of the limit, which refills the
  account. A press starts at `max_speed / 8` of travel within about 128 ticks, so noise isn't one.
- After a silence, the force comes back over as many ticks as it was fading or gone, up to half of
  the timeout. The record puts those ticks down to silence. Force that's no longer wanted still goes
  at the usual pace.
- That return is even, however weak the force or long the timeout. With the default blend, a steady force
  that no other limit cuts stays within a twentieth of its size, or 2 if that's more, of a straight line.
- A fade takes at least a unit a tick off each axis, so a weak force is gone before the timeout.
- A blend moves by at least a unit a tick, so it always finishes. The return from a silence can be
  slower than that. An update ends a silence only if a command has already faded.
- A slanted force or step that's cut to a length of 1 goes along its largest axis.
- When energy cuts a step that the rate limit had shortened, the rate limit is named too, unless the
  force would have been the same without it.
- A receiver that hasn't yet had a message names silence too, from half of the timeout.
- A session ends after 2^32 ticks (49 days at 1 kHz), or at 2^50 of credit (1.1 MJ). The sender then
  fails with `SessionOver`.
- A receiver's counts of ticks stop at 2^56 (two million years at 1 kHz), and it carries on working.
  Only after a single silence of that length can a paused simulation no longer resume. Reports from
  after that many ticks are stale.
