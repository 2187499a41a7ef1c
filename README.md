# deadband
This Stet package links a force-feedback handle to a remote simulation over a narrow connection. It was
made for rehabilitation games. The simulation works out a force a thousand times a second, and the
package sends only the changes that the player should notice, which is often about one force in twenty.
At the handle, it fills in the gaps with a smooth force that can't push too hard or give the player
energy that nobody meant to give.

You carry the bytes and keep the time, since the package does no I/O. It has been run against a
simulated hand, and not on a real device.

## Your first session
Make a program, and add the package to it:

    stet new game tool empty
    cd game
    stet add PATH/TO/THIS/FOLDER lab/deadband

Put this in src/main.stet. It runs both ends in one loop, where a real program would have its link
between them. Forces are in millinewtons, distances are in micrometers, and a *tick* is a millisecond.

```stet
import lab/deadband { Receiver, Sender, Settings, Vector }

fn main() {
  // Both ends need the same settings. These are 8 N and 1 m/s.
  settings = Settings { force_limit: 8000, max_speed: 1000 }
  var sender = Sender.new(settings), receiver = Receiver.new(settings), sent = 0

  for tick in 0..1000 {
    // The player presses into a wall. This is how far the handle moved in the last tick.
    motion = Vector { x: -20 }

    // At the simulation:
    if sender.tick(Vector { x: 10 * tick }, motion, is_in_contact: true) is some(message) {
      // Send it, and at the handle pass on whatever has arrived.
      sent += 1
      _ = receiver.receive(message)
    }

    // At the handle, on every tick, whether or not a message came:
    command = receiver.tick(motion)
    if tick % 300 == 0 { Console.print("tick {tick}: apply {command.force.x} mN") }

    // Carry any report back to the simulation.
    if receiver.report() is some(report) { _ = sender.receive(report) }
  }

  Console.print("sent {sent} messages in 1000 ticks")
  for entry in receiver.take_overrides() {
    if entry.limits.force {
      Console.print("ticks {entry.first_tick} to {entry.last_tick}: cut to the force limit")
    }
  }
}
```

`stet run` then prints this:

```text
tick 0: apply 0 mN
tick 300: apply 3013 mN
tick 600: apply 6005 mN
tick 900: apply 8000 mN
sent 43 messages in 1000 ticks
ticks 798 to 800: cut to the force limit
ticks 802 to 999: cut to the force limit
```

The handle follows the wall's force closely, until that passes the limit of 8 N.

The demo puts a simulated hand in the loop, on a link that's slow, lossy and briefly down. It sends
about 50 messages a second in place of 1,000, and then compares several settings. Run it, or the
benchmark, from this folder:

    stet build demo/main.stet -o tmp/demo && tmp/demo
    stet build bench/main.stet -o tmp/bench && tmp/bench

In the benchmark, both ends together have been measured at 78 to 230 ns a tick. The low end is for the
usual settings, and the high end is for a message on nearly every tick. A busy machine takes longer.

## How it works
- An **update** is a 20-byte message from the sender, with a force and whether the handle is in contact
  with anything. The first tick sends one, and so does each tick that makes or breaks contact.
- The **guess** is what the receiver takes the simulation's force to be. Between updates, it follows the
  line through the last two. The sender works out the same guess.
- The **zone** is how far off the guess can be before the player should notice. It's wider for strong
  forces and quick movements. When the guess leaves it, the sender sends an update.
- A **heartbeat** is an update that's sent because none has been for 25 ticks, which is a quarter of
  `timeout`. So if nothing arrives for long, the link must be broken. That's a **silence**, and the force
  fades to zero.
- A **command** is the force that you apply for one tick. It moves to each new guess over a few ticks,
  which is a **blend**, and it keeps within limits on its size, its rate of change and its energy. The
  **record** lists the ticks on which a limit acted.
- **Credit** is the energy that the handle may give the player, beyond returning their own push.
  A session opens with some, a simulated motor earns more, and the game can **grant** more.
- A **report** is a 22-byte message back from the handle. If you ask for it, the sender uses reports to
  **repeat** an update that may be lost, and to **top up** the credit from an **allowance**.
- A **rest** is a pause after each update, during which a change of force sends no other. There's none
  unless you set `spacing`, which is for a link too narrow for a force that shakes.

## What you can rely on
These are proved for every input. The first assumes that the link doesn't alter updates, that neither
end restarts, and that your motions are true.
- While the handle keeps within `max_speed`, it never gives the player more than their own energy and
  the credit.
- No command is stronger than `force_limit`.
- Making or breaking contact sends an update on that very tick, for as long as the session lasts.
- If updates stop arriving, the force is zero within `timeout` ticks.
- The record has every tick whose command says that a limit acted.
- No call into the package can panic, and the calls that you make on every tick don't allocate.

How closely the commands follow the simulation's force is only tested. That includes the precision of
an update, how the guess moves, and how evenly the force comes back after a silence. The exact terms are
under [What's proved](#whats-proved) and [What's only tested](#whats-only-tested).

## Before a player takes the handle
- **The link must carry at least the heartbeats,** which are 40 updates a second by default. Otherwise
  a queue grows unseen, and the handle can push long after the simulation has stopped. On a link that
  carries 25 a second, a push of one minute goes on for 36 seconds more, and no limit is recorded.
- **The sender believes the motion that it's given,** so one false reading can earn joules. A single
  jump of a meter under 6 N credits 6 J. Check your sensor's readings before you pass them on.
- **Grant energy before you guide a passive hand,** with `sender.grant(energy)`. Earlier play may have
  used up the credit, and a hand that doesn't move earns none, so the pull might never start.
- **A motor that keeps running needs grants or an allowance.** The opening credit only gets it started.
- **A motor's opening credit has to cover the link's delay,** and that's the round trip if the motion
  has to cross the link too. [Energy](#energy) has the formula.
- **With `spacing`, a buzz can be felt as a steady push, and a click as a long, harder one.**
  [Spacing](#spacing) has an example of each.

## Settings
Any units will do. The defaults suit millinewtons, micrometers and a tick of 1 ms, which makes energy
nanojoules. A `Vector` has `x`, `y` and `z`, each within a billion of zero.

| `Settings` | Default | Meaning |
|-|-|-|
| `force_limit` | | No command is longer than this. It can be up to 1,000,000. |
| `max_speed` | | This is the farthest that the handle can move on one axis in a tick. **The energy rule depends on it.** |
| `timeout` | 100 | The force is zero by this many ticks after a message arrives. It fades from half of it, and the sender sends a heartbeat after a quarter. |
| `opening_credit` | 50 mJ | A session starts with this much energy. To have the whole force from the start, give `4 * force_limit * max_speed + 2048` or more. |
| `storage` | 1 J | This much of the player's own energy can be given back without credit. |
| `blend_ticks` | 3 | An update's step is spread over this many ticks, or the heartbeat's `timeout / 4` if that's fewer. An update starts the blend again, unless it brings just the force that the handle was guessing and ends no silence. |
| `max_change` | 1000 | This is the largest step between commands, which is called the rate limit. The fade and the energy limit can exceed it, and rounding at the force limit can add up to 3. |
| `session` | 0 | If either end restarts, make both again with a new number, since credit is a total for the session. |
| `repeat_after` | 0 | If no report has confirmed the latest update this many ticks after it was sent, another is sent. With 0, it never is. |
| `allowance` | 0 | The sender may add at most this much energy by itself in the whole session. **It's real energy, given to the player.** |
| `spacing` | 0 | After each update, a change of force brings no other until this many ticks later. With 0 or 1, there's no rest. |

### The zone
Unless the sender is resting, an update is sent when the receiver's guess would be off by more than

    floor + force * (share + fast_share * min(speed / max_speed, 1)) / 1000

Those three are the fields of `Zone`, and start at 20, 100 and 150. Pass one to `Sender.new`, or set
`sender.zone` at any time. However narrow it is, it brings no update whose force is just what the handle
is already guessing. An update *packs* its force as a size and a direction, which rounds it a little. So
in a very narrow zone, the guess can be off by packing's error.

The guess follows the line through the last two updates, so a steady ramp needs only heartbeats. If that
line was only a ripple, and takes the guess out of the zone, the update that corrects it tells the
handle to hold still. So **a force whose whole swing is inside the zone takes at most two updates for
each heartbeat's ticks,** apart from repeats and changes of contact. Leave room in the zone for packing,
which moves a force by up to 0.6% and a unit and a half. The turn of a slow ramp can look like a ripple,
and the guess is then held, inside the zone, for up to a heartbeat.

### Spacing
A force that shakes by more than the zone can take an update on every tick, and each brings a report
back. With `spacing`, the sender rests after each update: with 5, an update on tick 25 holds a change
back until tick 30. Nothing is queued. From then, that tick's force is compared with the guess as usual,
so a change that has come and gone is never sent. Work is still metered during a rest, and its credit
travels with the next update. Like the zone, a rest isn't a limit, and the record doesn't list it.

**Choose the smallest number that the link can carry.** That's the ticks in a second over the updates
that it can take in one, rounded up. An update is 20 bytes out and 22 back, so a link with room for 200
of each needs 5 at 1 kHz. Leave some room, since **a change of contact, a heartbeat and a repeat don't
wait for a rest,** though each starts a new one. So a contact that chatters isn't held down, and nor are
the repeats from a short `repeat_after`. At `timeout / 4` or more, the heartbeat always comes first, so
a change of force never brings an update of its own.

Spacing has these costs:
- **A change is felt later,** by up to `spacing - 1` ticks.
- **A sudden step can overshoot.** The guess takes the step for a slope, and runs on uncorrected through
  the next rest, by up to half of the latest force. With 5, a step from 1,000 to 2,000 just after an
  update reaches 2,800 before it settles. The force, change and energy limits still apply.
- **A buzz is felt less truly.** With fewer than two updates to a cycle, it's felt as a slower wobble,
  or not at all. It can overshoot on every swing: with 5, a force that flips between 1,000 and 3,000 on
  each tick is felt at up to 4,512. The lag can also use up energy, as the link's delay does.
- **A buzz can become a steady push,** if every update catches it at the same point. With 25, a 40 Hz
  buzz between -3,000 and 3,000 is felt as a steady 3,008, and no limit is recorded.
- **A click can become a long, harder push.** With 10, one tick of 5,000 on a steady 1,000 is followed as
  a slope through the whole rest, and reaches 7,488. With no spacing, it reaches 2,000.

In the demo, 5 takes a 40 Hz buzz from 358 updates a second to 199. The mean error grows from 0.9 N to
1.2 N, and the handle is short of energy for 4% of the time. A smooth press hardly changes, even at 10.

## Energy
Each end meters force times motion. What the player puts in is stored, and giving it back is free.
Anything beyond that is *delivered*. The sender credits the opening amount, what the simulation
delivers, whatever you add with `sender.grant(energy)`, and any top-ups. So a motor earns credit, and
a plain springy wall doesn't. The extra energy that delay and prediction would give that wall runs out,
and the force then eases off early as the player backs out. A little damping in the wall avoids that.

The sender meters the simulation's force twice: as cut to `force_limit`, and as cut to the highest
limit, 1,000,000. Each tick earns the lesser amount, so **the force limit may lower what a scene earns,
but never raises it.** A motor above the limit earns no more than one at the limit would.

- **A motor that follows a push past the limit may go unpaid for longer,** until it has given back the
  whole push, as if that hadn't been cut. After 10 mm against 20 N, that's 200 mJ, though the hand put
  in only 80. The handle can run short in the meantime, so grant the difference if that matters.
- **A wall does earn credit** if the work against the cut force is more than `storage`. It can also earn
  some if you round its force, if its stiffness varies with depth, or if `is_in_contact` doesn't change
  as it's met and left.
- **A corner can still earn whenever it would under the highest limit.** That's in a wall's cases, as
  when one wall is met or left while the other keeps `is_in_contact` true. It's also when the work
  against the *uncut* force is more than `storage`, or that force is over 1,000,000. Then it can earn on
  every lap, so choose a `storage` that holds the deepest push. The same goes for a wall and a weight.

Credit waits for the next message, so a motor that starts up runs on the opening credit until then,
and the receiver holds half of that back. To keep it from stuttering, add

    2 * force * speed * (timeout / 4 + the link's delay in ticks)

to the opening credit that the table asks for, and more if heartbeats may be lost. That's 107 mJ in all
for a motor of 5,000 at a speed of 300, with the example's settings and no delay. It's a little
generous: that motor drops to no force on the default 50 mJ, and is steady on 100.

**If the motion has to cross the link too, the delay is the round trip.** With 25 ticks each way, that
motor is steady on the 257 mJ for a delay of 50. On the 182 mJ for 25, it has no force for nine ticks.
Either way, the formula covers only the start, and a motor that keeps running needs grants or an
allowance.

A handle that exceeds `max_speed` can overdraw the account for a tick, and is then limp until credit
covers the debt. A wall earns none, so that takes a grant or a top-up.

You can read the handle's side from `receiver.account`, which has `credited`, `delivered()`, `stored()`
and `balance()`.

## Where limits overrode fidelity
Each `Command` has the `force` to apply, the `wanted` force before any limit, `is_in_contact`, and
the `limits` that acted: `force`, `change`, `energy`, `speed` (the handle exceeded `max_speed`) and
`silence`. A command *names* the limits that are set there. `take_overrides()` returns the runs of such
ticks since you last asked, with each one's worst error. After 128 runs, any others are merged into the
last, which is marked `is_merged`.

## Reports
Call `receiver.report()` after every tick, and give any bytes to `sender.receive`. There's a report
after the handle's first tick, after any tick before which it accepted an update, and when a
heartbeat's ticks (`timeout / 4`) have passed since the last one, even in a silence. If you leave
`repeat_after` and `allowance` at 0, you needn't carry them.

Reports may be lost, delayed, repeated or reordered. The sender's receipt is the first of these that
fits, and only an accepted report changes anything.

| Receipt | When |
|-|-|
| `:malformed` | It isn't a report. core/report.stet describes the format. |
| `:other_session` | It's from another session. |
| `:malformed` | It names an update from after the sender's latest. |
| `:stale` | Its tick is no newer than that of the last one accepted. |
| `:accepted` | None of the above fits. |

The game can read these from the sender. The first three are none until a report is accepted.

| `Sender` | Meaning |
|-|-|
| `report` | This is the latest accepted `Report`. It has the `session`, the handle's `tick`, the sender's tick for the `update` that the handle last accepted (if any), the energy `spent` (delivered less stored, so it may be negative), and all the `limits` that commands have named since the handle's report before. |
| `ticks_since_report()` | This counts the sender's ticks since that report came. |
| `expected_balance()` | This is all that the sender has credited, less that report's `spent`. |
| `is_confirmed` | This says whether an accepted report has named the latest update. It's false before the first update, and no later report undoes it. |
| `allowance_left` | This is what top-ups haven't used of the allowance. |

Reports have no checksum or authentication. A forged one can use up the allowance, confirm an update
that was lost, or make the real ones stale.

### Repeats
If the latest update is unconfirmed `repeat_after` ticks after it was sent, the sender sends another,
whatever the zone says. It's an ordinary update, with that tick's force, contact and credit, and the
next heartbeat counts from it. Repeats and heartbeats need confirming too.

**Choose a number a little above the longest usual round trip.** That's the sender's ticks from
sending an update to the first tick that has its report: the delay each way, and one more. A lost
update is then made up for in that many ticks, and a good link carries nothing extra. At `timeout / 4`
or more it does nothing, since the heartbeat comes first.

**A number shorter than the round trip costs bandwidth all the time.** Each update is replaced before
its report gets back, so none is ever confirmed. The sender sends at least every `repeat_after` ticks,
even for a steady force on a perfect link, and each update brings a report. Each also shortens the line
that the guess follows, and starts the blend again if the force is changing. In the demo, whose round
trip is 7 ticks, 4 takes over four times the updates that 8 does, and is hardly more faithful. A sender
that's given no reports repeats in the same way.

### Top-ups
When an accepted report names the `energy` limit, and the expected balance is below the opening credit,
the sender credits the difference. It adds no more than is left of the `allowance`, or than the session
has room for. A top-up travels with the next update, as a grant does, and can pay off a debt. Your own
grants don't use the allowance. A top-up can't make up for an opening credit that's too small.

**An allowance is real energy given to the player,** beyond any that the simulation meant to give. Set
it to no more than is safe for them to receive. **A wall that delay has made lively will use it up,**
since top-ups feed the very bouncing that the energy limit was holding back. The demo's stiff wall takes
all of 200 mJ in three presses.

## The link
`Receiver.receive` returns `:accepted`, `:stale`, `:late`, `:other_session` or `:malformed`. The link
may lose, delay, repeat or reorder messages, but there's no checksum, so it mustn't alter them.
core/wire.stet describes the format.

A newer message is late if the handle has counted at least `timeout` more ticks than the sender has
since the last one that was accepted. It brings no force, contact or credit, and doesn't end the
silence. So that a paused simulation can resume, a late message is accepted after all if it ends a
run of late ones that began at least `timeout / 2` ticks earlier. Each message in a run is newer than
the one before, and arrives less than `timeout` after it. One that isn't newer leaves the run as it
is, even after a longer gap. A newer one after such a gap begins a new run, and any accepted message
ends it.

The two ends share no clock, so some delays go unseen:
- The receiver can't tell how late a session's first accepted message is, or see a delay that has been
  there from the start.
- It misses a delay that grows by less than `timeout` from one accepted message to the next, however long
  that gets. A message that's held up by just under `timeout` can still wake a limp handle.
- Old messages that trickle in over `timeout / 2` ticks or more look like a simulation that has resumed.
  Two are enough, and later ones are then measured from the one that was accepted.
- Time during which `Receiver.tick` wasn't called isn't counted.

## What's proved
The laws about whole sessions are in laws/, and proved.stet is their index. The other claims are on the
functions in core/.

**Energy.** These hold however the sender's messages are lost, repeated or reordered. They assume
that none is altered or forged, that neither end restarts within a session, that each command is
applied until the next, and that your motions are true.
- While the handle keeps within `max_speed`, it never delivers more than the sender has credited. So the
  player gets out at most what they put in, plus the credit. Over any stretch of time, however long
  they pushed before it, they gain at most the session's credit plus `storage`. With a `storage` of 0,
  credit pays for all the work that the handle does on them.
- A faster handle is charged in full, and the force is zero until the debt is covered. So debts never
  add up: the most that's owed is one tick's force times the distance beyond `max_speed`.
- The credit is exactly the opening amount, the grants, the top-ups and, for each tick, the lesser of
  what the sender's two meters say that the simulation delivered, on all three axes. They see the force
  only once a tick.
- Whatever the scene, no tick earns more than it would have under the highest force limit.
- A plain springy wall earns nothing, however far past the limit it's pressed and however it's left,
  while `storage` holds the player's push. That's proved for one wall across the x axis, met from
  outside, whose force is a whole number times the depth, and which is in contact just while it's
  pressed. A slanted one is only tested. A wall whose force you round can earn a little, and one that's
  met while something else keeps `is_in_contact` true can earn much more. Any wall can draw top-ups.

**Force.** These hold whatever bytes and motions the receiver is given. The guess is a command's
`wanted` force.
- No command is longer than `force_limit`.
- With no message accepted, the force is zero by the `timeout`th tick, and stays zero.
- A command is within `max_change` of the last, or 3 more if it names `force`, unless it names
  `energy` or is fading. A fade only weakens the force, in even steps unless energy cuts it too.
- During a blend, a command that names no limit takes an even step toward the guess, and never stands
  still short of it. A blend takes `blend_ticks` or a heartbeat's ticks, whichever is fewer. An
  accepted update starts it again just if its force isn't the guess, or it ends a silence.
- Once an update has brought a force of zero, the command that ends one blend is zero unless it names
  `change`, even if that force is repeated on every tick.
- Once the blend has ended, a command that doesn't name `energy`, `change` or `silence` is the guess,
  cut to the force limit. And no command pushes harder than the guess on any axis, or against it,
  unless it names `change` or is fading.
- A limit is named only with cause:
  - `force` is named only if the guess is over the limit, the command is within 3 of it, or `energy` is
    named too.
  - `change` is named only if the guess, cut to the force limit, is more than `max_change` from the last
    command.
  - `energy` is named only if the balance is below `opening_credit / 2 + 2 * force_limit * speed`, where
    `speed` is `max_speed` or the handle's own, whichever is higher.
  - `speed` and `silence` are named just when they apply.
- With the opening credit that the table asks for, the first command isn't short of energy.
- `take_overrides` has every tick whose command named a limit, with those limits and at least its
  error. That's its distance from the guess, and not from the simulation's force. The entries are in
  order, and name just the limits of their ticks, apart from a merged 128th.

**Messages.**
- Making or breaking contact sends an update on that tick, which says so, unless the session is over.
- On a perfect link, which loses and delays no update, one is sent just on the first tick, a change of
  contact, a heartbeat, a repeat that's due, or when no rest is under way, the guess is outside the
  zone, and the packed force isn't the guess. So a noticeable change that's still there is sent as soon
  as a rest is over. On that link, no command names `silence`, whatever the `spacing`.
- Whatever the forces are and whatever comes back, only a change of contact, a heartbeat or a repeat
  brings an update fewer than `spacing` ticks after the one before. Apart from the first and those for
  contact, there's at most one for each `spacing` ticks, or each heartbeat or `repeat_after` if that's
  shorter.
- While the latest update's force, as packed, stays inside the zone of each tick's force, there are at
  most two updates in any heartbeat's ticks, apart from repeats and changes of contact.
- Once an update is accepted, no earlier loss changes the guess. After a loss, the guess can be wrong
  until then.
- The zone follows the formula above, with the force and the speed rounded down. Other rounding takes
  less than 2 off it. It never narrows as the force or the speed grows.
- A message reads back as it was written, with its credit rounded down. It's accepted just if it's
  well formed, of this session, newer than the last one accepted, and either on time or the end of a
  long enough run. Its force, contact and credit then take effect. A late one changes only the run,
  and any other changes nothing.
- Once silence has left the handle limp, the first late message doesn't make it push, and nor do any
  that arrive with it, before the same tick. Late ones that follow can, and so can delays that don't
  count as late. "The link" lists those.

**Reports.** These hold whatever bytes either end is given, even forged ones.
- The handle makes a report just when one is due. Its bytes give the session, the tick, the update last
  accepted, exactly what was spent, and just the limits named since the report before. An update is never
  taken for a report, or a report for an update.
- A report's receipt is the one in the table, and one that isn't accepted changes nothing.
- The latest update is confirmed just if an accepted report has named it. Until then, the sender never
  waits longer than `repeat_after` ticks, if that's set, to send another.
- A top-up is exactly the shortfall, or what's left of the allowance or the session's room if that's
  less, and needs an accepted report that names `energy`.
- Top-ups never total more than the allowance, and nothing else uses it.
- No top-up takes the expected balance above the opening credit.

**The loop.** No call into the package can panic, so your program can say `must not panic` too.
Neither end's `tick` or `receive` allocates, and nor does `Receiver.report`. `take_overrides` does, and
running out of memory isn't covered.

## What's only tested
Tests check these on chosen and random inputs, but no proof covers them.
- A packed force is within 0.6% and a unit and a half. The proofs follow the packed force from the sender
  to the command, but don't say that it's near the simulation's.
- The guess moves along its line between updates, and so follows a ramp. It's proved only to start at the
  update, to depend on that message alone, and to be the same at both ends of a perfect link.
- The opening credit that's given for a motor covers its first 200 ticks. The round trip is tested with
  one motor and one delay.
- A motor above the force limit earns just what one at the limit would, unless it follows a push.
- A corner, or any set of springs, earns nothing while `storage` holds the uncut push.
- A force or a step that's cut keeps its direction, and the rate and energy limits take no more than
  they must.
- A force whose spare credit has run out doesn't buzz under a still hand, and comes back when it's
  pressed. That needs sensor noise to be well under `max_speed / 8`.
- Repeats change no command after contact breaks, even if the rate limit acts or some force is left.
- A force comes back slowly after a silence, and on a straight line, however weak it is.
- A run of late messages is kept track of as "The link" says, so a paused simulation does resume.
- `ticks_since_report()` counts up from the 0 that an accepted report gives it.
- A `repeat_after` of the round trip adds no updates on a good link, and a shorter one adds many.
- With `repeat_after` and `allowance` at 0, carrying reports changes no update.
- On a perfect link, `spacing` holds the reports down with the updates. A step, a shake, a buzz and
  a click are felt as "Spacing" says.
- Each limit is named when several act on one tick, and `force` is named for any simulated force that's
  well over the limit.

## What's checked at run time
The ranges of settings and vectors are checked in your code, where you build them, and a value that's
outside panics there. In the handle's loop, test a raw reading with `Component.of(n)` first.

## Working on the package
AGENTS.md says where the code, the laws and the tests are, and how to check a change. NOTES.md has the
rules that must always hold, and the finer ones that this page leaves out.
