# deadband
A Stet package that links a force-feedback handle to a remote simulation over a narrow connection.
The sender skips forces that the player shouldn't notice, and packs the rest into 20-byte messages.
The receiver predicts between them, and gives a smooth integer force on every tick, within a force
limit and an energy account. You carry the bytes and keep the time: the package does no I/O.

Add it to a program with `stet add PATH/TO/THIS/FOLDER lab/deadband`.

```stet
import lab/deadband { Receiver, Sender, Settings, Vector }

fn main() {
  // Both ends need the same settings. These are 8 N and 1 m/s.
  settings = Settings { force_limit: 8000, max_speed: 1000 }
  var sender = Sender.new(settings), receiver = Receiver.new(settings)

  for tick in 0..1000 {
    // The player presses into a wall. This is how far the handle moved in the last tick.
    motion = Vector { x: -20 }

    // At the simulation:
    if sender.tick(Vector { x: 10 * tick }, motion, is_in_contact: true) is some(message) {
      // Send it, and at the handle pass on whatever has arrived.
      _ = receiver.receive(message)
    }

    // At the handle, on every tick, whether or not a message came:
    command = receiver.tick(motion)
    if tick % 300 == 0 { Console.print("apply {command.force.x} mN") }
  }

  for entry in receiver.take_overrides() {
    Console.print("ticks {entry.first_tick} to {entry.last_tick}: {entry.limits}")
  }
}
```

The demo puts a simulated hand in the loop, on a link that's slow, lossy and briefly down:

    stet build demo/main.stet -o tmp/demo && tmp/demo

It sends about 50 messages a second in place of 1,000. In bench/main.stet, both ends together take
about 150 ns a tick.

## Settings
Any units will do. The defaults suit millinewtons, micrometers and a tick of 1 ms, which makes energy
nanojoules. A `Vector` has `x`, `y` and `z`, each within a billion of zero.

| `Settings` | Default | Meaning |
|-|-|-|
| `force_limit` | | The longest command, up to 1,000,000 |
| `max_speed` | | The farthest that the handle can move on one axis in a tick. **The energy rule depends on it** |
| `timeout` | 100 | The force is zero by this many ticks after a message arrives. It fades from half of it, and the sender sends a heartbeat after a quarter |
| `opening_credit` | 50 mJ | The energy that a session starts with. To have the whole force from the start, give `4 * force_limit * max_speed + 2048` or more |
| `storage` | 1 J | How much of the player's own energy can be given back without credit |
| `blend_ticks` | 3 | The ticks that an update's step is spread over, or the heartbeat's `timeout / 4` if that's fewer. Each message starts it again |
| `max_change` | 1000 | The largest step between commands. The fade and the energy limit can exceed it, and rounding at the force limit can add up to 3 |
| `session` | 0 | If either end restarts, make both again with a new number, since credit is a total for the session |

An update is sent when the receiver's guess would be off by more than

    floor + force * (share + fast_share * min(speed / max_speed, 1)) / 1000

Those three are the fields of `Zone`, and start at 20, 100 and 150. Pass one to `Sender.new`, or set
`sender.zone` at any time.

## Energy
Each end meters force times motion. What the player puts in is stored, and giving it back is free.
Anything beyond that is *delivered*. The sender credits the opening amount, what the simulation
delivers, and whatever you add with `sender.grant(energy)`. So a motor earns credit, and a plain
springy wall doesn't. The extra energy that delay and prediction would give that wall runs out, and
the force then eases off early as the player backs out. A little damping in the wall avoids that.

The sender meters the simulation's force as cut to `force_limit`, so a motor above the limit earns
what one at the limit would. A wall does earn credit if the work against that cut force is more than
`storage`. It can also earn some if its stiffness varies with depth, or if `is_in_contact` doesn't
change as it's met and left.

Credit waits for the next message, so a motor that starts up runs on the opening credit until then,
and the receiver holds half of that back. To keep it from stuttering, add

    2 * force * speed * (timeout / 4 + the link's delay in ticks)

to the opening credit that the table asks for, and more if heartbeats may be lost. That's 107 mJ in all
for a motor of 5,000 at a speed of 300, with the example's settings and no delay. It's a little
generous: that motor drops to no force on the default 50 mJ, and is steady on 100.

`receiver.account` has `credited`, `delivered()`, `stored()` and `balance()`.

## Where limits overrode fidelity
Each `Command` has the `force` to apply, the `wanted` force before any limit, `is_in_contact`, and
the `limits` that acted: `force`, `change`, `energy`, `speed` (the handle exceeded `max_speed`) and
`silence`. `take_overrides()` returns the runs of such ticks since you last asked, with each one's
worst error. After 128 runs, the rest are merged into the last, which is marked `is_merged`.

## The link
`receive` returns `:accepted`, `:stale`, `:late`, `:other_session` or `:malformed`. The link may lose,
delay, repeat or reorder messages, but there's no checksum, so it mustn't alter them. core/wire.stet
describes the format.

A newer message is late if the handle has counted at least `timeout` more ticks than the sender has
since the last one that was accepted. It brings no force, contact or credit, and doesn't end the
silence. So that a paused simulation can resume, a late message is accepted after all if it ends a
run of late ones that began at least `timeout / 2` ticks earlier. Each message in a run is newer than
the one before, and arrives less than `timeout` after it. One that isn't newer leaves the run as it
is, one after a longer gap begins a new run, and any accepted message ends it.

The two ends share no clock, so this can't see:
- How late a session's first accepted message is, or a delay that has been there from the start.
- A delay that grows by less than `timeout` from one accepted message to the next, however long it
  gets. A message that's held up by just under `timeout` can still wake a limp handle.
- Old messages that trickle in over `timeout / 2` ticks or more, which look like a simulation that
  has resumed. Two are enough, and later ones are then measured from the one that was accepted.
- Time during which `Receiver.tick` wasn't called.

## What's proved
The laws about whole sessions are in proved.stet, and the rest are on the functions in core/.

**Energy.** These hold however the sender's messages are lost, repeated or reordered. They assume
that none is altered, that each command is applied until the next, and that your motions are true.
- While the handle keeps within `max_speed`, what it delivers is never more than the sender has
  credited, and so nor is its net work on the player. Over any stretch of time, however long the
  push before it, the player gains at most the credit plus `storage`. With a `storage` of 0, the
  credit covers all of the outward work.
- A faster handle is charged in full, and the force is zero until the debt is covered. So debts never
  add up: the most that's owed is one tick's force times the distance beyond `max_speed`.
- The credit is exactly the opening amount, the grants and what the sender's meter says that the
  simulation delivered, on all three axes. The meter sees the force only once a tick, and cuts it to
  `force_limit`.
- A plain springy wall earns nothing, however far past the limit it's pressed and however it's left,
  while the work against its cut force fits in `storage`. That's proved for a wall across the x axis,
  and tested for a slanted one.

**Force.** These hold whatever bytes and motions the receiver is given.
- No command is longer than `force_limit`.
- With no message accepted, the force is zero by the `timeout`th tick, and stays zero.
- A command is within `max_change` of the last, or 3 more if it names `force`, unless it names
  `energy` or is fading. A fade only weakens the force, in even steps unless energy cuts it too.
- An update is blended in after `blend_ticks` or a heartbeat's ticks, whichever is fewer. From then, a
  command that doesn't name `energy`, `change` or `silence` is the guess, cut to the force limit. Until
  then, one that names no limit takes an even step toward the guess, and never stands still.
- Once an update is blended in, the handle never pushes harder than the guess on any axis, or against
  it, unless the command names `change` or is fading.
- A limit is named only with cause. For `force`, the guess is over the limit, or else the command is
  within 3 of it or was cut by energy too. For `change`, the guess, cut to the force limit, is more
  than `max_change` away. For `energy`, the balance is below half of the opening credit plus
  `2 * force_limit * max_speed`, or the handle's own speed if that's higher. `speed` and `silence`
  are named just when they apply.
- With the opening credit that the table asks for, the first command isn't short of energy.
- `take_overrides` has every tick whose command named a limit, with those limits and at least its
  error. The entries are in order, and name just the limits of their ticks, apart from a merged 128th.

**Messages.**
- Making or breaking contact sends an update on that tick, which says so, unless the session is over.
- On a perfect link, an update is sent just on the first tick, a change of contact, a heartbeat, or
  when the receiver's guess is outside the zone, and the receiver never reports silence.
- Once an update is accepted, no earlier loss changes the guess. The sender can't see a loss, so the
  guess can be wrong until then.
- The zone is the formula above, less under 2 for rounding, with the force and the speed rounded down.
  It never narrows as either grows.
- A message reads back as it was written, with its credit rounded down. It's accepted just if it's
  well formed, of this session, newer than the last one accepted, and either on time or the end of a
  long enough run. Its force, contact and credit then take effect. A late one changes only the run,
  and any other changes nothing.
- A late message on its own doesn't make a limp handle push, and nor do any number that arrive between
  the same two ticks.

**The loop.** No call into the package can panic, so your program can say `must not panic` too.
`Sender.tick`, `Receiver.receive` and `Receiver.tick` don't allocate. `take_overrides` does, and
running out of memory isn't covered.

## What's only tested
- That a packed force is within 0.6% and a unit and a half. The proofs follow the packed force from
  the sender to the command, but don't say that it's near the simulation's.
- How the guess moves between updates. It's proved to start at the update, to depend on that message
  alone, and to be the same at both ends of a perfect link.
- That the opening credit which is given for a motor covers its first 200 ticks.
- That a motor above the force limit earns just what one at the limit would.
- That a force or a step that's cut keeps its direction, and that the rate and energy limits take no
  more than they must.
- That a force whose spare credit has run out doesn't buzz under a resting hand, and comes back when
  it's pressed. That needs sensor noise to be well under `max_speed / 8`.
- That a force comes back slowly after a silence.
- How a run of late messages is kept track of, and so that a paused simulation does resume.
- That each limit is named when several act on one tick, and that `force` is named for any simulated
  force that's well over the limit.

## What's checked at run time
The ranges of settings and vectors are checked in your code, where you build them, and a value that's
outside panics there. In the handle's loop, test a raw reading with `Component.of(n)` first.

The package has been run against a simulated hand, and not on a real device.
