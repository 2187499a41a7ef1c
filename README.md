# deadband
A Stet package that links a force-feedback handle to a remote simulation over a narrow connection.
The sender skips forces that the player shouldn't notice, and packs the rest into 14-byte messages.
The receiver predicts between them, and gives a smooth integer force on every tick, within a force
limit and an energy account. You carry the bytes and keep the time: the package does no I/O.

Add it to a program with `stet add PATH/TO/THIS/FOLDER lab/deadband`.

```stet
import lab/deadband { Receiver, Sender, Settings, Vector }

fn main() {
  // Both ends need the same settings. These are 8 N and 1 m/s.
  settings = Settings { force_limit: 8000, max_speed: 1000 }
  var sender = Sender.new(settings), receiver = Receiver.new(settings)

  for tick in 0..1000 {
    // The player presses into a wall. This is how far the handle moved in the last tick.
    motion = Vector { x: -20 }

    // At the simulation:
    if sender.tick(Vector { x: 10 * tick }, motion, is_in_contact: true) is some(message) {
      // Send it, and at the handle pass on whatever has arrived.
      _ = receiver.receive(message)
    }

    // At the handle, on every tick, whether or not a message came:
    command = receiver.tick(motion)
    if tick % 300 == 0 { Console.print("apply {command.force.x} mN") }
  }

  for entry in receiver.take_overrides() {
    Console.print("ticks {entry.first_tick} to {entry.last_tick}: {entry.limits}")
  }
}
```

The demo puts a simulated hand in the loop, on a link that's slow, lossy and briefly down:

    stet build demo/main.stet -o tmp/demo && tmp/demo

It sends about 50 messages a second in place of 1,000. In bench/main.stet, both ends together take
about 150 ns a tick.

## Settings
Any units will do. The defaults suit millinewtons, micrometers and a tick of 1 ms, which makes energy
nanojoules. A `Vector` has `x`, `y` and `z`, each within a billion of zero.

| `Settings` | Default | Meaning |
|-|-|-|
| `force_limit` | | The longest command, up to 1,000,000 |
| `max_speed` | | The farthest that the handle can move on one axis in a tick. **The energy rule depends on it** |
| `timeout` | 100 | The force is zero by this many ticks after a message. It fades from half of it, and the sender sends a heartbeat after a quarter |
| `opening_credit` | 50 mJ | The energy that a session starts with. To have the whole force from the start, give `4 * force_limit * max_speed` or more |
| `storage` | 1 J | How much of the player's own energy can be given back without credit |
| `blend_ticks` | 3 | The ticks that an update's step is spread over |
| `max_change` | 1000 | The largest step between commands. The fade and the energy limit can exceed it |
| `session` | 0 | If either end restarts, make both again with a new number, since credit is a total for the session |

An update is sent when the receiver's guess would be off by more than

    floor + force * (share + fast_share * min(speed / max_speed, 1)) / 1000

Those three are the fields of `Zone`, and start at 20, 100 and 150. Pass one to `Sender.new`, or set
`sender.zone` at any time.

## Energy
Each end meters force times motion. What the player puts in is stored, and giving it back is free.
Anything beyond that is *delivered*. The sender credits the opening amount, what the simulation
delivers, and whatever you add with `sender.grant(energy)`. So a motor earns credit, and a spring
doesn't, and the extra energy that delay and prediction would give a spring runs out. The force then
eases off early as the player backs out. A little damping in the wall avoids that.
`receiver.account` has `credited`, `delivered()`, `stored()` and `balance()`.

## Where limits overrode fidelity
Each `Command` has the `force` to apply, the `wanted` force before any limit, `is_in_contact`, and
the `limits` that acted: `force`, `change`, `energy`, `speed` (the handle exceeded `max_speed`) and
`silence`. `take_overrides()` returns the runs of such ticks since you last asked, with each one's
worst error. After 128 runs, the rest are merged into the last, which is marked `is_merged`.

`receive` returns `:accepted`, `:stale`, `:other_session` or `:malformed`. The link may lose, delay,
repeat or reorder messages, but there's no checksum, so it mustn't alter them. core/wire.stet
describes the format.

## What's proved
- While the handle keeps within `max_speed`, the net work that the commands do on the player is never
  more than the sender has credited, however its messages are lost, repeated or reordered. With a
  `storage` of 0, that holds for the outward work alone too. It assumes that each command is applied
  until the next, and that the motions you report are true.
- No command is longer than `force_limit`, whatever bytes and motions the receiver is given.
- With no message accepted, the force is zero by the `timeout`th tick, and stays zero.
- Making or breaking contact sends an update on that tick, which says so, unless the session is over.
- The zone never narrows as the force or the speed grows.
- A message reads back as it was written, with its credit rounded down. One that isn't accepted
  changes nothing.
- `Sender.tick`, `Receiver.receive` and `Receiver.tick` don't allocate.

## What's only tested
- That the commands follow the simulation at all, and that good messages are accepted. A receiver that
  never pushed would meet the rules above.
- That an update is sent just when the guess leaves the zone, or a heartbeat is due.
- That a packed force is within 0.6% and a unit and a half.
- That the sender's credit matches the simulation's work.
- That commands are smooth, that a starved force doesn't buzz, and that the record is complete.
- What happens above `max_speed`.

The ranges of settings and vectors are checked at run time, where you build them. It has been run
against a simulated hand, and not on a real device.
