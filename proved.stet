// Laws about several calls, each stated on a function that makes them. This module is only here for
// its proofs, and the package's users can't import it.
//
// The laws are in the parts below, by subject. This file has just the terms that several share.

// The handle gives no more energy than is credited, and isn't short of it at the start.
part laws/energy

// Credit has only its stated sources, and the force limit never raises it.
part laws/credit

// A plain wall earns none.
part laws/wall

// The force goes in a silence, stays gone for late messages, and goes when the player lets go.
part laws/force

// The record has every tick that named a limit.
part laws/record

// Contact and noticeable changes are sent, no force floods the link, and a loss leaves no trace.
part laws/updates

// Reports tell the truth, and an update is repeated until one confirms it.
part laws/reports

import ./core/lemmas
import ./core/meter { Energy }
import ./core/polar { capped }
import ./core/predictor { max_ticks }
import ./core/receiver {
  Command, Receiver, blend_age_of, is_recovering, late_run_of, overrides_of, predictor_of, seen_in,
  unreported_of,
}
import ./core/record { Limits, Override, Seen, includes, is_noted }
import ./core/report
import ./core/sender {
  Sender, full_meter_of, has_settings, last_force_of, meter_of, mirror_of, ripple_until_of,
  was_small_change,
}
import ./core/settings { ForceSize, Settings }
import ./core/vector { Vector, cut_work, zero }
import ./core/wire { Message }
import ./core/zone { Zone }

// These can come in any order, so the link can lose, delay, repeat or reorder any message, and the
// two ends needn't keep time or see the same motion. Any bytes at all may come back as a report.
pub type Event =
  | simulate(Vector, Vector, Bool)
  | grant(Energy)
  | deliver(Size)
  | move_handle(Vector)
  | hear(List<u8>)

// What the handle's end alone can be given, in any order.
pub type Call = receive(List<u8>) | tick(Vector)

spec fn work_of(force: Vector, motion: Vector) -> Int {
  force.x * motion.x + force.y * motion.y + force.z * motion.z
}

// What a series of works did for the player. It's kept apart from the package's own meter.
spec data Tally {
  net: Int = 0,
  outward: Int = 0,

  // The most that the player has gained since any one moment.
  gain: Int = 0,

  // What the player has put in and can have back, and all that they were given beyond that.
  stored: Int = 0,
  delivered: Int = 0,
}

spec fn Tally.after(self, work: Int, storage: Int) -> Tally {
  Tally {
    net: @net + work,
    outward: @outward + max(work, 0),
    gain: max(@gain + work, 0),
    stored: min(max(@stored - work, 0), storage),
    delivered: @delivered + max(work - @stored, 0),
  }
}

// The energy rule, and the harms that it rules out. However long the player has pushed, no more
// than `storage` comes back without credit.
spec fn Tally.is_paid_by(self, credit: Int, storage: Int) -> Bool {
  @delivered <= credit
    and @net <= credit
    and @gain <= credit + storage
    and (storage > 0 or @outward <= credit)
}

spec fn Tally.is_consistent(self, storage: Int) -> Bool {
  0 <= @stored <= storage
    and 0 <= @delivered <= @outward
    and @net <= @delivered - @stored
    and @gain <= @delivered + storage - @stored
    and (storage > 0 or @outward == @delivered)
}
