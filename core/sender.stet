// The simulation's end of the link, which decides on each tick whether to send an update.

must only panic explicitly

import ./polar { max_force }
import ./predictor { Predictor }
import ./settings { Settings }
import ./vector { Vector }
import ./wire { Message, Update }
import ./zone { Zone }

// A message has no room for a later tick. Make both ends again, with a new session number.
pub type SessionOver = out_of_ticks

SessionOver is Shown {
  fn text(self) -> Text { "the session has used all of its 2^32 ticks" }
}

// It's unique because a copy would send different updates under the same tick.
pub unique type Sender {
  // This may be changed at any time, and the receiver needn't know.
  pub zone: Zone,
  pub readonly ticks: Size = 0,
  settings: Settings,

  // What the receiver is guessing, if it has had every update.
  mirror: Predictor,
} where if mirror.tick is some(last) { last < ticks }

pub fn Sender.new(settings: Settings, zone: Zone = Zone {}) -> Sender {
  Sender { zone, settings, mirror: Predictor.new() }
}

// Takes the simulation's force for the coming tick, and how far the handle moved in the last one.
// Returns a message if there's one to send.
pub fn Sender.tick(edit self, force: Vector, motion: Vector, is_in_contact: Bool) -> Message?
    fails SessionOver {
  // Making or breaking contact always sends an update that says so.
  claim if succeeds { @mirror.is_in_contact == is_in_contact }
  claim if succeeds and is_in_contact != old @mirror.is_in_contact {
    result is some(bytes) and wire.decode(bytes)?.is_in_contact == is_in_contact
  }

  claim fails == (old @ticks >= 1 << 32)

  tick = u32.of(@ticks) else fail :out_of_ticks

  // No force limit is higher than this, so the receiver would cut off the rest anyway.
  wanted = force.limited(max_force)
  is_due = @needs_update(wanted, motion, is_in_contact)
  @ticks += 1
  var message: Message? = none
  if is_due {
    update = Update {
      session: @settings.session,
      tick,
      is_in_contact,
      force: polar.pack(wanted),
      credit: 0,
    }

    @mirror.apply(update)
    message = wire.encode(update)
  }

  @mirror.advance()
  message
}

fn Sender.needs_update(self, force: Vector, motion: Vector, is_in_contact: Bool) -> Bool {
  require force.is_within(max_force)

  @ticks == 0
    or is_in_contact != @mirror.is_in_contact
    or @mirror.age >= @settings.heartbeat()
    or @zone.is_noticeable(force, @mirror.force(), motion, @settings.max_speed)
}
