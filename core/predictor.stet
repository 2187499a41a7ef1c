// Guesses the force between updates, by carrying on the line through the last two.
//
// Both ends run one of these on the same updates, so the sender knows what the receiver will guess,
// and a force that's rising steadily needs no more messages than one that's still. Each update
// brings both ends of its line, so the guess doesn't depend on which earlier ones arrived.

must only panic explicitly

import ./polar { max_unpacked }
import ./vector { Vector, zero }
import ./wire { Update }

// A guess stays within half of the latest force, so it's less than twice the largest.
pub const max_predicted = 2 * max_unpacked

// Counts of ticks stop here, after two million years at 1 kHz. Every trend, blend and fade is over
// long before. A run of late messages can't grow after a silence that long, so it isn't believed.
pub const max_ticks = 1 << 56

pub type Predictor {
  // The sender's tick for the latest update, or none before the first.
  pub readonly tick: u32? = none,
  pub readonly is_in_contact: Bool = false,

  // The ticks that have passed at this end since the latest update.
  pub readonly age: Size = 0,

  // The force that the latest update brought.
  pub readonly latest: Vector = zero,

  // The guess moves by `trend` over `span` ticks, and then holds.
  trend: Vector = zero,
  span: Int = 1,
  max_drift: Int = 0,
} where latest.fits(max_unpacked), 1 <= span <= 1 << 33, 0 <= max_drift <= max_unpacked

pub fn Predictor.new() -> Predictor { Predictor {} }

// Says whether an update from this tick would be newer than all so far.
pub fn Predictor.is_before(self, tick: u32) -> Bool {
  if @tick is some(last) { last < tick } else { true }
}

// Returns how many more ticks this end has counted than the sender, from the latest update to one
// from this tick. The first has nothing to lag behind.
pub fn Predictor.lag(self, tick: u32) -> Int {
  if @tick is some(last) { @age - (Int(tick) - last) } else { 0 }
}

pub fn Predictor.from(update: Update) -> Predictor {
  (force, previous) = (update.force.unpack(), update.previous)
  held = Predictor {
    tick: update.tick,
    is_in_contact: update.is_in_contact,
    latest: force,
    max_drift: force.size() / 2,
  }

  // The forces on either side of a contact don't lie on one line.
  if previous.gap == 0 or previous.is_in_contact != update.is_in_contact { return held }

  // A slope that was measured over a short gap is mostly noise, so it's followed only for twice as
  // long as it was seen.
  change = force.minus(previous.force.unpack())
  Predictor { ..held, trend: change.plus(change), span: 2 * Int(previous.gap) }
}

// Says whether the guess stays at the latest force.
pub spec fn Predictor.is_level(self) -> Bool { @trend == zero or @max_drift == 0 }

pub spec fn Predictor.advanced(self) -> Predictor {
  Predictor { ..self, age: min(@age + 1, max_ticks) }
}

pub fn Predictor.advance(edit self) { @age = min(@age + 1, max_ticks) }

// The guess never strays by more than half of the latest force. So when the update that ends a push
// is lost, a wall doesn't start to pull.
pub fn Predictor.force(self) -> Vector {
  claim result.fits(max_predicted)

  drift = @trend.scaled(min(@age, @span), @span)
  @latest.plus(drift.limited(@max_drift))
}
