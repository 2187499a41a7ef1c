// The receiver's account of energy, and the force that it can pay for.
//
// A force has to be chosen before the motion that it will act over is known. So it's allowed only
// if the balance would cover the worst motion, and the real cost is counted a tick later.

must only panic explicitly

import ./lemmas { product_grows, span_bounds }
import ./meter { Energy, Meter, max_work }
import ./polar { max_force }
import ./press { Press }
import ./settings { ForceSize, Settings }
import ./vector { Vector, zero }

pub type Account { pub readonly credited: Energy = 0, total_delivered: Int = 0, meter: Meter }
  where 0 <= total_delivered <= 2 * max_work

internal fn Account.new() -> Account { Account { meter: Meter.new() } }

// The energy that the handle has given to the player, apart from returning the player's own.
pub fn Account.delivered(self) -> Int { @total_delivered }

// The player's own energy that the handle can still return.
pub fn Account.stored(self) -> Energy { @meter.stored }

// This is negative only after the handle has gone faster than `max_speed`.
pub fn Account.balance(self) -> Int { @credited + @meter.stored - @total_delivered }

// Takes the sender's total, and not an amount to add.
internal fn Account.raise_credit(edit self, total: Energy) { @credited = max(@credited, total) }

// Counts the work that `force` did over `motion`.
internal fn Account.settle(edit self, force: Vector, motion: Vector, settings: Settings) {
  require force.fits(max_force), force == zero or @balance() > 0

  // Only motion beyond `max_speed` can overdraw the account.
  claim if (old self).covers(force, settings.max_speed) {
    @delivered() <= max(old @delivered(), @credited + force.work_beyond(motion, settings.max_speed))
  }

  proof vector.work_is_bounded(force, motion, settings.max_speed)
  @total_delivered += @meter.count(force.dot(motion), settings.storage)
}

// Says whether the balance covers `force` over any motion that's within `speed` on each axis.
internal spec fn Account.covers(self, force: Vector, speed: Int) -> Bool {
  force == zero or force.span() * speed <= @balance()
}

// Says whether the balance is so large that the energy limit has no cause to act on any force.
internal spec fn Account.is_ample(self, motion: Vector, settings: Settings) -> Bool {
  speed = max(settings.max_speed, motion.peak())
  @balance() >= settings.opening_credit / 2 + 2 * settings.force_limit * speed
}

// Returns as much of `force` as can be paid for, given the handle's latest motion.
internal fn Account.affordable(
  self,
  force: Vector,
  motion: Vector,
  press: Press,
  settings: Settings,
) -> Vector {
  require force.fits(max_force)
  claim @covers(result, settings.max_speed)
  claim result.is_part_of(force)
  claim if force.is_within(settings.force_limit) and @is_ample(motion, settings) { result == force }

  balance = @balance()
  if balance <= 0 { return zero }

  // An empty account couldn't push back at all, so it could never absorb energy again, and every
  // wall would be gone for good. So the reserve is left alone, apart from backing a light force
  // that resists a press, which starts to refill the account.
  least = press.share_of(settings.force_limit.ceil_div(64), settings.max_speed)
  spare = max(balance - settings.reserve(), 0)
  eased = force.limited(max(spring_force(spare, settings), least))

  // A handle that's already too fast will probably stay so.
  speed = max(settings.max_speed, motion.peak())
  prove if force.is_within(settings.force_limit) {
    force.span() * speed <= 2 * settings.force_limit * speed
  } by {
    span_bounds(force.x.abs(), force.y.abs(), force.z.abs(), settings.force_limit)
  }

  if eased.span() * speed <= balance { eased } else { eased.scaled(balance / speed, eased.span()) }
}

// Returns the force of a spring that holds this energy. The spring reaches the force limit in four
// ticks at top speed.
//
// Under this cap, a force that's short of energy relaxes as the spring would. A cap that went by
// the handle's speed would switch on and off at each reversal, and make the handle buzz.
fn spring_force(energy: Size, settings: Settings) -> ForceSize {
  full_energy = 2 * settings.force_limit * settings.max_speed
  if energy >= full_energy { return settings.force_limit }
  (energy * settings.force_limit / (2 * settings.max_speed)).isqrt()
}
