// Works out the credit that the simulation earns, from its force and the handle's motion.
//
// Cutting a force can make a passive scene, such as a corner, give out energy on every lap. So the
// force is metered twice, and a tick earns no more than it would have under the highest limit.

must only panic explicitly

import ./meter { Meter }
import ./polar { max_force }
import ./settings { ForceSize, Settings }
import ./vector { Vector, cut_work, zero }

pub type Earnings {
  // These meter the force as cut to the force limit, and to the highest one.
  pub readonly meter: Meter,
  pub readonly full_meter: Meter,
  pub readonly last_force: Vector = zero,
}

pub fn Earnings.new() -> Earnings { Earnings { meter: Meter.new(), full_meter: Meter.new() } }

// Counts a tick that ended with `force`, and returns what it earned.
pub fn Earnings.count(
  edit self,
  force: Vector,
  motion: Vector,
  has_contact_changed: Bool,
  settings: Settings,
) -> Int {
  work = @work(force, motion, has_contact_changed, settings.force_limit)
  full_work = @work(force, motion, has_contact_changed, max_force)
  @last_force = force
  min(@meter.count(work, settings.storage), @full_meter.count(full_work, settings.storage))
}

// Returns the simulation's work over the last tick, with its force cut to `limit`. Taking the mean
// of the forces at its two ends is exact for a spring, which would otherwise seem to give back more
// than it took.
pub fn Earnings.work(
  self,
  force: Vector,
  motion: Vector,
  has_contact_changed: Bool,
  limit: ForceSize,
) -> Int {
  (before, after) = (cut_work(@last_force, motion, limit), cut_work(force, motion, limit))

  // A contact may have begun or ended anywhere in the tick, so only the lesser work is certain.
  if has_contact_changed { return min(before, after) }

  // A spring that's pressed to the limit may have got there early, and taken more than the mean.
  if after < 0 and force.reaches(limit) and not @last_force.reaches(limit) {
    return min(before, after)
  }

  (before + after).floor_div(2)
}
