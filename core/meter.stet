// Counts the energy that a force gives to the player. The sender meters the simulation and the
// receiver meters the handle, both with this, so that their readings can be compared.

must only panic explicitly

// The most credit that a message has room for. In nanojoules it's 1.1 MJ.
pub const max_energy = (1 << 50) - 1

pub type Energy = Int where 0 <= it <= max_energy

// More than any force here can do over any motion.
pub const max_work = 1 << 52

pub type Meter {
  // What the player has put in and not had back, as when a spring is pressed.
  pub readonly stored: Energy = 0,
}

pub fn Meter.new() -> Meter { Meter {} }

// Counts one tick's work, which is positive if the force pushed the way that the handle moved, and
// returns what it gave the player apart from what came out of `stored`.
//
// What the player puts in beyond `storage` is forgotten, as heat is. Otherwise an hour of pushing
// through honey would pay for one violent kick.
pub fn Meter.count(edit self, work: Int, storage: Energy) -> Int {
  require -max_work <= work <= max_work

  // Only what was stored comes back free, and no more than `storage` is kept.
  claim result == max(work - old @stored, 0)
  claim @stored == min(max(old @stored - work, 0), storage)

  left = @stored - work
  @stored = left.clamp(0, storage)
  if left < 0 { -left } else { 0 }
}
