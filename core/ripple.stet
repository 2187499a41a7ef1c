// Tells when the guess shouldn't follow a line, because the force is only rippling.
//
// Two updates can't tell a ripple from a slow ramp. So the line through a small change is trusted
// until it takes the guess out of a zone that the latest force is still inside. Such lines are then
// left out for a heartbeat's ticks, and not just once, or each repeat would bring one to correct.

must only panic explicitly

import ./settings { Settings }

pub type Ripple {
  // Whether the latest update's change was small, which means inside the zone.
  pub readonly was_small_change: Bool = false,

  // Before this tick, a small change is taken for a ripple, and not for a slope.
  pub readonly until: Size = 0,
}

pub fn Ripple.new() -> Ripple { Ripple {} }

// Takes note of the update on `tick`, and of whether it corrects the line through a small change.
pub fn Ripple.note_update(
  edit self,
  tick: u32,
  is_small: Bool,
  has_misled: Bool,
  settings: Settings,
) {
  if has_misled { @until = tick + settings.heartbeat() }
  @was_small_change = is_small
}

// Says whether the update that was just noted, on `tick`, is part of a ripple.
pub fn Ripple.includes(self, tick: u32) -> Bool { @was_small_change and tick < @until }
