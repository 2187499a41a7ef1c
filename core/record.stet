// Where limits overrode fidelity.

must only panic explicitly

// The limits that acted on one tick. Several can act at once.
pub data Limits {
  // The force was cut to `force_limit`.
  force: Bool = false,

  // The force would have changed by more than `max_change`.
  change: Bool = false,

  // The force was cut to what the energy account could pay for.
  energy: Bool = false,

  // The handle had gone faster than `max_speed`, so the account may have been overdrawn.
  speed: Bool = false,

  // Messages had stopped, so the force was fading or gone.
  silence: Bool = false,
}

pub fn Limits.is_clear(self) -> Bool { self == Limits {} }
