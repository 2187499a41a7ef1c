// The settings that most tests start from, and values that are drawn at random.

import deadband { Limits, Settings, Vector }
import random

pub const usual = Settings { force_limit: 8000, max_speed: 1000 }

pub fn blend_of(settings: Settings) -> Int { min(settings.blend_ticks, settings.timeout / 4) }

pub fn flags(limits: Limits) -> [Bool; 5] {
  [limits.force, limits.change, limits.energy, limits.speed, limits.silence]
}

pub fn any_vector(edit rng: random.Rng, top: Int) -> Vector {
  Vector { x: rng.between(-top, top), y: rng.between(-top, top), z: rng.between(-top, top) }
}

// Small values and large ones are equally likely.
pub fn any_scale(edit rng: random.Rng, bits: Int) -> Int {
  rng.between(1, 1 << rng.between(0, bits))
}

// Draws forces, speeds and energies of every size, with no repeats and no allowance.
pub fn any_settings(edit rng: random.Rng) -> Settings {
  force_limit = any_scale(edit rng, 19)
  max_speed = any_scale(edit rng, 19)
  Settings {
    force_limit,
    max_speed,
    timeout: 3 + any_scale(edit rng, 7),
    opening_credit: force_limit * max_speed * rng.below(12),
    storage: force_limit * max_speed * rng.below(3) * rng.below(30),
    blend_ticks: any_scale(edit rng, 3),
    max_change: any_scale(edit rng, 20),
    spacing: rng.below(2) * any_scale(edit rng, 5),
  }
}
