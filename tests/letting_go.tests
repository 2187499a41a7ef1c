// How soon the force goes when the player lets go, through the public calls alone.

import deadband { Settings, Vector }
import random
import ./helpers/common { any_scale, any_vector, blend_of, usual }
import ./helpers/link { Link }

test "a long blend is over by the next heartbeat" {
  var link = Link.new(Settings { ..usual, blend_ticks: 100 })
  link.hold(Vector { x: 3000 }, 1000)
  for tick in 1000..1600 {
    force = link.tick(Vector {}, Vector {}, false).force
    expect if tick < 1024 { force.x > 0 } else { force == Vector {} }
  }
}

test "letting go takes just the blend's ticks or the heartbeat's, whichever is fewer" (seed: u64) {
  var rng = random.new(seed)
  settings = Settings {
    ..usual,
    timeout: 3 + any_scale(edit rng, 10),
    blend_ticks: any_scale(edit rng, each(8, 32)),
    max_change: 8000,
  }

  var link = Link.new(settings)
  force = Vector { ..any_vector(edit rng, 3000), z: rng.between(1000, 3000) }
  link.hold(force, 300 + rng.below(300))
  for ticks in 1..600 {
    is_limp = link.tick(Vector {}, Vector {}, false).force == Vector {}
    expect is_limp == (ticks >= blend_of(settings))
  }
}

test "letting go takes effect at once, even while the force is coming back from a silence" {
  var link = Link.new(Settings { ..usual, timeout: 1000 })
  for tick in 0..2250 {
    link.carries_updates = not (250 <= tick < 2000)
    _ = link.tick(Vector { x: 4000 })
  }

  expect link.receiver.applied.x > 1500
  for _ in 0..usual.blend_ticks { _ = link.tick(Vector {}, Vector {}, false) }
  expect link.receiver.applied == Vector {}
}

test "letting go takes no longer with repeats that no report answers" {
  (blend_ticks, repeat_after, limp_from) = each((25, 4, 1024), (3, 1, 1006))
  var link = Link.new(Settings { ..usual, blend_ticks, repeat_after: each(0, repeat_after) })
  link.hold(Vector { x: 6000 }, 1000)
  for tick in 1000..1300 {
    force = link.tick(Vector {}, Vector {}, false).force
    expect if tick < limp_from { force.x > 0 } else { force == Vector {} }
  }
}

test "repeats change no command after letting go, whatever is lost or left pushing" (seed: u64) {
  var rng = random.new(seed)
  settings = Settings {
    ..usual,
    timeout: 3 + any_scale(edit rng, 8),
    blend_ticks: any_scale(edit rng, 7),
    max_change: 30 + any_scale(edit rng, 13),
    spacing: rng.below(2) * any_scale(edit rng, 5),
  }

  var plain = Link.new(settings)
  var repeating = Link.new(Settings { ..settings, repeat_after: any_scale(edit rng, 6) })
  (push, weight) = (any_vector(edit rng, 6000), any_vector(edit rng, each(0, 500)))
  for tick in 0..900 {
    // Once the hand has let go, some repeats are lost, but too few to make a silence.
    is_touching = tick < 500
    repeating.carries_updates =
      tick <= 500 or repeating.receiver.quiet_ticks() >= settings.timeout / 4 or rng.chance(0.7)

    force = if is_touching { push } else { weight }
    command = repeating.tick(force, Vector {}, is_touching)
    expect command == plain.tick(force, Vector {}, is_touching) or is_touching
  }
}

test "a drop to a small force isn't letting go, so the first repeat starts the blend again" {
  (repeat_after, last_above) = each((0, 1033), (4, 1037), (20, 1053))
  var link = Link.new(Settings { ..usual, blend_ticks: 25, repeat_after })
  link.hold(Vector { x: 6000 }, 1010)
  link.hold(Vector { x: 30 }, 500)
  expect link.commands.find_last_where(command => command.force.x > 30) == last_above
  expect link.commands[1010..].all(command => command.limits.is_clear())
}
