// The law that a plain wall earns no credit, and after it the lemmas that prove it.

part of proved

pub type Position = Int where -500_000_000 <= it <= 500_000_000

// Says whether pressing a springy wall to `depth` takes at most `energy`, against a force that's
// cut to `limit`. That's the area under a line that rises to the limit, and is level from there.
spec fn is_pressed_within(energy: Int, stiffness: Int, depth: Int, limit: Int) -> Bool {
  if stiffness * depth <= limit {
    stiffness * depth * depth <= 2 * energy
  } else {
    limit * (2 * stiffness * depth - limit) <= 2 * stiffness * energy
  }
}

// A springy wall earns no credit, wherever in a tick the hand meets it, leaves it or passes the
// force limit. The wall fills all that's below 0. Its energy comes from its stiffness and depth,
// and not from any meter.
pub fn wall_earns_nothing(
  settings: Settings,
  stiffness: ForceSize,
  positions: [Position],
) -> ProofOnly<Bool> {
  proved require every position in positions {
    position >= 0
      or (stiffness * -position <= vector.max_component
        and is_pressed_within(settings.storage, stiffness, -position, settings.force_limit))
  }

  claim if succeeds { result }

  var sender = Sender.new(settings), last: Position = 0
  for position in positions {
    // Nothing has been earned so far, and the sender last saw the wall at `last`.
    invariant has_settings(sender, settings) and sender.credited == settings.opening_credit
    invariant last_force_of(sender) == Vector { x: stiffness * max(-last, 0) }
    invariant mirror_of(sender).is_in_contact == (last < 0)

    // The meter never holds less than the wall does.
    invariant last >= 0
      or is_pressed_within(meter_of(sender).stored, stiffness, -last, settings.force_limit)

    force = Vector { x: stiffness * max(-position, 0) }
    motion = Vector { x: position - last }
    proof cut_is_exact(last_force_of(sender), motion, settings.force_limit)
    proof cut_is_exact(force, motion, settings.force_limit)
    proof meter_keeps_up(stiffness, settings.force_limit, meter_of(sender).stored, -last, -position)
    _ = sender.tick(force, motion, position < 0)
    last = position
  }

  proof_only(sender.credited == settings.opening_credit)
}

proof fn cut_is_exact(force: Vector, motion: Vector, limit: ForceSize) {
  require force.x >= 0, force.y == 0, force.z == 0
  claim force.size() == force.x
  claim cut_work(force, motion, limit) == min(force.x, limit) * motion.x
}

// What's metered on the way from one depth to another leaves enough for the second.
proof fn meter_keeps_up(stiffness: Int, limit: Int, stored: Int, from: Int, to: Int) {
  require stiffness >= 0, limit >= 0, stored >= 0
  require from <= 0 or is_pressed_within(stored, stiffness, from, limit)

  spec first = stiffness * max(from, 0)
  spec second = stiffness * max(to, 0)
  spec before = min(first, limit) * (from - to)
  spec after = min(second, limit) * (from - to)
  spec work = if (from > 0) != (to > 0) or (after < 0 and first < limit <= second) {
    min(before, after)
  } else {
    (before + after).floor_div(2)
  }

  claim work <= stored
  claim to <= 0 or is_pressed_within(stored - work, stiffness, to, limit)

  // It's easier in terms of forces, so each depth and energy is multiplied by the stiffness.
  if stiffness > 0 and to > 0 {
    end = min(second, limit)
    area_is_energy(stored, stiffness, max(from, 0), limit)
    area_is_energy(stored - work, stiffness, to, limit)
    if from <= 0 {
      lemmas.product_grows(from - to, -to, end)
      lemmas.product_grows(work, end * -to, stiffness)
    } else if first < limit <= second {
      lemmas.product_grows(work, after, stiffness)
      lemmas.square_grows(0, limit - first)
    } else {
      lemmas.product_grows(2 * work, before + after, stiffness)
      mean_is_within_area(first, second, limit)
    }

    prove 2 * stiffness * work <= area(first, limit) - area(second, limit)
  }
}

// A wall's energy when it pushes with `force`, times twice its stiffness.
spec fn area(force: Int, limit: Int) -> Int {
  if force <= limit { force * force } else { limit * (2 * force - limit) }
}

// The mean of two cut forces never favors the player, unless the force rose to the limit.
proof fn mean_is_within_area(first: Int, second: Int, limit: Int) {
  require not (first < limit <= second)
  claim (min(first, limit) + min(second, limit)) * (first - second)
    <= area(first, limit) - area(second, limit)
}

proof fn area_is_energy(energy: Int, stiffness: Int, depth: Int, limit: Int) {
  require stiffness > 0, depth >= 0, limit >= 0
  claim is_pressed_within(energy, stiffness, depth, limit)
    == (area(stiffness * depth, limit) <= 2 * stiffness * energy)
  claim area(stiffness * depth, limit) >= 0
}
