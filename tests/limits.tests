// How limits change a command, and how they're named and recorded, through the public calls alone.

import deadband { Command, ForceSize, Limits, Message, Receiver, Settings, Vector }
import random
import ./helpers/common { any_settings, blend_of, flags, usual }
import ./helpers/link { Link }
import ./helpers/rough { Step, rough_session }
import ./helpers/vectors { distance, exact, peak, rounding, span }

test "any bytes, settings and motions keep within the force limit" (
  settings: Settings,
  inputs: List<(Message, Vector)>,
) {
  var receiver = Receiver.new(Settings { ..settings, session: 0 })
  for (bytes, motion) in inputs {
    var message = bytes
    message[0] = 0
    _ = receiver.receive(message)
    expect distance(receiver.tick(motion).force, Vector {}) <= F64(settings.force_limit)
  }
}

test "any simulated force that's well over any force limit names it" (
  force: Vector,
  limit: ForceSize,
) {
  force_limit = each(limit, 1_000_000 - limit)
  var link = Link.new(Settings { ..usual, force_limit })
  command = link.tick(force)

  // Packing may move a force by 0.6% and a unit and a half.
  size = distance(force, Vector {})
  if size * 0.994 - 1.5 > F64(force_limit) { expect command.limits.force }
  if size * 1.006 + 1.5 < F64(force_limit) { expect not command.limits.force }
}

test "commands are smooth and faithful, except where they name a limit" (seed: u64) {
  var rng = random.new(seed)
  settings = any_settings(edit rng)
  var receiver = Receiver.new(settings), last = Vector {}
  for step in rough_session(edit rng, edit receiver, settings) {
    command = step.command
    if step.quiet_ticks > settings.timeout / 2 {
      expect distance(command.force, Vector {}) <= distance(last, Vector {})
    } else if not command.limits.energy {
      // Cutting a step to the force limit can round each axis by one more.
      slack = if command.limits.force { 3.0 } else { 0.0 }
      expect distance(command.force, last) <= F64(settings.max_change) + slack
    }

    if command.limits == Limits {} and step.blended_ticks >= blend_of(settings) {
      expect command.force == command.wanted
    }

    last = command.force
  }
}

// The energy limit allows what NOTES.md says it does, and cuts a force no further than to that.
fn check_energy_limit(step: Step, settings: Settings) {
  force = step.command.force
  balance = step.account.balance()
  spare = max(balance - settings.opening_credit / 2, 0)
  spring = (F64(spare) * F64(settings.force_limit) / F64(2 * settings.max_speed)).sqrt()
  speed = max(settings.max_speed, peak(step.motion))
  expect exact(force).size() <= max(spring, F64(settings.force_limit.ceil_div(64)))
  if step.command.limits.energy {
    expect spare < 2 * settings.force_limit * speed
    expect exact(force).size() > spring - 4.0 or (span(force) + 4) * speed > balance
  }
}

test "a limit is named only with cause, and takes no more than it must" (seed: u64) {
  var rng = random.new(seed)
  settings = any_settings(edit rng)
  var receiver = Receiver.new(settings), last = exact(Vector {}), recovery = 0
  for step in rough_session(edit rng, edit receiver, settings, jerk_chance: 0.01) {
    Command { force, wanted, limits, .. } = step.command
    age = step.quiet_ticks - 1
    has_stopped = age >= settings.timeout / 2
    expect limits.silence == (has_stopped or recovery > 0)

    ideal = if has_stopped {
      expect not limits.force and not limits.change
      last.times(1.0 - 1.0 / F64(max(settings.timeout - age, 1)))
    } else {
      goal = exact(wanted).cut_to(settings.force_limit)
      kept = last.shared_with(goal)
      blend_left = blend_of(settings) - step.blended_ticks + 1
      release = kept.minus(last).times(1.0 / F64(max(blend_left, 1)))
      growth = goal.minus(kept).times(1.0 / F64(max(blend_left, recovery + 1)))
      share = release.plus(growth)
      over = share.size() - F64(settings.max_change)
      expect if limits.change { over > -3.0 } else { over < 5.0 or limits.energy }

      next = last.plus(share.cut_to(settings.max_change))
      if exact(wanted).size() > F64(settings.force_limit) {
        expect limits.force
      } else {
        expect not limits.force or next.size() > F64(settings.force_limit) - rounding
      }

      next
    }

    check_energy_limit(step, settings)
    if limits.energy {
      // It's shorter, in the same direction.
      expect exact(force).minus(ideal).size() < ideal.size() - exact(force).size() + 3.0 * rounding
    } else {
      expect exact(force).minus(ideal).size() < rounding
    }

    recovery = (recovery + if has_stopped { 1 } else { -1 }).clamp(0, settings.timeout / 2)
    last = exact(force)
  }
}

test "the record has every tick on which a limit acted, and no other" (seed: u64) {
  var rng = random.new(seed)
  settings = any_settings(edit rng)
  var receiver = Receiver.new(settings)
  steps = rough_session(edit rng, edit receiver, settings, jerk_chance: each(0.0, 0.2))
  entries = receiver.take_overrides()
  for tick, step in steps {
    command = step.command
    entry = entries.first_where(entry => entry.first_tick <= tick <= entry.last_tick) else {
      expect command.limits == Limits {}
      continue
    }

    if not entry.is_merged {
      expect entry.limits == command.limits and command.limits != Limits {}
    }

    if command.limits != Limits {} {
      expect distance(command.force, command.wanted) < F64(entry.worst_error + 1)
      for at, is_named in flags(command.limits) { expect flags(entry.limits)[at] or not is_named }
    }
  }
}

test "the highest force limit is recorded when it acts, as any other is" {
  var link = Link.new(Settings { force_limit: 1_000_000, max_speed: 1, max_change: 2_000_000 })
  link.hold(Vector { x: 5_000_000 }, 5)
  expect link.receiver.take_overrides().map(entry => entry.limits) == [Limits { force: true }]
  expect link.receiver.applied == Vector { x: 1_000_000 }
}
