// What `Receiver.tick` claims, beyond the three limits that it states itself. Each rule compares
// the receiver `before` a tick with the one `after` it. They work out when a silence begins and a
// blend ends for themselves, and don't ask the code, so that one slip can't change both.

part of receiver

spec fn is_silent(before: Receiver) -> Bool { before.quiet_ticks() >= before.settings.timeout / 2 }

// The guess, cut to the force limit.
spec fn goal_of(before: Receiver) -> Vector {
  before.predictor.force().limited(before.settings.force_limit)
}

// The ticks that the blend has left, with this one. No blend outlasts a heartbeat.
spec fn blend_left(before: Receiver) -> Int {
  min(before.settings.blend_ticks, before.settings.timeout / 4) - before.blend.age
}

// The account counts the last command's work.
spec fn counts_work(before: Receiver, after: Receiver, motion: Vector) -> Bool {
  (work, stored) = (before.applied.dot(motion), before.account.stored())
  after.account.delivered() == before.account.delivered() + max(work - stored, 0)
    and after.account.stored() == min(max(stored - work, 0), after.settings.storage)
}

// A handle that's too fast can overdraw by what its extra distance was worth, and then gets
// nothing.
spec fn bounds_debt(before: Receiver, after: Receiver, motion: Vector, command: Command) -> Bool {
  overdraft = before.applied.work_beyond(motion, before.settings.max_speed)
  after.account.delivered() <= max(before.account.delivered(), after.account.credited + overdraft)
    and if after.account.balance() <= 0 { command.force == zero }
}

// The guess and the blend each grow a tick older, and a silence adds a tick to the return from it.
spec fn counts_tick(before: Receiver, after: Receiver) -> Bool {
  identical(after.predictor, before.predictor.advanced())
    and after.blend.age == min(before.blend.age + 1, max_ticks)
    and after.blend.recovery
      == if is_silent(before) {
        min(before.blend.recovery + 1, after.settings.timeout / 2)
      } else {
        max(before.blend.recovery - 1, 0)
      }
}

// The command tells of the guess, and of contact unless there's a silence.
spec fn tells_guess(before: Receiver, after: Receiver, command: Command) -> Bool {
  command.wanted == before.predictor.force()
    and command.is_in_contact == (after.predictor.is_in_contact and not is_silent(before))
}

// Speed and silence are named just when they apply, and no other limit is named without cause.
spec fn names_with_cause(
  before: Receiver,
  after: Receiver,
  motion: Vector,
  command: Command,
) -> Bool {
  (limits, settings) = (command.limits, after.settings)
  limits.speed == (not motion.fits(settings.max_speed))
    and limits.silence == (is_silent(before) or before.blend.recovery > 0)
    and (if limits.energy { not after.account.is_ample(motion, settings) })
    and (if limits.change {
      not goal_of(before).is_near(before.applied, settings.max_change)
    })
    and if limits.force and not limits.energy {
      not command.wanted.is_within(settings.force_limit)
        or not command.force.is_near(zero, settings.force_limit - 3)
    }
}

// Says whether only the force limit and the blend can be holding a command back.
spec fn is_free(command: Command) -> Bool {
  not (command.limits.energy or command.limits.change or command.limits.silence)
}

// Once the blend has ended, a free command is the guess, cut to the force limit.
spec fn reaches_guess(before: Receiver, command: Command) -> Bool {
  if is_free(command) and blend_left(before) <= 1 {
    command.force == goal_of(before)
      and command.limits.force == not command.wanted.is_within(before.settings.force_limit)
  }
}

// During a blend, a free command is on its way to the guess, and never stands still.
spec fn nears_guess(before: Receiver, command: Command) -> Bool {
  if is_free(command) and blend_left(before) > 1 and not command.limits.force {
    command.force.is_on_way(before.applied, command.wanted, blend_left(before))
  }
}

// While messages are coming, only the blend or the rate limit can keep up a push that's harder than
// the guess, or against it.
spec fn keeps_within_guess(before: Receiver, command: Command) -> Bool {
  is_silent(before)
    or command.limits.change
    or blend_left(before) > 1
    or command.force.is_part_of(goal_of(before))
}

// Only energy or a fade can make the force jump. A fade only weakens it, along a straight line.
spec fn is_smooth(before: Receiver, command: Command) -> Bool {
  (force, limits, settings) = (command.force, command.limits, before.settings)
  if is_silent(before) {
    ticks_left = max(settings.timeout - before.quiet_ticks(), 1)
    force.is_part_of(before.applied)
      and (limits.energy or force.is_on_way(before.applied, zero, ticks_left))
  } else {
    limits.energy
      or force.is_near(before.applied, settings.max_change + if limits.force { 3 } else { 0 })
  }
}

// Whatever the command names goes in the record.
spec fn is_recorded(before: Receiver, after: Receiver, command: Command) -> Bool {
  if command.limits == Limits {} { return after.record.listed() == before.record.listed() }
  if every entry in before.record.listed() { entry.first_tick <= before.ticks } {
    record.is_noted(before.record.listed(), after.record.listed(), before.ticks, seen_in(command))
  }
}

// Whatever the command names goes in the next report too, which is this tick's if one is due.
spec fn is_reported(before: Receiver, after: Receiver, command: Command) -> Bool {
  ticks = before.reporter.unreported_ticks + 1
  limits = before.reporter.unreported_limits.union(command.limits)
  is_due = before.quiet_ticks() == 0 or ticks >= before.settings.timeout / 4
  if after.reporter.due is some(made) {
    is_due
      and made.session == after.settings.session
      and made.tick == before.ticks
      and made.update == after.predictor.tick
      and made.spent == after.account.delivered() - after.account.stored()
      and made.limits == limits
      and after.reporter.unreported_ticks == 0
      and after.reporter.unreported_limits == Limits {}
  } else {
    not is_due
      and after.reporter.unreported_ticks == ticks
      and after.reporter.unreported_limits == limits
  }
}
