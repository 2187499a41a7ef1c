// The handle's end of the link, which turns occasional updates into a force for every tick.

part receiver_rules

must only panic explicitly

import ./account { Account }
import ./blend { Blend }
import ./lateness { LateRun }
import ./polar { max_force }
import ./predictor { Predictor, max_ticks }
import ./press { Press }
import ./record { Limits, Override, Record, Seen }
import ./report { Report, ReportMessage }
import ./reporter { Reporter }
import ./settings { Settings }
import ./vector { Vector, zero }
import ./wire

// What became of a message. Only one that's accepted takes effect, or counts as a sign of life.
pub type Receipt = accepted | stale | other_session | malformed | late

pub data Command {
  // The force to apply until the next tick.
  force: Vector,

  // The guess at the simulation's force, before any blending or limit.
  wanted: Vector,

  // What the latest update said, or false once messages have stopped.
  is_in_contact: Bool,
  limits: Limits,
}

pub unique type Receiver {
  pub readonly account: Account,
  pub readonly ticks: Size = 0,
  pub readonly settings: Settings,
  predictor: Predictor,
  blend: Blend,
  press: Press,
  record: Record,
  reporter: Reporter,

  // The latest command, which the handle is applying now.
  pub readonly applied: Vector = zero,

  // The late messages since the last one accepted, until there have been enough to believe.
  late_run: LateRun? = none,
} where applied.fits(max_force)
  claim if @late_run is some(run) { not run.is_believed(@settings) }
  claim @blend.age >= @predictor.age
  claim @account.covers(@applied, @settings.max_speed)
  claim @applied.is_within(@settings.force_limit)

pub fn Receiver.new(settings: Settings) -> Receiver {
  Receiver {
    account: Account.new(),
    settings,
    predictor: Predictor.new(),
    blend: Blend.new(),
    press: Press.new(),
    record: Record.new(),
    reporter: Reporter.new(),
  }
}

// Returns the ticks since a message was last accepted, or since the start if none has been.
pub fn Receiver.quiet_ticks(self) -> Size { @predictor.age }

// These describe the private state, for the laws in proved.stet. Methods would be public.
pub spec fn predictor_of(receiver: Receiver) -> Predictor { receiver.predictor }

pub spec fn overrides_of(receiver: Receiver) -> [Override] { receiver.record.listed() }

pub spec fn seen_in(command: Command) -> Seen {
  Seen { limits: command.limits, error: command.wanted.distance(command.force) }
}

pub spec fn late_run_of(receiver: Receiver) -> LateRun? { receiver.late_run }

pub spec fn blend_age_of(receiver: Receiver) -> Int { receiver.blend.age }

pub spec fn is_recovering(receiver: Receiver) -> Bool { receiver.blend.recovery > 0 }

pub spec fn unreported_of(receiver: Receiver) -> (Int, Limits) {
  (receiver.reporter.unreported_ticks, receiver.reporter.unreported_limits)
}

// Takes one message from the link. Call it for each that has arrived, and then call `tick`.
pub fn Receiver.receive(edit self, message: [u8]) -> Receipt {
  claim never allocates
  claim if result is not :accepted | :late { identical(self, old self) }
  claim if result == :late {
    identical(self, Receiver { ..old self, late_run: @late_run })
  }

  claim @account.credited <= max(old @account.credited, wire.credit_in(message))

  // A good message that's newer than the last one accepted is accepted too, or else late.
  claim (result is :accepted | :late)
    == (wire.decode(message) is some(good)
      and good.session == @settings.session
      and (if old @predictor.tick is some(last) { last < good.tick } else { true }))

  // It's late just if it has lost the timeout on the way, and doesn't end a long enough run.
  spec now = old @quiet_ticks()
  claim if result is :accepted | :late and wire.decode(message) is some(good) {
    is_held_up =
      old @predictor.tick is some(last) and now - (Int(good.tick) - last) >= @settings.timeout
    ends_run = old @late_run is some(run)
      and good.tick > run.newest_tick
      and now - run.newest_at < @settings.timeout
      and now - run.began_at >= @settings.timeout / 2
    (result == :late) == (is_held_up and not ends_run)
  }

  // All of an accepted message takes effect.
  claim if result == :accepted and wire.decode(message) is some(good) {
    @quiet_ticks() == 0
      and @late_run is none
      and @account.credited == max(old @account.credited, good.credit)
      and identical(@predictor, Predictor.from(good))
      and @predictor.tick == good.tick
      and @predictor.is_in_contact == good.is_in_contact
      and @predictor.force() == good.force.unpack()
  }

  // It starts a blend just if its force isn't the guess, or it ends a silence.
  claim if result == :accepted {
    is_news = @predictor.force() != (old @predictor).force() or now > @settings.timeout / 2
    @blend.age == if is_news { 0 } else { old @blend.age }
  }

  update = wire.decode(message) else return :malformed
  if update.session != @settings.session { return :other_session }
  if not @predictor.is_before(update.tick) { return :stale }
  if @predictor.lag(update.tick) >= @settings.timeout {
    run = lateness.run_after(@late_run, update.tick, @predictor.age, @settings)
    if not run.is_believed(@settings) {
      @late_run = run
      return :late
    }
  }

  // This asks about the latest command, which was made a tick ago. An update that comes just before
  // the first silent one has no fade to undo.
  ends_silence = @is_silent_after(@quiet_ticks() - 1)

  // If a repeat started the blend again, the force would trail off long after the hand let go.
  next = Predictor.from(update)
  if ends_silence or next.latest != @predictor.force() { @blend.restart() }

  @late_run = none
  @predictor = next
  @account.raise_credit(update.credit)
  :accepted
}

// Takes how far the handle moved in the last tick, and returns the force for the coming one. Call
// it on every tick, whether or not a message came.
pub fn Receiver.tick(edit self, motion: Vector) -> Command {
  claim never allocates

  // The limits on energy, force and time.
  claim if motion.fits(@settings.max_speed) {
    @account.delivered() <= max(old @account.delivered(), @account.credited)
  }

  claim result.force.x * result.force.x
      + result.force.y * result.force.y
      + result.force.z * result.force.z
    <= @settings.force_limit * @settings.force_limit
  claim if @quiet_ticks() >= @settings.timeout { result.force == zero }

  // These are spelled out in receiver_rules.stet.
  claim counts_work(old self, self, motion)
  claim bounds_debt(old self, self, motion, result)
  claim counts_tick(old self, self)
  claim tells_guess(old self, self, result)
  claim names_with_cause(old self, self, motion, result)
  claim reaches_guess(old self, result)
  claim nears_guess(old self, result)
  claim keeps_within_guess(old self, result)
  claim is_smooth(old self, result)
  claim is_recorded(old self, self, result)
  claim is_reported(old self, self, result)

  wanted = @predictor.force()
  is_silent = @is_silent_after(@quiet_ticks())
  plan = if is_silent { @plan_fade() } else { @plan_step(wanted) }
  var limits = @apply(plan, motion)
  limits.speed = not motion.fits(@settings.max_speed)
  limits.silence = is_silent or @blend.recovery > 0

  if not limits.is_clear() { @record.note(@ticks, limits, wanted.minus(@applied).size()) }
  @note_for_report(limits)
  is_in_contact = @predictor.is_in_contact and not is_silent
  @advance(is_silent)
  Command { force: @applied, wanted, is_in_contact, limits }
}

// Returns the report that the latest tick made, if it made one, for you to carry to the sender.
// Call it after every tick, since the next one drops it.
pub fn Receiver.report(self) -> ReportMessage? {
  claim never allocates
  claim if result is some(bytes) {
    @reporter.due is some(made) and report.decode(bytes) == made
  } else {
    @reporter.due is none
  }

  report.encode(try @reporter.due)
}

// Returns where limits overrode fidelity since the last call, oldest first. A run that's still
// going carries on in a new entry. This is the only call that allocates.
pub fn Receiver.take_overrides(edit self) -> List<Override> { @record.take_all() }

// Says whether a command that's made after this many quiet ticks is part of a silence.
fn Receiver.is_silent_after(self, quiet_ticks: Int) -> Bool { quiet_ticks >= @settings.patience() }

// The next force, before the energy limit has acted on it.
data Plan {
  force: Vector,
  limits: Limits = Limits {},

  // Where the step would have ended without the rate limit.
  unslowed: Vector,
}

// Plans the next force on a straight line that reaches zero at the timeout.
fn Receiver.plan_fade(self) -> Plan {
  claim result.force.is_part_of(@applied)
  claim result.force.is_on_way(@applied, zero, max(@settings.timeout - @quiet_ticks(), 1))

  ticks_left = max(@settings.timeout - @quiet_ticks(), 1)
  force = @applied.scaled(ticks_left - 1, ticks_left)
  Plan { force, unslowed: force }
}

// Plans the blend's next step toward `wanted`, under the force limit and the rate limit.
fn Receiver.plan_step(edit self, wanted: Vector) -> Plan {
  // The step that ends a blend goes all the way, unless the rate limit or a return slows it.
  claim if @blend.age + 1 >= @settings.blend()
      and @blend.recovery == 0
      and not result.limits.change {
    result.force == wanted.limited(@settings.force_limit)
      and result.limits.force == not wanted.is_within(@settings.force_limit)
  }

  target = wanted.limited(@settings.force_limit)
  whole_step = @blend.step(@applied, target, @settings)
  step = whole_step.limited(@settings.max_change)
  end = @applied.plus(step)
  proof vector.part_is_shorter(whole_step, target.minus(@applied))
  proof vector.limiting_is_gentle(@applied, end, @settings.force_limit, @settings.max_change)

  // The last force and the target are within the limit, but rounding can leave a step between them
  // just outside.
  force = end.limited(@settings.force_limit)
  Plan {
    force,
    limits: Limits { force: target != wanted or force != end, change: step != whole_step },
    unslowed: @applied.plus(whole_step),
  }
}

// Counts the last command's work, and applies as much of the plan as the account can then pay for.
// Returns the limits that shaped that force.
fn Receiver.apply(edit self, plan: Plan, motion: Vector) -> Limits {
  // As a `proved require`, this would keep a user's program from proving `must not panic`.
  require plan.force.is_within(@settings.force_limit)

  @account.settle(@applied, motion, @settings)
  @press.follow(plan.force, motion, @settings.max_speed)
  force = @account.affordable(plan.force, motion, @press, @settings)

  // Energy only shortens the force, so it stays within the limit.
  proof vector.part_is_shorter(force, plan.force)
  @applied = force
  if force == plan.force { return plan.limits }

  // If the whole step would have been cut to the same force, its size isn't what held it back.
  var limits = Limits { ..plan.limits, energy: true }
  if limits.change {
    unslowed = plan.unslowed.limited(@settings.force_limit)
    limits.change = @account.affordable(unslowed, motion, @press, @settings) != force
  }

  limits
}

fn Receiver.note_for_report(edit self, limits: Limits) {
  latest = Report {
    session: @settings.session,
    tick: @ticks,
    update: @predictor.tick,
    spent: @account.delivered() - @account.stored(),
    limits,
  }

  // The age is 0 on the first tick, and on any tick before which an update was accepted.
  @reporter.note(latest, @predictor.age == 0, @settings)
}

fn Receiver.advance(edit self, is_silent: Bool) {
  @blend.advance(is_silent, @settings)
  @predictor.advance()
  @ticks = min(@ticks + 1, max_ticks)
}
