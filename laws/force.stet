// Laws about when the force is gone.

part of proved

// Whatever state a receiver is in, its force is zero by the timeout and stays so, until it accepts
// a message. Before each tick it may be given bytes that it doesn't accept.
pub fn force_after_silence(edit receiver: Receiver, ticks: [(List<u8>, Vector)]) -> Vector? {
  claim if ticks.size >= old receiver.settings.timeout and result is some(last) { last == zero }

  var force = zero
  for at, (bytes, motion) in ticks {
    invariant receiver.quiet_ticks() >= at
    invariant at < receiver.settings.timeout or force == zero

    if receiver.receive(bytes) == :accepted { return none }
    force = receiver.tick(motion).force
  }

  force
}

// Says whether a message that comes `ticks` after another has lost `timeout` or more on the way.
spec fn is_held_up(message: [u8], other: [u8], ticks: Int, timeout: Int) -> Bool {
  wire.decode(message) is some(update)
    and wire.decode(other) is some(earlier)
    and ticks - (Int(update.tick) - earlier.tick) >= timeout
}

// Whatever state a receiver was in before its last good message, a late one doesn't make it push
// once it has gone limp, and nor do any number that arrive together.
pub fn force_after_late_messages(
  edit receiver: Receiver,
  last_good: Message,
  silence: [Vector],
  late: [Message],
  motion: Vector,
) -> Vector? {
  spec timeout = old receiver.settings.timeout
  spec are_late = every message in late { is_held_up(message, last_good, silence.size, timeout) }
  claim if silence.size >= timeout and are_late and result is some(force) { force == zero }

  if receiver.receive(last_good) != :accepted { return none }
  spec last_tick = predictor_of(receiver).tick
  for at, moved in silence {
    // The good message ended any run, and ticks alone don't begin one.
    invariant receiver.quiet_ticks() == at and predictor_of(receiver).tick == last_tick
    invariant late_run_of(receiver) is none

    _ = receiver.tick(moved)
  }

  for message in late {
    // No time passes, so a run can begin but can't grow long.
    invariant if are_late {
      receiver.quiet_ticks() == silence.size
        and predictor_of(receiver).tick == last_tick
        and if late_run_of(receiver) is some(run) { run.began_at == silence.size }
    }

    _ = receiver.receive(message)
  }

  receiver.tick(motion).force
}

spec fn brings_no_force(message: [u8]) -> Bool {
  if wire.decode(message) is some(update) { update.force.unpack() == zero } else { true }
}

// Whatever state a receiver is in, once it's told that the force is zero, it lets go within one
// blend however often that's repeated, unless the rate limit holds it back and says so.
pub fn command_after_letting_go(
  edit receiver: Receiver,
  first: Message,
  ticks: [(List<u8>, Vector)],
) -> Command? {
  proved require brings_no_force(first), every (bytes, _) in ticks { brings_no_force(bytes) }
  proved require ticks.size == min(receiver.settings.blend_ticks, receiver.settings.timeout / 4)
  claim if result is some(last) { last.force == zero or last.limits.change }

  if receiver.receive(first) != :accepted { return none }
  var command: Command? = none
  for at, (bytes, motion) in ticks {
    // The guess stays at zero, so nothing starts the blend again.
    invariant predictor_of(receiver).latest == zero and predictor_of(receiver).is_level()
    invariant receiver.quiet_ticks() <= at <= blend_age_of(receiver)
    invariant if at == ticks.size and command is some(last) {
      last.force == zero or last.limits.change
    }

    _ = receiver.receive(bytes)
    command = receiver.tick(motion)
  }

  command
}
