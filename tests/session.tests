// Whole sessions, through the public calls alone. Each rule is checked from what goes in and comes
// out. Where a rule turns on the exact guess, a second receiver is asked for it.

import deadband { Command, ForceSize, Limits, Message, Receiver, Sender, Settings, Vector, Zone }
import random
import ./helpers/common { any_scale, any_settings, any_vector, blend_of, flags, usual }
import ./helpers/link { Link }
import ./helpers/rough { Arrival, Door, Scene, Step, ask_receiver_for_guess, rough_session }
import ./helpers/vectors { Ideal, distance, exact, peak, rounding, span }

test "commands are smooth and faithful, except where they name a limit" (seed: u64) {
  var rng = random.new(seed)
  settings = any_settings(edit rng)
  var receiver = Receiver.new(settings), last = Vector {}
  for step in rough_session(edit rng, edit receiver, settings) {
    command = step.command
    if step.quiet_ticks > settings.timeout / 2 {
      expect distance(command.force, Vector {}) <= distance(last, Vector {})
    } else if not command.limits.energy {
      // Cutting a step to the force limit can round each axis by one more.
      slack = if command.limits.force { 3.0 } else { 0.0 }
      expect distance(command.force, last) <= F64(settings.max_change) + slack
    }

    if command.limits == Limits {} and step.blended_ticks >= blend_of(settings) {
      expect command.force == command.wanted
    }

    last = command.force
  }
}

// The energy limit allows what NOTES.md says it does, and cuts a force no further than to that.
fn check_energy_limit(step: Step, settings: Settings) {
  force = step.command.force
  balance = step.account.balance()
  spare = max(balance - settings.opening_credit / 2, 0)
  spring = (F64(spare) * F64(settings.force_limit) / F64(2 * settings.max_speed)).sqrt()
  speed = max(settings.max_speed, peak(step.motion))
  expect exact(force).size() <= max(spring, F64(settings.force_limit.ceil_div(64)))
  if step.command.limits.energy {
    expect spare < 2 * settings.force_limit * speed
    expect exact(force).size() > spring - 4.0 or (span(force) + 4) * speed > balance
  }
}

test "a limit is named only with cause, and takes no more than it must" (seed: u64) {
  var rng = random.new(seed)
  settings = any_settings(edit rng)
  var receiver = Receiver.new(settings), last = exact(Vector {}), recovery = 0
  for step in rough_session(edit rng, edit receiver, settings, jerk_chance: 0.01) {
    Command { force, wanted, limits, .. } = step.command
    age = step.quiet_ticks - 1
    has_stopped = age >= settings.timeout / 2
    expect limits.silence == (has_stopped or recovery > 0)

    ideal = if has_stopped {
      expect not limits.force and not limits.change
      last.times(1.0 - 1.0 / F64(max(settings.timeout - age, 1)))
    } else {
      goal = exact(wanted).cut_to(settings.force_limit)
      kept = last.shared_with(goal)
      blend_left = blend_of(settings) - step.blended_ticks + 1
      release = kept.minus(last).times(1.0 / F64(max(blend_left, 1)))
      growth = goal.minus(kept).times(1.0 / F64(max(blend_left, recovery + 1)))
      share = release.plus(growth)
      over = share.size() - F64(settings.max_change)
      expect if limits.change { over > -3.0 } else { over < 5.0 or limits.energy }

      next = last.plus(share.cut_to(settings.max_change))
      if exact(wanted).size() > F64(settings.force_limit) {
        expect limits.force
      } else {
        expect not limits.force or next.size() > F64(settings.force_limit) - rounding
      }

      next
    }

    check_energy_limit(step, settings)
    if limits.energy {
      // It's shorter, in the same direction.
      expect exact(force).minus(ideal).size() < ideal.size() - exact(force).size() + 3.0 * rounding
    } else {
      expect exact(force).minus(ideal).size() < rounding
    }

    recovery = (recovery + if has_stopped { 1 } else { -1 }).clamp(0, settings.timeout / 2)
    last = exact(force)
  }
}

test "the record has every tick on which a limit acted, and no other" (seed: u64) {
  var rng = random.new(seed)
  settings = any_settings(edit rng)
  var receiver = Receiver.new(settings)
  steps = rough_session(edit rng, edit receiver, settings, jerk_chance: each(0.0, 0.2))
  entries = receiver.take_overrides()
  for tick, step in steps {
    command = step.command
    entry = entries.first_where(entry => entry.first_tick <= tick <= entry.last_tick) else {
      expect command.limits == Limits {}
      continue
    }

    if not entry.is_merged {
      expect entry.limits == command.limits and command.limits != Limits {}
    }

    if command.limits != Limits {} {
      expect distance(command.force, command.wanted) < F64(entry.worst_error + 1)
      for at, is_named in flags(command.limits) { expect flags(entry.limits)[at] or not is_named }
    }
  }
}

test "on a perfect link, a guess that would be noticed is corrected, except in a rest" (seed: u64) {
  var rng = random.new(seed)
  settings = any_settings(edit rng)
  zone = Zone { floor: any_scale(edit rng, 8), share: rng.below(300), fast_share: rng.below(300) }
  var sender = Sender.new(settings, zone), scene = Scene { scale: settings.force_limit }
  var sent = List<Message>(), last_sent_at = 0
  for tick in 0..150 {
    was_touching = scene.is_touching
    scene.step(edit rng)
    motion = any_vector(edit rng, settings.max_speed)

    // A second receiver shows what the player would have been given without this tick's message.
    var receiver = Receiver.new(settings)
    for message in sent.last_items(2) { _ = receiver.receive(message) }
    for _ in last_sent_at..tick { _ = receiver.tick(Vector {}) }
    guess = receiver.tick(Vector {}).wanted
    error = distance(guess, scene.force)

    // A new link shows what an update would bring.
    var fresh = Link.new(settings)
    is_news = fresh.tick(scene.force, motion).wanted != guess

    // The package rounds the speed, the force's size and the radius down.
    size = distance(scene.force, Vector {})
    speed = min(distance(motion, Vector {}).floor() / F64(settings.max_speed), 1.0)
    radius = F64(zone.floor) + size * (F64(zone.share) + F64(zone.fast_share) * speed) / 1000.0
    is_due =
      tick == 0 or was_touching != scene.is_touching or tick - last_sent_at >= settings.timeout / 4
    is_resting = tick < last_sent_at + settings.spacing

    if sender.tick(scene.force, motion, scene.is_touching) is some(message) {
      expect is_due or (not is_resting and is_news and error > radius - 3.0)
      sent.push(message)
      last_sent_at = tick
    } else {
      expect not is_due and (is_resting or not is_news or error <= radius + 0.001)
    }
  }
}

// An update, as the handle's end of a perfect link saw it.
data Heard { tick: Int, force: Ideal, is_in_contact: Bool, is_small: Bool, has_misled: Bool }

// Says whether a guess is inside the default zone, for a still hand.
fn is_inside_zone(guess: Ideal, force: Vector) -> Bool {
  guess.minus(exact(force)).size() <= F64(20 + force.size() / 10)
}

// Returns the guess that NOTES.md describes, from the updates that were sent.
fn ideal_guess(sent: [Heard], tick: Int, heartbeat: Int) -> Ideal {
  [before, latest] = sent.last_items(2) else return sent[0].force
  if before.is_in_contact != latest.is_in_contact { return latest.force }
  is_rippling = sent.any(heard => heard.has_misled and latest.tick - heard.tick < heartbeat)
  if is_rippling and latest.is_small { return latest.force }
  gaps = min(F64(tick - latest.tick) / F64(latest.tick - before.tick), 2.0)
  drift = latest.force.minus(before.force).times(gaps)
  latest.force.plus(drift.cut_to((latest.force.size() / 2.0).to_int() else panic("it's finite")))
}

test "whatever was lost, an update brings the line through the last two, unless they ripple" (
  seed: u64,
) {
  var rng = random.new(seed)
  settings = any_settings(edit rng)
  var link = Link.new(settings), lossy = Receiver.new(settings)
  var scene = Scene { scale: settings.force_limit }, sent = List<Heard>(), has_latest = false
  var last_message: Message? = none
  loss = rng.float()
  for tick in 0..300 {
    scene.step(edit rng)
    message = link.sender.tick(scene.force, Vector {}, scene.is_touching)
    if message is some(bytes) {
      expect link.receiver.receive(bytes) == :accepted
      has_latest = not rng.chance(loss)
      if has_latest { expect lossy.receive(bytes) == :accepted }
    }

    (guess, lossy_guess) = (link.receiver.tick(Vector {}).wanted, lossy.tick(Vector {}).wanted)
    if message is some(bytes) {
      var (is_small, has_misled) = (is_inside_zone(exact(Vector {}), scene.force), false)
      if sent.last() is some(last) and last_message is some(earlier) {
        is_small = is_inside_zone(last.force, scene.force)
        is_off =
          not is_inside_zone(exact(ask_receiver_for_guess(earlier, tick - last.tick)), scene.force)
        has_misled = last.is_small and is_small and is_off
      }

      is_in_contact = scene.is_touching
      sent.push(Heard { tick, force: exact(guess), is_in_contact, is_small, has_misled })
      last_message = bytes
    }

    expect exact(guess).minus(ideal_guess(sent, tick, settings.timeout / 4)).size() < rounding
    if has_latest { expect lossy_guess == guess }
  }
}

test "any bytes, settings and motions keep within the force limit" (
  settings: Settings,
  inputs: List<(Message, Vector)>,
) {
  var receiver = Receiver.new(Settings { ..settings, session: 0 })
  for (bytes, motion) in inputs {
    var message = bytes
    message[0] = 0
    _ = receiver.receive(message)
    expect distance(receiver.tick(motion).force, Vector {}) <= F64(settings.force_limit)
  }
}

test "letting go takes effect at once, even while the force is coming back from a silence" {
  var link = Link.new(Settings { ..usual, timeout: 1000 })
  for tick in 0..2250 {
    link.carries_updates = not (250 <= tick < 2000)
    _ = link.tick(Vector { x: 4000 })
  }

  expect link.receiver.applied.x > 1500
  for _ in 0..usual.blend_ticks { _ = link.tick(Vector {}, Vector {}, false) }
  expect link.receiver.applied == Vector {}
}

test "the highest force limit is recorded when it acts, as any other is" {
  var link = Link.new(Settings { force_limit: 1_000_000, max_speed: 1, max_change: 2_000_000 })
  link.hold(Vector { x: 5_000_000 }, 5)
  expect link.receiver.take_overrides().map(entry => entry.limits) == [Limits { force: true }]
  expect link.receiver.applied == Vector { x: 1_000_000 }
}

test "any simulated force that's well over any force limit names it" (
  force: Vector,
  limit: ForceSize,
) {
  force_limit = each(limit, 1_000_000 - limit)
  var link = Link.new(Settings { ..usual, force_limit })
  command = link.tick(force)

  // Packing may move a force by 0.6% and a unit and a half.
  size = distance(force, Vector {})
  if size * 0.994 - 1.5 > F64(force_limit) { expect command.limits.force }
  if size * 1.006 + 1.5 < F64(force_limit) { expect not command.limits.force }
}

test "losing the update of a step doesn't push harder than the step" {
  var link = Link.new(usual)
  for tick in 0..300 {
    force = Vector { x: if tick < 110 { 1000 } else { 5000 } }
    if link.sender.tick(force, Vector {}, true) is some(message) {
      expect message.size <= 20
      if tick != 110 { expect link.receiver.receive(message) == :accepted }
    }

    command = link.receiver.tick(Vector {})
    if tick >= 112 { expect command.wanted == Vector { x: 4992 } }
    expect command.force.x <= 4992
  }
}

test "a line is drawn through updates that are up to 65,535 ticks apart, and then the guess holds" {
  (gap, later_guess) = each((65_535, 201), (65_536, 200))
  var link = Link.new(Settings { ..usual, timeout: 1 << 32 })
  link.hold(Vector { x: 100 }, gap)
  link.hold(Vector { x: 200 }, 1000)
  expect link.receiver.tick(Vector {}).wanted == Vector { x: later_guess }
}

const steady = Vector { x: 6000 }

// Returns a link whose handle has had the heartbeats up to tick 75 and is about to make its tick
// `arrival`, and the heartbeats of ticks 100, 125 and 150, which were held up.
fn link_after_holdup(arrival: Int) -> (Link, List<Message>) {
  var link = Link.new(usual), held = List<Message>()
  link.hold(steady, 100)
  for _ in 100..=150 {
    if link.sender.tick(steady, Vector {}, true) is some(message) { held.push(message) }
  }

  for _ in 100..arrival { _ = link.receiver.tick(Vector {}) }
  (link, held)
}

fn expect_limp(edit receiver: Receiver) {
  for _ in 0..300 {
    command = receiver.tick(Vector {})
    expect command.force == Vector {} and command.limits.silence and not command.is_in_contact
  }
}

test "a message that's held up for less than the timeout is accepted" {
  var (link, held) = link_after_holdup(199)
  expect link.receiver.receive(held[0]) == :accepted
}

test "a message that's held up for the timeout or longer leaves the handle limp" {
  var (link, held) = link_after_holdup(each(200, 60_100))
  expect link.receiver.receive(held[0]) == :late
  expect_limp(edit link.receiver)
}

test "so do several that arrive together" {
  var (link, held) = link_after_holdup(60_100)
  for at in 0..3 { expect link.receiver.receive(held[at]) == :late }
  expect_limp(edit link.receiver)
}

test "a paused simulation resumes after half of the timeout, and its force comes back slowly" {
  var link = Link.new(usual)
  link.hold(steady, 100)
  for _ in 0..5000 { _ = link.receiver.tick(Vector {}) }
  for tick in 100..400 {
    if link.sender.tick(steady, Vector {}, true) is some(message) {
      expect link.receiver.receive(message) == if tick < 150 { :late } else { :accepted }
    }

    // 6000 is sent as 6016, which comes back in 51 even steps.
    command = link.receiver.tick(Vector {})
    expect (command.force.x - 6016 * (tick - 149).clamp(0, 51) / 51).abs() <= 3
    expect command.limits.silence == (tick < 200)
  }
}

test "a weak force comes back evenly after a long outage" {
  var link = Link.new(Settings { ..usual, timeout: 10_000 })
  for tick in 0..30_000 {
    link.carries_updates = not (1 <= tick <= 19_999)
    _ = link.tick(Vector { x: 1000 })
  }

  commands = link.commands
  for (tick, force) in [(21_250, 250), (22_500, 500), (23_750, 750)] {
    expect (commands[tick].force.x - force).abs() <= 50 and commands[tick].limits.silence
  }

  expect commands[25_000..].all(it => it.force == Vector { x: 1000 } and it.limits.is_clear())
}

test "any steady force comes back on a straight line, after any silence" (seed: u64) {
  var rng = random.new(seed)
  timeout = 3 + any_scale(edit rng, 12)
  var link = Link.new(Settings { ..usual, timeout, repeat_after: rng.below(2) * rng.below(10) })
  force = any_vector(edit rng, min(any_scale(edit rng, 12), 100 * timeout))
  link.hold(force, 10)

  // The outage may end partway through the fade.
  var start = link.receiver.applied, silent_ticks = 0
  (packed, outage) = (start, timeout / 2 + rng.between(3, timeout))
  loop {
    link.carries_updates = link.receiver.quiet_ticks() >= outage
    link.send(force)
    if link.carries_updates and link.receiver.quiet_ticks() == 0 { break }
    command = link.receiver.tick(Vector {})
    start = command.force
    silent_ticks += Int(command.limits.silence)
  }

  steps = min(silent_ticks, timeout / 2) + 1
  for step in 1..=steps {
    command = link.receiver.tick(Vector {})
    line = exact(start).plus(exact(force).minus(exact(start)).times(F64(step) / F64(steps)))
    expect exact(command.force).minus(line).size() <= max(exact(force).size() / 20.0, 2.0)
    expect command.limits == Limits { silence: step < steps }
    expect (command.force == packed) == (step == steps or start == packed)
    link.send(force)
  }
}

test "the first message after a long outage is on time" {
  var link = Link.new(usual)
  for tick in 0..5100 {
    link.carries_updates = tick < 100
    _ = link.tick(steady)
  }

  message = link.sender.tick(steady, Vector {}, true) else panic("a heartbeat is due")
  expect link.receiver.receive(message) == :accepted
}

test "whatever the pauses and delays, just the right messages get in, and no other is felt" (
  seed: u64,
) {
  var rng = random.new(seed)
  settings = Settings { ..any_settings(edit rng), timeout: rng.between(4, 24) }
  var link = Link.new(settings), door = Door { timeout: settings.timeout }
  var scene = Scene { scale: settings.force_limit }, sent = List<(Int, Message)>()
  var is_paused = false, next = 0, quiet_ticks = 0
  pace = 0.05 + rng.float() * 0.6
  for tick in 0..500 {
    if rng.chance(0.05) { is_paused = not is_paused }
    if not is_paused or tick == 0 {
      scene.step(edit rng)
      link.sender.grant(1024)
      if link.sender.tick(scene.force, Vector {}, scene.is_touching) is some(message) {
        sent.push((link.sender.ticks - 1, message))
      }
    }

    // The link works through its backlog, with repeats and gaps, and sometimes catches up.
    while rng.chance(pace) {
      next = if rng.chance(0.05) { sent.size } else { next + rng.between(-1, 2) }
      next = next.clamp(0, sent.size - 1)
      (sent_at, message) = sent[next]
      credited = link.receiver.account.credited
      receipt = link.receiver.receive(message)
      expect receipt == door.answer(Arrival { sent: sent_at, arrived: tick })
      if receipt == :accepted {
        quiet_ticks = 0
      } else {
        expect link.receiver.account.credited == credited
      }
    }

    command = link.receiver.tick(Vector {})
    quiet_ticks += 1
    expect link.receiver.quiet_ticks() == quiet_ticks
    if quiet_ticks >= settings.timeout {
      expect command.force == Vector {} and command.limits.silence and not command.is_in_contact
    }
  }
}

test "a long blend is over by the next heartbeat" {
  var link = Link.new(Settings { ..usual, blend_ticks: 100 })
  link.hold(Vector { x: 3000 }, 1000)
  for tick in 1000..1600 {
    force = link.tick(Vector {}, Vector {}, false).force
    expect if tick < 1024 { force.x > 0 } else { force == Vector {} }
  }
}

test "letting go takes just the blend's ticks or the heartbeat's, whichever is fewer" (seed: u64) {
  var rng = random.new(seed)
  settings = Settings {
    ..usual,
    timeout: 3 + any_scale(edit rng, 10),
    blend_ticks: any_scale(edit rng, each(8, 32)),
    max_change: 8000,
  }

  var link = Link.new(settings)
  force = Vector { ..any_vector(edit rng, 3000), z: rng.between(1000, 3000) }
  link.hold(force, 300 + rng.below(300))
  for ticks in 1..600 {
    is_limp = link.tick(Vector {}, Vector {}, false).force == Vector {}
    expect is_limp == (ticks >= blend_of(settings))
  }
}

test "letting go takes no longer with repeats that no report answers" {
  (blend_ticks, repeat_after, limp_from) = each((25, 4, 1024), (3, 1, 1006))
  var link = Link.new(Settings { ..usual, blend_ticks, repeat_after: each(0, repeat_after) })
  link.hold(steady, 1000)
  for tick in 1000..1300 {
    force = link.tick(Vector {}, Vector {}, false).force
    expect if tick < limp_from { force.x > 0 } else { force == Vector {} }
  }
}

test "repeats change no command after letting go, whatever is lost or left pushing" (seed: u64) {
  var rng = random.new(seed)
  settings = Settings {
    ..usual,
    timeout: 3 + any_scale(edit rng, 8),
    blend_ticks: any_scale(edit rng, 7),
    max_change: 30 + any_scale(edit rng, 13),
    spacing: rng.below(2) * any_scale(edit rng, 5),
  }

  var plain = Link.new(settings)
  var repeating = Link.new(Settings { ..settings, repeat_after: any_scale(edit rng, 6) })
  (push, weight) = (any_vector(edit rng, 6000), any_vector(edit rng, each(0, 500)))
  for tick in 0..900 {
    // Once the hand has let go, some repeats are lost, but too few to make a silence.
    is_touching = tick < 500
    repeating.carries_updates =
      tick <= 500 or repeating.receiver.quiet_ticks() >= settings.timeout / 4 or rng.chance(0.7)

    force = if is_touching { push } else { weight }
    command = repeating.tick(force, Vector {}, is_touching)
    expect command == plain.tick(force, Vector {}, is_touching) or is_touching
  }
}
