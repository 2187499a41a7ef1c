// Outages and pauses, through the public calls alone: first which messages are late, and then how
// the force fades and comes back.

import deadband { Limits, Message, Override, Receiver, Settings, Vector }
import random
import ./helpers/common { any_scale, any_settings, any_vector, usual }
import ./helpers/link { Link }
import ./helpers/rough { Arrival, Door, Scene }
import ./helpers/vectors { exact }

const steady = Vector { x: 6000 }

// Returns a link whose handle has had the heartbeats up to tick 75 and is about to make its tick
// `arrival`, and the heartbeats of ticks 100, 125 and 150, which were held up.
fn link_after_holdup(arrival: Int) -> (Link, List<Message>) {
  var link = Link.new(usual), held = List<Message>()
  link.hold(steady, 100)
  for _ in 100..=150 {
    if link.sender.tick(steady, Vector {}, true) is some(message) { held.push(message) }
  }

  for _ in 100..arrival { _ = link.receiver.tick(Vector {}) }
  (link, held)
}

fn expect_limp(edit receiver: Receiver) {
  for _ in 0..300 {
    command = receiver.tick(Vector {})
    expect command.force == Vector {} and command.limits.silence and not command.is_in_contact
  }
}

test "a message that's held up for less than the timeout is accepted" {
  var (link, held) = link_after_holdup(199)
  expect link.receiver.receive(held[0]) == :accepted
}

test "a message that's held up for the timeout or longer leaves the handle limp" {
  var (link, held) = link_after_holdup(each(200, 60_100))
  expect link.receiver.receive(held[0]) == :late
  expect_limp(edit link.receiver)
}

test "several late messages that arrive together leave the handle limp" {
  var (link, held) = link_after_holdup(60_100)
  for at in 0..3 { expect link.receiver.receive(held[at]) == :late }
  expect_limp(edit link.receiver)
}

test "the first message after a long outage is on time" {
  var link = Link.new(usual)
  for tick in 0..5100 {
    link.carries_updates = tick < 100
    _ = link.tick(steady)
  }

  message = link.sender.tick(steady, Vector {}, true) else panic("a heartbeat is due")
  expect link.receiver.receive(message) == :accepted
}

test "whatever the pauses and delays, just the right messages get in, and no other is felt" (
  seed: u64,
) {
  var rng = random.new(seed)
  settings = Settings { ..any_settings(edit rng), timeout: rng.between(4, 24) }
  var link = Link.new(settings), door = Door { timeout: settings.timeout }
  var scene = Scene { scale: settings.force_limit }, sent = List<(Int, Message)>()
  var is_paused = false, next = 0, quiet_ticks = 0
  pace = 0.05 + rng.float() * 0.6
  for tick in 0..500 {
    if rng.chance(0.05) { is_paused = not is_paused }
    if not is_paused or tick == 0 {
      scene.step(edit rng)
      link.sender.grant(1024)
      if link.sender.tick(scene.force, Vector {}, scene.is_touching) is some(message) {
        sent.push((link.sender.ticks - 1, message))
      }
    }

    // The link works through its backlog, with repeats and gaps, and sometimes catches up.
    while rng.chance(pace) {
      next = if rng.chance(0.05) { sent.size } else { next + rng.between(-1, 2) }
      next = next.clamp(0, sent.size - 1)
      (sent_at, message) = sent[next]
      credited = link.receiver.account.credited
      receipt = link.receiver.receive(message)
      expect receipt == door.answer(Arrival { sent: sent_at, arrived: tick })
      if receipt == :accepted {
        quiet_ticks = 0
      } else {
        expect link.receiver.account.credited == credited
      }
    }

    command = link.receiver.tick(Vector {})
    quiet_ticks += 1
    expect link.receiver.quiet_ticks() == quiet_ticks
    if quiet_ticks >= settings.timeout {
      expect command.force == Vector {} and command.limits.silence and not command.is_in_contact
    }
  }
}

test "a weak force fades by a unit a tick, and so is gone long before the timeout" {
  var link = Link.new(Settings { ..usual, timeout: 10_000 })
  _ = link.tick(Vector { x: 1000 })
  link.carries_updates = false
  link.hold(Vector { x: 1000 }, 11_000)

  commands = link.commands
  for (tick, x) in [(4999, 1000), (5000, 999), (5499, 500)] { expect commands[tick].force.x == x }
  expect commands.find_last_where(command => command.force.x > 0) == 5998
  expect commands[5000..].all(command => command.limits == Limits { silence: true })
}

test "a handle that starts long before the simulation brings the force in as after a silence" {
  var link = Link.new(usual)
  for _ in 0..100 { _ = link.move_handle() }
  link.hold(Vector { x: 1020 }, 100)
  for tick in 100..=150 {
    expect link.commands[tick].force == Vector { x: 20 * (tick - 99) }
  }

  expect link.receiver.take_overrides() == [
    Override {
      limits: Limits { silence: true },
      first_tick: 50,
      last_tick: 149,
      worst_error: 1000,
    },
  ]
}

test "a paused simulation resumes after half of the timeout, and its force comes back slowly" {
  var link = Link.new(usual)
  link.hold(steady, 100)
  for _ in 0..5000 { _ = link.receiver.tick(Vector {}) }
  for tick in 100..400 {
    if link.sender.tick(steady, Vector {}, true) is some(message) {
      expect link.receiver.receive(message) == if tick < 150 { :late } else { :accepted }
    }

    // 6000 is sent as 6016, which comes back in 51 even steps.
    command = link.receiver.tick(Vector {})
    expect (command.force.x - 6016 * (tick - 149).clamp(0, 51) / 51).abs() <= 3
    expect command.limits.silence == (tick < 200)
  }
}

test "a weak force comes back evenly after a long outage" {
  var link = Link.new(Settings { ..usual, timeout: 10_000 })
  for tick in 0..30_000 {
    link.carries_updates = not (1 <= tick <= 19_999)
    _ = link.tick(Vector { x: 1000 })
  }

  commands = link.commands
  for (tick, force) in [(21_250, 250), (22_500, 500), (23_750, 750)] {
    expect (commands[tick].force.x - force).abs() <= 50 and commands[tick].limits.silence
  }

  expect commands[25_000..].all(it => it.force == Vector { x: 1000 } and it.limits.is_clear())
}

test "any steady force comes back on a straight line, after any silence" (seed: u64) {
  var rng = random.new(seed)
  timeout = 3 + any_scale(edit rng, 12)
  var link = Link.new(Settings { ..usual, timeout, repeat_after: rng.below(2) * rng.below(10) })
  force = any_vector(edit rng, min(any_scale(edit rng, 12), 100 * timeout))
  link.hold(force, 10)

  // The outage may end partway through the fade.
  var start = link.receiver.applied, silent_ticks = 0
  (packed, outage) = (start, timeout / 2 + rng.between(3, timeout))
  loop {
    link.carries_updates = link.receiver.quiet_ticks() >= outage
    link.send(force)
    if link.carries_updates and link.receiver.quiet_ticks() == 0 { break }
    command = link.receiver.tick(Vector {})
    start = command.force
    silent_ticks += Int(command.limits.silence)
  }

  steps = min(silent_ticks, timeout / 2) + 1
  for step in 1..=steps {
    command = link.receiver.tick(Vector {})
    line = exact(start).plus(exact(force).minus(exact(start)).times(F64(step) / F64(steps)))
    expect exact(command.force).minus(line).size() <= max(exact(force).size() / 20.0, 2.0)
    expect command.limits == Limits { silence: step < steps }
    expect (command.force == packed) == (step == steps or start == packed)
    link.send(force)
  }
}
