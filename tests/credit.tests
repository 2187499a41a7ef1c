// What the sender credits, and what a motor needs to start, through the public calls alone. What
// passive scenes earn is in walls.tests, and top-ups are in reports.tests.

import deadband { Command, Message, Receiver, Sender, Settings, Vector }
import random
import ./helpers/common { any_scale, any_settings, any_vector, usual }
import ./helpers/link { Link }
import ./helpers/rough { Scene }
import ./helpers/vectors { distance, times, work }

// Returns the work of a force that's cut to `limit`, with every rounding against the player.
fn cut_work(force: Vector, motion: Vector, limit: Int) -> Int {
  size = distance(force, Vector {})
  if size <= F64(limit) { return work(force, motion) }
  rounded = if work(force, motion) < 0 { size.floor() } else { size.ceil() }
  (work(force, motion) * limit).floor_div(rounded.to_int() else panic("it's finite"))
}

test "the credit at both ends is the opening amount, the grants and the output" (seed: u64) {
  var rng = random.new(seed)
  settings = any_settings(edit rng)
  var sender = Sender.new(settings), receiver = Receiver.new(settings)
  var scene = Scene { scale: settings.force_limit }
  var credit = Int(settings.opening_credit)
  var stored = [0, 0]
  for _ in 0..300 {
    if rng.chance(0.05) {
      energy = any_scale(edit rng, 30)
      sender.grant(energy)
      credit += energy
    }

    (last, was_touching) = (scene.force, scene.is_touching)
    scene.step(edit rng)
    motion = any_vector(edit rng, 2 * settings.max_speed)
    var earned = [0, 0]
    for at, limit in [settings.force_limit, 1_000_000] {
      (before, after) = (cut_work(last, motion, limit), cut_work(scene.force, motion, limit))
      is_pressed_to_limit =
        after < 0 and distance(last, Vector {}) < F64(limit) <= distance(scene.force, Vector {})
      stored[at] -= if scene.is_touching == was_touching and not is_pressed_to_limit {
        (before + after) >> 1
      } else {
        min(before, after)
      }

      if stored[at] < 0 { earned[at] = -stored[at] }
      stored[at] = stored[at].clamp(0, settings.storage)
    }

    credit += min(earned[0], earned[1])

    if sender.tick(scene.force, motion, scene.is_touching) is some(message) {
      expect receiver.receive(message) == :accepted
      expect receiver.account.credited == credit / 1024 * 1024
    }

    expect sender.credited == credit
  }
}

// Returns what one tick adds to the credit.
fn earn(edit sender: Sender, force: Vector, motion: Vector, is_in_contact: Bool) -> Int {
  before = sender.credited
  _ = sender.tick(force, motion, is_in_contact)
  sender.credited - before
}

test "a tick earns as if its force stopped at the limit, or had none, whichever is less" (
  seed: u64,
) {
  var rng = random.new(seed)

  // These have whole lengths, so that a force can be exactly at the limit.
  (direction, size) = each((Vector { x: 1 }, 1), (Vector { x: 2, y: -3, z: 6 }, 7))
  top = any_scale(edit rng, 17)
  settings = Settings { ..any_settings(edit rng), force_limit: top * size }
  var strong = Sender.new(settings), cut = Sender.new(settings), is_in_contact = false
  var free = Sender.new(Settings { ..settings, force_limit: 1_000_000 })
  for _ in 0..300 {
    if rng.chance(0.1) { is_in_contact = not is_in_contact }
    n = rng.between(-top, top) * any_scale(edit rng, 10)
    motion = any_vector(edit rng, settings.max_speed)
    expect earn(edit strong, times(direction, n), motion, is_in_contact) == min(
      earn(edit cut, times(direction, n.clamp(-top, top)), motion, is_in_contact),
      earn(edit free, times(direction, n), motion, is_in_contact),
    )
  }
}

test "a motor above the force limit earns what one at the limit does, and is recorded" {
  push = each(8000, 20_000)
  var link = Link.new(usual)
  for tick in 0..=100 {
    _ = link.tick(Vector { x: push }, Vector { x: 100 * min(tick, 1) })
  }

  expect link.sender.credited == 130_000_000
  expect link.receiver.take_overrides().any(entry => entry.limits.force) == (push > 8000)
}

test "a motor that follows a push past the limit is unpaid until it has made up for all of it" {
  var link = Link.new(usual)

  // The hand puts in 200 mJ, or 80 as cut, and the motor then gives out 0.5 mJ a tick.
  for tick in 0..=100 {
    _ = link.tick(Vector { x: 20_000 }, Vector { x: -100 * min(tick, 1) }, true)
  }

  for tick in 0..500 {
    _ = link.tick(Vector { x: 5000 }, Vector { x: 100 * min(tick, 1) }, true)
    expect link.sender.credited == 50_000_000 + 500_000 * max(tick - 400, 0)
  }
}

// Returns the commands for a motor that starts at once, on a link that takes `delay` ticks.
fn starting_motor(settings: Settings, force: Int, speed: Int, delay: Int = 0) -> List<Command> {
  var link = Link.new(settings), sent = List<Message?>(), commands = List<Command>()
  for tick in 0..200 {
    motion = Vector { x: speed * min(tick, 1) }
    sent.push(link.sender.tick(Vector { x: force }, motion, true))
    if sent.get(tick - delay) is some(some(message)) { _ = link.receiver.receive(message) }
    commands.push(link.receiver.tick(motion))
  }

  commands
}

test "a motor of 5,000 at a speed of 300 drops to no force on 50 mJ, and is steady on 100" {
  expect starting_motor(usual, 5000, 300).any(command => command.force == Vector {})
  commands = starting_motor(Settings { ..usual, opening_credit: 100_000_000 }, 5000, 300)
  expect commands[4..].all(command => command.force == Vector { x: 4992 })
}

test "with the opening credit that the README asks for, a motor starts smoothly" (seed: u64) {
  var rng = random.new(seed)
  settings = any_settings(edit rng)
  (force, speed) = (rng.between(0, settings.force_limit), rng.between(0, settings.max_speed))
  delay = rng.below(20)
  opening_credit = 4 * settings.force_limit * settings.max_speed
    + 2048
    + 2 * force * speed * (settings.timeout / 4 + delay)
  commands = starting_motor(Settings { ..settings, opening_credit }, force, speed, delay)
  expect not commands.any(command => command.limits.energy)
}

// Returns the commands for a motor of 5,000, where updates and motions each take 25 ticks to cross
// the link. The handle moves by 300 a tick from when it's first pushed.
fn distant_motor(opening_credit: Int) -> List<Command> {
  var link = Link.new(Settings { ..usual, opening_credit })
  link.carries_updates = false
  for tick in 0..300 {
    link.send(Vector { x: 5000 }, Vector { x: if tick >= 51 { 300 } else { 0 } })
    if link.updates.get(tick - 25) is some(update) {
      expect link.receiver.receive(update) == :accepted
    }

    _ = link.move_handle(Vector { x: if tick >= 26 { 300 } else { 0 } })
  }

  link.commands
}

test "if the motion crosses the link too, a motor's opening credit has to cover the round trip" {
  // These are the README's formula for a delay of 50, and of 25.
  (round_trip, one_way) = (distant_motor(257_002_048), distant_motor(182_002_048))
  expect not round_trip.any(command => command.limits.energy)
  expect round_trip[29..].all(command => command.force == Vector { x: 4992 })
  expect one_way[91..=99].all(command => command.force == Vector {} and command.limits.energy)
}
