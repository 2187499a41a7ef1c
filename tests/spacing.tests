// Sessions in which the sender rests after each update, through the public calls alone.

import deadband { Settings, Vector }
import math { tau }
import random
import ./helpers/common { usual }
import ./helpers/link { Link }

const spaced = Settings { ..usual, spacing: 5 }

// Runs ticks 0 to 99, with a handle that's still and in contact.
fn played(settings: Settings, force_at: fn(Int) -> Int) -> Link {
  var link = Link.two_way(settings)
  link.play(List.filled_by(100, tick => Vector { x: force_at(tick) }))
  link
}

fn shaking(tick: Int) -> Int {
  if tick % 2 == 0 { 3000 } else { 1000 }
}

fn stepping(tick: Int, from: Int) -> Int {
  if tick < from { 1000 } else { 2000 }
}

test "a force that shakes brings an update and a report only as each rest ends" {
  link = played(spaced, shaking)
  expect link.updates.keys() == List.filled_by(20, at => 5 * at)
    and link.reports.keys() == link.updates.keys()
}

test "a force that shakes can overshoot by half of the latest force" {
  // A force of 3,000 is packed as 3,008.
  expect played(spaced, shaking).commands.map(command => command.force.x).max() == 4512
}

test "a spacing of 0 or 1 is the same as none, so a shaking force is sent on every tick" {
  link = played(Settings { ..spaced, spacing: each(0, 1) }, shaking)
  expect link.updates.size == 100 and link.reports.keys() == link.updates.keys()
  expect link.commands == played(usual, shaking).commands
}

test "with spacing, a steady force is sent only on the heartbeat" {
  expect played(spaced, _ => 3000).updates.keys() == [0, 25, 50, 75]
}

test "a step during a rest waits for its end, and overshoots until the next one's" {
  var link = played(spaced, tick => stepping(tick, 27))
  expect link.updates.keys() == [0, 25, 30, 35, 60, 85]
  expect link.commands[29].force.x == 1000 and link.commands[34].force.x == 2800
  expect link.commands[37..].all(command => command.force == Vector { x: 2000 })
  expect link.commands.all(command => command.limits.is_clear())
  expect link.receiver.take_overrides().is_empty()

  unspaced = played(Settings { ..spaced, spacing: 0 }, tick => stepping(tick, 27))
  expect unspaced.updates.keys() == [0, 25, 27, 28, 53, 78]
}

test "a step is sent at once when no rest is under way" {
  (spacing, sent) = each((5, [0, 25, 40, 45, 70, 95]), (0, [0, 25, 40, 44, 69, 94]))
  expect played(Settings { ..spaced, spacing }, tick => stepping(tick, 40)).updates.keys() == sent
}

test "the update that ends a rest carries that tick's force, and none from before" {
  spiked = played(spaced, tick => if tick is 27 | 28 { 4000 } else { stepping(tick, 29) })
  plain = played(spaced, tick => stepping(tick, 27))
  expect spiked.updates.keys() == plain.updates.keys() and spiked.commands == plain.commands
  expect spiked.commands[30].wanted == Vector { x: 2000 }
}

test "a change that comes and goes in a rest is never sent, but its work is credited" {
  var link = Link.two_way(spaced)
  for tick in 0..100 {
    force = Vector { x: if tick is 27 | 28 { 2000 } else { 1000 } }
    _ = link.tick(force, Vector { x: if tick == 0 { 0 } else { 100 } })
    if tick == 50 {
      expect link.sender.credited == 55_200_000 and link.receiver.account.credited == 55_199_744
    }
  }

  expect link.updates.keys() == [0, 25, 50, 75]
  expect link.commands[2..].all(command => command.force == Vector { x: 1000 })
}

test "a repeat starts a rest" {
  var link = Link.two_way(Settings { ..spaced, repeat_after: 8 })
  for tick in 0..100 {
    link.carries_updates = tick != 25
    _ = link.tick(Vector { x: stepping(tick, 35) })
  }

  expect link.updates.keys() == [0, 25, 33, 38, 43, 68, 93]
}

test "a repeat doesn't wait for a rest" {
  var link = Link.two_way(Settings { ..spaced, repeat_after: 2 })
  for tick in 0..20 {
    link.carries_updates = tick != 5
    _ = link.tick(Vector { x: shaking(tick) })
  }

  expect link.updates.keys() == [0, 5, 7, 12, 17]
}

test "a change of contact doesn't wait for a rest, and starts a new one" {
  var link = Link.two_way(spaced)
  for tick in 0..20 {
    is_in_contact = tick != 6
    force = Vector { x: if is_in_contact { shaking(tick) } else { 0 } }
    expect link.tick(force, Vector {}, is_in_contact).is_in_contact == is_in_contact
  }

  expect link.updates.keys() == [0, 5, 6, 7, 12, 17]
}

test "a heartbeat doesn't wait for a rest, so no spacing makes the handle go limp" {
  link = played(Settings { ..spaced, spacing: each(25, 26, 60, 1 << 56) }, shaking)
  expect link.updates.keys() == [0, 25, 50, 75]
  expect link.commands.all(command => not command.limits.silence)
}

test "a buzz that keeps time with the rests is felt as a steady push, and names no limit" {
  var link = Link.new(Settings { ..usual, spacing: 25 })
  for tick in 0..1000 {
    x = (3000.0 * (tau * F64(tick) / 25.0).cos()).round().to_int() else panic("it's finite")
    _ = link.tick(Vector { x })
  }

  expect link.updates.size == 40
  expect link.commands[3..].all(it => it.force == Vector { x: 3008 } and it.limits.is_clear())
}

test "with spacing, a click of one tick is felt as a longer, harder push" {
  (spacing, sent, strongest) =
    each((10, [0, 25, 35, 45, 55, 80], 7488), (0, [0, 25, 35, 36, 37, 62, 87], 2000))
  link = played(Settings { ..usual, spacing }, tick => if tick == 35 { 5000 } else { 1000 })
  expect link.updates.keys() == sent
  expect link.commands.map(command => command.force.x).max() == strongest
}

test "however a force shakes, the link carries an update and a report a rest at most" (seed: u64) {
  var rng = random.new(seed)
  spacing = rng.between(1, 25)
  size = 1 << rng.below(30)
  link = played(Settings { ..spaced, spacing }, _ => rng.between(-size, size))
  sent = link.updates.keys()
  for at in 1..sent.size { expect sent[at] - sent[at - 1] >= spacing }
  expect link.reports.keys() == link.updates.keys()
}

test "a rest changes no credit, whatever the forces, motions and contacts" (
  inputs: List<(i16, i8, Bool)>,
  spacing: u8,
) {
  var rested = Link.two_way(Settings { ..spaced, spacing })
  var unrested = Link.two_way(Settings { ..spaced, spacing: 0 })
  for (force, motion, is_in_contact) in inputs {
    _ = rested.tick(Vector { x: force }, Vector { x: motion }, is_in_contact)
    _ = unrested.tick(Vector { x: force }, Vector { x: motion }, is_in_contact)
    expect rested.sender.credited == unrested.sender.credited
  }
}
