// Sessions in which the sender rests after each update, through the public calls alone.

import deadband { Command, Receiver, Sender, Settings, Vector }
import random
import ./helpers/common { usual }

const spaced = Settings { ..usual, spacing: 5 }

// Both ends, on a link that delays nothing, and all that has passed between them.
unique type Link {
  sender: Sender,
  receiver: Receiver,
  commands: List<Command> = [],

  // The ticks on which each was sent.
  updates: List<Int> = [],
  reports: List<Int> = [],
}

fn Link.new(settings: Settings) -> Link {
  Link { sender: Sender.new(settings), receiver: Receiver.new(settings) }
}

fn Link.tick(
  edit self,
  force: Int,
  motion: Int = 0,
  is_in_contact: Bool = true,
  is_lost: Bool = false,
) {
  tick = @sender.ticks
  if @sender.tick(Vector { x: force }, Vector { x: motion }, is_in_contact) is some(update) {
    @updates.push(tick)
    if not is_lost { expect @receiver.receive(update) == :accepted }
  }

  @commands.push(@receiver.tick(Vector { x: motion }))
  if @receiver.report() is some(report) {
    @reports.push(tick)
    expect @sender.receive(report) == :accepted
  }
}

// Runs ticks 0 to 99, with a handle that's still and in contact.
fn run(settings: Settings, force_at: fn(Int) -> Int) -> Link {
  var link = Link.new(settings)
  for tick in 0..100 { link.tick(force_at(tick)) }
  link
}

fn shaking(tick: Int) -> Int {
  if tick % 2 == 0 { 3000 } else { 1000 }
}

fn stepping(tick: Int, from: Int) -> Int {
  if tick < from { 1000 } else { 2000 }
}

test "a force that shakes brings an update and a report only as each rest ends" {
  link = run(spaced, shaking)
  expect link.updates == List.filled_by(20, at => 5 * at) and link.reports == link.updates
}

test "a force that shakes can overshoot by half of the latest force" {
  // A force of 3,000 is packed as 3,008.
  expect run(spaced, shaking).commands.map(command => command.force.x).max() == 4512
}

test "with a spacing of 0 or 1, which is as if it weren't set, it brings one on every tick" {
  link = run(Settings { ..spaced, spacing: each(0, 1) }, shaking)
  expect link.updates.size == 100 and link.reports == link.updates
  expect link.commands == run(usual, shaking).commands
}

test "a steady force is sent only on the heartbeat" {
  expect run(spaced, _ => 3000).updates == [0, 25, 50, 75]
}

test "a step during a rest waits for its end, and overshoots until the next one's" {
  var link = run(spaced, tick => stepping(tick, 27))
  expect link.updates == [0, 25, 30, 35, 60, 85]
  expect link.commands[29].force.x == 1000 and link.commands[34].force.x == 2800
  expect link.commands[37..].all(command => command.force == Vector { x: 2000 })
  expect link.commands.all(command => command.limits.is_clear())
  expect link.receiver.take_overrides().is_empty()

  unspaced = run(Settings { ..spaced, spacing: 0 }, tick => stepping(tick, 27))
  expect unspaced.updates == [0, 25, 27, 28, 53, 78]
}

test "a step is sent at once when no rest is under way" {
  (spacing, sent) = each((5, [0, 25, 40, 45, 70, 95]), (0, [0, 25, 40, 44, 69, 94]))
  expect run(Settings { ..spaced, spacing }, tick => stepping(tick, 40)).updates == sent
}

test "the update that ends a rest carries that tick's force, and none from before" {
  spiked = run(spaced, tick => if tick is 27 | 28 { 4000 } else { stepping(tick, 29) })
  plain = run(spaced, tick => stepping(tick, 27))
  expect spiked.updates == plain.updates and spiked.commands == plain.commands
  expect spiked.commands[30].wanted == Vector { x: 2000 }
}

test "a change that comes and goes in a rest is never sent, but its work is credited" {
  var link = Link.new(spaced)
  for tick in 0..100 {
    link.tick(if tick is 27 | 28 { 2000 } else { 1000 }, motion: if tick == 0 { 0 } else { 100 })
    if tick == 50 {
      expect link.sender.credited == 55_200_000 and link.receiver.account.credited == 55_199_744
    }
  }

  expect link.updates == [0, 25, 50, 75]
  expect link.commands[2..].all(command => command.force == Vector { x: 1000 })
}

test "a repeat starts a rest" {
  var link = Link.new(Settings { ..spaced, repeat_after: 8 })
  for tick in 0..100 { link.tick(stepping(tick, 35), is_lost: tick == 25) }
  expect link.updates == [0, 25, 33, 38, 43, 68, 93]
}

test "a repeat doesn't wait for a rest" {
  var link = Link.new(Settings { ..spaced, repeat_after: 2 })
  for tick in 0..20 { link.tick(shaking(tick), is_lost: tick == 5) }
  expect link.updates == [0, 5, 7, 12, 17]
}

test "a change of contact doesn't wait for a rest, and starts a new one" {
  var link = Link.new(spaced)
  for tick in 0..20 {
    is_in_contact = tick != 6
    link.tick(if is_in_contact { shaking(tick) } else { 0 }, is_in_contact: is_in_contact)
    expect link.commands[tick].is_in_contact == is_in_contact
  }

  expect link.updates == [0, 5, 6, 7, 12, 17]
}

test "a heartbeat doesn't wait for a rest, so no spacing makes the handle go limp" {
  link = run(Settings { ..spaced, spacing: each(25, 26, 60, 1 << 56) }, shaking)
  expect link.updates == [0, 25, 50, 75]
  expect link.commands.all(command => not command.limits.silence)
}

test "however a force shakes, the link carries an update and a report a rest at most" (seed: u64) {
  var rng = random.new(seed)
  spacing = rng.between(1, 25)
  size = 1 << rng.below(30)
  link = run(Settings { ..spaced, spacing }, _ => rng.between(-size, size))
  for at in 1..link.updates.size { expect link.updates[at] - link.updates[at - 1] >= spacing }
  expect link.reports == link.updates
}

test "a rest changes no credit, whatever the forces, motions and contacts" (
  inputs: List<(i16, i8, Bool)>,
  spacing: u8,
) {
  var rested = Link.new(Settings { ..spaced, spacing })
  var unrested = Link.new(Settings { ..spaced, spacing: 0 })
  for (force, motion, is_in_contact) in inputs {
    rested.tick(force, motion, is_in_contact)
    unrested.tick(force, motion, is_in_contact)
    expect rested.sender.credited == unrested.sender.credited
  }
}
