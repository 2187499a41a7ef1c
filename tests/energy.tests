// What the handle gives the player, and its account of that, through the public calls alone.

import deadband { Receiver, Sender, Settings, Vector, Zone }
import random
import ./helpers/common { any_settings, usual }
import ./helpers/link { Link }
import ./helpers/rough { rough_session }
import ./helpers/vectors { along, distance, peak, span, work }

test "no link and no player gets past the energy, force or time limit" (seed: u64) {
  var rng = random.new(seed)
  settings = any_settings(edit rng)
  var receiver = Receiver.new(settings)
  var last = Vector {}, net = 0, lowest_net = 0, outward = 0
  for step in rough_session(edit rng, edit receiver, settings) {
    net += work(last, step.motion)
    outward += max(work(last, step.motion), 0)
    last = step.command.force
    lowest_net = min(lowest_net, net)
    expect net <= step.credited
    expect net - lowest_net <= step.credited + settings.storage
    if settings.storage == 0 { expect outward <= step.credited }
    expect distance(last, Vector {}) <= F64(settings.force_limit)
    if step.quiet_ticks >= settings.timeout { expect last == Vector {} }
  }

  if settings.storage == 0 { expect receiver.account.delivered() == outward }
}

test "after a long push, the storage comes back, and no more without credit" {
  storage = each(0, 3_000_000, 40_000_000)
  force = each(Vector { x: 900 }, Vector { y: -900 }, Vector { x: -300, y: 400, z: 700 })
  settings = Settings { force_limit: 1000, max_speed: 100, opening_credit: 512_000, storage }
  var sender = Sender.new(settings), receiver = Receiver.new(settings)
  var last = Vector {}, put_in = 0, had_back = 0
  for tick in 0..6000 {
    // The simulation sees no motion, so it credits nothing.
    if sender.tick(force, Vector {}, true) is some(message) { _ = receiver.receive(message) }
    motion = along(force, if tick < 3000 { -100 } else { 100 })
    if tick < 3000 { put_in -= work(last, motion) } else { had_back += work(last, motion) }
    last = receiver.tick(motion).force
  }

  expect put_in > 250_000_000
  expect storage < had_back <= storage + settings.opening_credit
}

// Returns how many times the force came back after a debt.
fn check_jerky_session(seed: u64) -> Int {
  var rng = random.new(seed)
  settings = any_settings(edit rng)
  var receiver = Receiver.new(settings)
  var last = Vector {}, stored = 0, delivered = 0, was_in_debt = false, recoveries = 0
  for step in rough_session(edit rng, edit receiver, settings, jerk_chance: 0.05) {
    stored -= work(last, step.motion)
    if stored < 0 { delivered -= stored }
    stored = stored.clamp(0, settings.storage)
    expect step.account.delivered() == delivered and step.account.stored() == stored
    expect step.account.credited <= step.credited

    excess = max(peak(step.motion) - settings.max_speed, 0)
    debt = delivered - step.account.credited
    expect step.command.limits.speed == (excess > 0)
    if last != Vector {} { expect debt <= span(last) * excess }

    last = step.command.force
    if debt > 0 {
      expect last == Vector {} and step.account.balance() == -debt
      was_in_debt = true
    } else if last != Vector {} {
      // The handle may stay as fast as it is.
      expect span(last) * (settings.max_speed + excess) <= stored - debt
      recoveries += Int(was_in_debt)
      was_in_debt = false
    }
  }

  recoveries
}

test "a handle that's too fast overdraws for one tick, and is limp while in debt" (seed: u64) {
  _ = check_jerky_session(seed)
}

test "the random sessions with a handle that's too fast do get into debt, and out of it" {
  var recoveries = 0
  for seed in 0..300 { recoveries += check_jerky_session(u64(seed)) }
  expect recoveries >= 30
}

test "a flickering sensor doesn't make a starved wall buzz, or wear it out" {
  var link = Link.new(usual), rng = random.new(1), reading = 0
  wall = Vector { x: 4000 }

  // The spare credit goes on motion that the simulation doesn't see, as it does behind a delay.
  for _ in 0..1000 {
    link.send(wall)
    _ = link.receiver.tick(Vector { x: 20 })
  }

  // The hand rests for two minutes, between two counts of a sensor that reads to 30 micrometers.
  var largest_step = 0
  for _ in 0..120_000 {
    (last, next) = (link.receiver.applied.x, 30 * rng.below(2))
    link.send(wall)
    command = link.receiver.tick(Vector { x: next - reading })
    largest_step = max(largest_step, (command.force.x - last).abs())
    reading = next
  }

  for _ in 0..200 { _ = link.tick(wall, Vector { x: -100 }) }
  expect link.receiver.applied == wall
  expect largest_step <= Zone {}.floor
}
