// What the handle guesses between updates, and when the sender corrects it, through the public
// calls alone. The zone and the guess's line are worked out here. Where a rule turns on the exact
// guess, or on how a force is packed, a second receiver is asked for that.

import deadband { Message, Receiver, Sender, Settings, Vector, Zone }
import random
import ./helpers/common { any_scale, any_settings, any_vector, usual }
import ./helpers/link { Link }
import ./helpers/rough { Scene, ask_receiver_for_guess }
import ./helpers/vectors { Ideal, distance, exact, rounding }

test "on a perfect link, a guess that would be noticed is corrected, except in a rest" (seed: u64) {
  var rng = random.new(seed)
  settings = any_settings(edit rng)
  zone = Zone { floor: any_scale(edit rng, 8), share: rng.below(300), fast_share: rng.below(300) }
  var sender = Sender.new(settings, zone), scene = Scene { scale: settings.force_limit }
  var sent = List<Message>(), last_sent_at = 0
  for tick in 0..150 {
    was_touching = scene.is_touching
    scene.step(edit rng)
    motion = any_vector(edit rng, settings.max_speed)

    // A second receiver shows what the player would have been given without this tick's message.
    var receiver = Receiver.new(settings)
    for message in sent.last_items(2) { _ = receiver.receive(message) }
    for _ in last_sent_at..tick { _ = receiver.tick(Vector {}) }
    guess = receiver.tick(Vector {}).wanted
    error = distance(guess, scene.force)

    // A new link shows what an update would bring.
    var fresh = Link.new(settings)
    is_news = fresh.tick(scene.force, motion).wanted != guess

    // The package rounds the speed, the force's size and the radius down.
    size = distance(scene.force, Vector {})
    speed = min(distance(motion, Vector {}).floor() / F64(settings.max_speed), 1.0)
    radius = F64(zone.floor) + size * (F64(zone.share) + F64(zone.fast_share) * speed) / 1000.0
    is_due =
      tick == 0 or was_touching != scene.is_touching or tick - last_sent_at >= settings.timeout / 4
    is_resting = tick < last_sent_at + settings.spacing

    if sender.tick(scene.force, motion, scene.is_touching) is some(message) {
      expect is_due or (not is_resting and is_news and error > radius - 3.0)
      sent.push(message)
      last_sent_at = tick
    } else {
      expect not is_due and (is_resting or not is_news or error <= radius + 0.001)
    }
  }
}

// An update, as the handle's end of a perfect link saw it.
data Heard { tick: Int, force: Ideal, is_in_contact: Bool, is_small: Bool, has_misled: Bool }

// Says whether a guess is inside the default zone, for a still hand.
fn is_inside_zone(guess: Ideal, force: Vector) -> Bool {
  guess.minus(exact(force)).size() <= F64(20 + force.size() / 10)
}

// Returns the guess that NOTES.md describes, from the updates that were sent.
fn ideal_guess(sent: [Heard], tick: Int, heartbeat: Int) -> Ideal {
  [before, latest] = sent.last_items(2) else return sent[0].force
  if before.is_in_contact != latest.is_in_contact { return latest.force }
  is_rippling = sent.any(heard => heard.has_misled and latest.tick - heard.tick < heartbeat)
  if is_rippling and latest.is_small { return latest.force }
  gaps = min(F64(tick - latest.tick) / F64(latest.tick - before.tick), 2.0)
  drift = latest.force.minus(before.force).times(gaps)
  latest.force.plus(drift.cut_to((latest.force.size() / 2.0).to_int() else panic("it's finite")))
}

test "whatever was lost, an update brings the line through the last two, unless they ripple" (
  seed: u64,
) {
  var rng = random.new(seed)
  settings = any_settings(edit rng)
  var link = Link.new(settings), lossy = Receiver.new(settings)
  var scene = Scene { scale: settings.force_limit }, sent = List<Heard>(), has_latest = false
  var last_message: Message? = none
  loss = rng.float()
  for tick in 0..300 {
    scene.step(edit rng)
    message = link.sender.tick(scene.force, Vector {}, scene.is_touching)
    if message is some(bytes) {
      expect link.receiver.receive(bytes) == :accepted
      has_latest = not rng.chance(loss)
      if has_latest { expect lossy.receive(bytes) == :accepted }
    }

    (guess, lossy_guess) = (link.receiver.tick(Vector {}).wanted, lossy.tick(Vector {}).wanted)
    if message is some(bytes) {
      var (is_small, has_misled) = (is_inside_zone(exact(Vector {}), scene.force), false)
      if sent.last() is some(last) and last_message is some(earlier) {
        is_small = is_inside_zone(last.force, scene.force)
        is_off =
          not is_inside_zone(exact(ask_receiver_for_guess(earlier, tick - last.tick)), scene.force)
        has_misled = last.is_small and is_small and is_off
      }

      is_in_contact = scene.is_touching
      sent.push(Heard { tick, force: exact(guess), is_in_contact, is_small, has_misled })
      last_message = bytes
    }

    expect exact(guess).minus(ideal_guess(sent, tick, settings.timeout / 4)).size() < rounding
    if has_latest { expect lossy_guess == guess }
  }
}

test "losing the update of a step doesn't push harder than the step" {
  var link = Link.new(usual)
  for tick in 0..300 {
    force = Vector { x: if tick < 110 { 1000 } else { 5000 } }
    if link.sender.tick(force, Vector {}, true) is some(message) {
      expect message.size <= 20
      if tick != 110 { expect link.receiver.receive(message) == :accepted }
    }

    command = link.receiver.tick(Vector {})
    if tick >= 112 { expect command.wanted == Vector { x: 4992 } }
    expect command.force.x <= 4992
  }
}

test "a line is drawn through updates that are up to 65,535 ticks apart, and then the guess holds" {
  (gap, later_guess) = each((65_535, 201), (65_536, 200))
  var link = Link.new(Settings { ..usual, timeout: 1 << 32 })
  link.hold(Vector { x: 100 }, gap)
  link.hold(Vector { x: 200 }, 1000)
  expect link.receiver.tick(Vector {}).wanted == Vector { x: later_guess }
}
