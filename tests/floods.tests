// Forces that shouldn't take many updates, through the public calls alone.

import deadband { Receiver, Sender, Settings, Vector, Zone }
import random
import ./helpers/common { any_vector, usual }
import ./helpers/link { Link }

fn played(forces: [Vector], zone: Zone = Zone {}, settings: Settings = usual) -> Link {
  var link = Link.new(settings, zone)
  link.play(forces)
  link
}

test "a ripple inside the zone takes at most two updates a heartbeat, and the guess stays inside" {
  cycle = each([3120, 2880, 3120, 2880], [3000, 3135, 3000, 2865])
  forces = List.filled_by(1000, tick => Vector { x: cycle[tick % 4] })
  link = played(forces)
  expect link.updates.size <= 80
  for tick, force in forces {
    expect (link.commands[tick].wanted.x - force.x).abs() <= 20 + force.x / 10
  }
}

test "a steady ramp takes just its heartbeats, and is followed closely" {
  forces = List.filled_by(1000, tick => Vector { x: 1000 + 5 * tick })
  link = played(forces)
  expect link.updates.keys() == List.filled_by(40, at => 25 * at)
  for tick in 50..1000 {
    expect (link.commands[tick].force.x - forces[tick].x).abs() <= 42
  }
}

test "a step into a ripple takes just one more update" {
  link = played(List.filled_by(200, tick => {
    Vector { x: if tick < 30 { 1000 } else if tick % 2 == 0 { 3120 } else { 2880 } }
  }))

  expect link.updates.keys()[..6] == [0, 25, 30, 31, 32, 57]
}

test "a ramp that follows a ripple is soon followed as closely as any other" {
  forces = List.filled_by(1000, tick => {
    Vector { x: if tick < 500 { 2880 + tick % 2 * 240 } else { 500 + 5 * tick } }
  })

  link = played(forces)
  for tick in 575..1000 {
    expect (link.commands[tick].force.x - forces[tick].x).abs() <= 42
  }
}

// Draws the settings that decide when updates are sent, and leaves the rest as usual.
fn any_timing(edit rng: random.Rng) -> Settings {
  Settings {
    ..usual,
    timeout: rng.between(4, 200),
    repeat_after: rng.below(2) * rng.below(30),
    spacing: rng.below(2) * rng.below(10),
  }
}

// Returns `start`, moved by `part / whole` of `way`.
fn moved(start: Vector, way: Vector, part: Int, whole: Int) -> Vector {
  Vector {
    x: start.x + way.x * part / whole,
    y: start.y + way.y * part / whole,
    z: start.z + way.z * part / whole,
  }
}

// Returns the distance, rounded down.
fn whole_distance(a: Vector, b: Vector) -> Int { moved(a, b, -1, 1).size() }

type Shape = noise | square | zigzag

test "no ripple inside any zone takes three updates in a heartbeat's ticks" (seed: u64) {
  var rng = random.new(seed)
  settings = any_timing(edit rng)
  middle = any_vector(edit rng, 1 << rng.below(19))
  swing = any_vector(edit rng, middle.size() / 8 + 20)

  // The zone only just holds the swing, at its weakest force, and what packing can add.
  share = rng.below(100)
  (weakest, strongest) = (max(middle.size() - swing.size(), 0), middle.size() + swing.size())
  floor = max(swing.size() + strongest * 6 / 1000 + 8 - weakest * share / 1000, 0)
  zone = Zone { floor, share }

  var sender = Sender.new(settings, zone), receiver = Receiver.new(settings)
  var counted = List<Int>(), sent_at = 0, is_touching = true
  (shape, period, heard) = (each(Shape.all), rng.between(1, 40), rng.float())
  for tick in 0..500 {
    phase = match shape {
      :noise => rng.between(0, period)
      :square => tick / period % 2 * period
      :zigzag => (tick % (2 * period) - period).abs()
    }

    force = moved(middle, swing, phase, period)
    has_changed = rng.chance(0.01)
    is_touching = is_touching != has_changed
    is_repeat = not sender.is_confirmed and 0 < settings.repeat_after <= tick - sent_at
    if sender.tick(force, Vector {}, is_touching) is some(message) {
      _ = receiver.receive(message)
      sent_at = tick
      if not (has_changed or is_repeat) { counted.push(tick) }
    }

    guess = receiver.tick(Vector {}).wanted
    if tick >= sent_at + settings.spacing {
      expect whole_distance(guess, force) <= floor + force.size() * share / 1000
    }

    if receiver.report() is some(report) and rng.chance(heard) { _ = sender.receive(report) }
  }

  for at in 2..counted.size { expect counted[at] - counted[at - 2] >= settings.timeout / 4 }
}

test "on any steady ramp, the guess follows the line through the last two updates" (seed: u64) {
  var rng = random.new(seed)
  (start, slope) = (any_vector(edit rng, 8000), any_vector(edit rng, 1 << rng.below(12)))
  forces = List.filled_by(500, tick => moved(start, slope, tick, 10))
  link = played(forces, settings: any_timing(edit rng))
  sent = link.updates.keys()
  for at in 2..sent.size {
    (first, second) = (sent[at - 2], sent[at - 1])
    latest = link.commands[second].wanted
    change = moved(latest, link.commands[first].wanted, -1, 1)
    for tick in second..sent[at] {
      line = moved(latest, change, min(tick - second, 2 * (second - first)), second - first)
      if whole_distance(line, latest) < latest.size() / 2 {
        expect link.commands[tick].wanted == line
      }
    }
  }
}

const narrow = Zone { floor: 20, share: 0, fast_share: 0 }
const slanted = Vector { x: 5000, y: 5000 }

test "a steady force takes only its heartbeats, even if packing puts it outside the zone" {
  (floor, force) = each((20, slanted), (0, Vector { x: 3001 }))
  expect played(List.filled(100, force), Zone { ..narrow, floor }).updates.keys() == [0, 25, 50, 75]
}

test "a change is sent at once, even to a force that packing puts outside the zone" {
  forces = List.filled(60, slanted) + List.filled(40, Vector { x: 5100, y: 5000 })
  expect played(forces, narrow).updates.keys()[..4] == [0, 25, 50, 60]
}

test "no steady force, however large, takes more than its heartbeats in any zone" (
  force: Vector,
  zone: Zone,
) {
  narrowest = Zone { floor: 0, share: 0, fast_share: 0 }
  expect played(List.filled(100, force), each(zone, narrowest)).updates.keys() == [0, 25, 50, 75]
}
