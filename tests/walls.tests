// What walls, corners and other passive scenes earn, through the public calls alone. Single walls
// come first, and then scenes with more than one force.

import deadband { Sender, Settings, Vector }
import random
import ./helpers/common { any_scale, any_vector, usual }
import ./helpers/link { Link }
import ./helpers/vectors { distance, span, times, work }

const strong = Settings { ..usual, force_limit: 20_000 }
const highest = Settings { ..usual, force_limit: 1_000_000 }

test "a spring earns no credit, however it's pressed" (depths: List<u8>) {
  var sender = Sender.new(strong), last = 0
  for depth in depths {
    _ = sender.tick(Vector { x: 6 * Int(depth) }, Vector { x: last - depth }, depth > 0)
    last = depth
  }

  expect sender.credited == usual.opening_credit
}

test "a slanted wall earns no credit, wherever it's met and left" (moves: List<(i8, i8, i8)>) {
  var sender = Sender.new(strong), last = Vector {}
  for (x, y, z) in moves {
    position = Vector { x, y, z }
    depth = max(position.dot(Vector { x: -1, y: 2, z: -3 }), 0)
    force = Vector { x: depth, y: -2 * depth, z: 3 * depth }
    motion = Vector { x: position.x - last.x, y: position.y - last.y, z: position.z - last.z }
    _ = sender.tick(force, motion, depth > 0)
    last = position
  }

  expect sender.credited == usual.opening_credit
}

test "a wall earns no credit by being pressed slowly and left quickly" {
  var link = Link.new(usual), last = 0
  for _ in 0..1000 {
    // The wall fills all that's below 0, and the hand leaves it halfway through a tick.
    for position in [0, -100, -200, -300, -400, -500, 500] {
      _ = link.tick(
        Vector { x: 2 * max(-position, 0) },
        Vector { x: position - last },
        position < 0,
      )
      last = position
    }
  }

  expect link.gained <= usual.opening_credit
  expect link.sender.credited == usual.opening_credit
}

// Presses a wall of 2 for each unit of depth to 40,000 and lets it out, ten times.
fn credit_after_hard_presses(speed_in: Int, speed_out: Int) -> Int {
  var sender = Sender.new(usual), depths = List<Int>(), last = 0
  for depth in 0..40_000 by speed_in { depths.push(depth) }
  for back in 0..=40_000 by speed_out { depths.push(40_000 - back) }
  for _ in 0..10 {
    for depth in depths {
      _ = sender.tick(Vector { x: 2 * depth }, Vector { x: last - depth }, depth > 0)
      last = depth
    }
  }

  sender.credited
}

test "a wall earns no credit by being pressed far past the force limit" {
  (speed_in, speed_out) = each((200, 200), (800, 100), (2500, 10), (40_000, 100))
  expect credit_after_hard_presses(speed_in, speed_out) == 50_000_000
}

test "sliding along a slanted wall that's pressed past the force limit earns no credit" {
  var sender = Sender.new(usual)
  way = each(-1, 1)
  for _ in 0..10 {
    _ = sender.tick(Vector { x: 10_000, y: 20_000 }, Vector { x: 800 * way, y: -400 * way }, true)
  }

  expect sender.credited == usual.opening_credit
}

test "no wall earns credit, at any slant or depth, while the storage holds the push" (seed: u64) {
  var rng = random.new(seed)
  normal = if rng.chance(0.3) { Vector { x: 1 } } else { any_vector(edit rng, 9) }
  (stiffness, reach) = (any_scale(edit rng, 6), any_scale(edit rng, 15))
  slope = F64(stiffness) * distance(normal, Vector {})
  force_limit = rng.between(0, min(stiffness * reach * span(normal), 1_000_000))

  // The hand leaps and creeps, along the wall as well as into it.
  var positions = [Vector {}] + List<Vector>(), deepest = 0
  for at in 0..300 {
    (last, step) = (positions[at], any_vector(edit rng, reach / 16 + 1))
    near = Vector { x: last.x + step.x, y: last.y + step.y, z: last.z + step.z }
    positions.push(if rng.chance(0.1) { any_vector(edit rng, reach) } else { near })
    deepest = max(deepest, -work(normal, positions[at + 1]))
  }

  // The storage is only just enough for the work against the cut force.
  full = slope * F64(deepest)
  cut = min(full, F64(force_limit))
  push = if full == 0.0 { 0.0 } else { cut * (full - cut / 2.0) * F64(stiffness) / slope.powi(2) }
  storage = push.ceil().to_int() else panic("it's finite")
  var sender = Sender.new(Settings { ..usual, force_limit, storage }), last = Vector {}
  for position in positions {
    depth = max(-work(normal, position), 0)
    motion = Vector { x: position.x - last.x, y: position.y - last.y, z: position.z - last.z }
    _ = sender.tick(times(normal, stiffness * depth), motion, depth > 0)
    last = position
  }

  expect sender.credited == usual.opening_credit
}

// These are the depths that a lap goes through, from (1000, 1000).
const lap = [(11_000, 1000), (11_000, 11_000), (1000, 11_000), (1000, 1000)]
const lap_backward = [(1000, 11_000), (11_000, 11_000), (11_000, 1000), (1000, 1000)]

// Goes into a corner, round it and out again. At depths a and b, the handle is at (-a, -b).
fn stir(edit link: Link, route: [(Int, Int)], laps: Int, force_at: fn(Int, Int) -> Vector) {
  var stops: List<(Int, Int)> = [(1000, 1000)], a = 0, b = 0
  for _ in 0..laps { stops.extend(route) }
  stops.push((0, 0))

  _ = link.tick(force_at(0, 0), Vector {}, false)
  for (to_a, to_b) in stops {
    while a != to_a or b != to_b {
      motion = Vector { x: 100 * (a - to_a).sign(), y: 100 * (b - to_b).sign() }
      a -= motion.x
      b -= motion.y
      _ = link.tick(force_at(a, b), motion, a > 0 or b > 0)
    }
  }
}

fn run_motor(edit link: Link, push: Int) {
  for tick in 0..=100 {
    _ = link.tick(Vector { x: push }, Vector { x: 100 * min(tick, 1) }, true)
  }

  _ = link.tick(Vector {}, Vector {}, false)
}

fn square_corner(a: Int, b: Int) -> Vector { Vector { x: 2 * a, y: b } }

test "stirring in a corner past the force limit earns nothing" {
  var link = Link.new(usual)
  stir(edit link, lap, each(1, 100), square_corner)
  expect link.sender.credited == 50_000_000 and link.gained <= 50_000_000
}

test "stirring past the force limit earns nothing in a corner whose walls meet at a slant" {
  var link = Link.new(usual)
  stir(edit link, lap, each(1, 100), (a, b) => Vector { x: 3 * a + b, y: a + b })
  expect link.sender.credited == 50_000_000 and link.gained <= 50_000_000
}

test "a wall and a weight earn just the weight's fall" {
  var link = Link.new(each(usual, highest))
  stir(edit link, lap_backward, 100, (a, _) => Vector { x: 2 * a, y: -3000 })
  expect link.sender.credited == 81_990_000
}

test "what a motor wasn't paid for past the limit doesn't pay for a corner later" {
  var link = Link.new(usual)
  run_motor(edit link, 20_000)
  expect link.sender.credited == 130_000_000
  stir(edit link, lap, 100, square_corner)
  expect link.sender.credited == 130_000_000
}

test "a motor that follows a corner is paid" {
  var link = Link.new(usual)
  stir(edit link, lap, 100, square_corner)
  run_motor(edit link, 5000)
  expect link.sender.credited == 99_970_000
}

test "a corner still earns if the storage doesn't hold the whole push, uncut" {
  // The far end of the lap holds 181.5 mJ.
  (storage, does_earn) = each((181_500_000, false), (100_000_000, true))
  var link = Link.new(Settings { ..usual, storage })
  stir(edit link, lap, 100, square_corner)
  expect (link.sender.credited > 50_000_000) == does_earn
}

test "no springs earn credit under any limit, while the storage holds the whole push" (seed: u64) {
  var rng = random.new(seed)

  // Each spring pulls along its own direction, toward a plane through the start.
  springs = List.filled_by(rng.between(1, 3), _ => any_vector(edit rng, 3))
  var positions = List<Vector>(), push = 0
  for _ in 0..300 {
    position = any_vector(edit rng, 5000)
    positions.push(position)
    push = max(push, springs.sum(along => along.dot(position).pow(2)))
  }

  settings = Settings { ..usual, force_limit: rng.below(50_000), storage: push }
  var sender = Sender.new(settings), last = Vector {}
  _ = sender.tick(Vector {}, Vector {}, true)
  for position in positions {
    force = Vector {
      x: springs.sum(along => -2 * along.dot(position) * along.x),
      y: springs.sum(along => -2 * along.dot(position) * along.y),
      z: springs.sum(along => -2 * along.dot(position) * along.z),
    }

    motion = Vector { x: position.x - last.x, y: position.y - last.y, z: position.z - last.z }
    _ = sender.tick(force, motion, true)
    last = position
  }

  expect sender.credited == usual.opening_credit
}
