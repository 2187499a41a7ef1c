// The dead zone: how wrong a force can be before the player should notice.

must only panic explicitly

import ./lemmas { product_grows }
import ./polar { max_force }
import ./predictor { max_predicted }
import ./settings { ForceSize, Speed }
import ./vector { Vector }

pub type PerMille = Int where 0 <= it <= 1000

pub data Zone {
  // The radius when there's no force, which keeps noise from being sent.
  floor: ForceSize = 20,

  // The share of the force that's added. People notice a change of about a tenth (Weber's law).
  share: PerMille = 100,

  // A further share that's added at `max_speed`, and in proportion below it. A moving hand is less
  // sensitive than a still one.
  fast_share: PerMille = 150,
}

pub fn Zone.radius(self, strength: ForceSize, speed: Size, max_speed: Speed) -> Int {
  claim @floor <= result <= @floor + 2 * strength

  // It's the README's formula, with less than two units lost to rounding.
  spec exact = strength * (@share * max_speed + @fast_share * min(speed, max_speed))
  claim (result - @floor) * 1000 * max_speed <= exact
  claim exact < (result - @floor + 2) * 1000 * max_speed

  // The share is worked out in millionths, so that a slow movement isn't rounded away.
  for_speed = @fast_share * 1000 * min(speed, max_speed) / max_speed
  prove @fast_share * 1000 * min(speed, max_speed) < (for_speed + 1) * max_speed
  proof product_grows(
    @fast_share * 1000 * min(speed, max_speed),
    (for_speed + 1) * max_speed,
    strength,
  )
  spec millionths = strength * (@share * 1000 + for_speed)
  proof product_grows(
    millionths + strength + 1,
    (millionths / 1_000_000 + 2) * 1_000_000,
    max_speed,
  )
  @floor + strength * (@share * 1000 + for_speed) / 1_000_000
}

// Says whether the player should notice being given `guess` in place of `force`.
internal fn Zone.is_noticeable(
  self,
  force: Vector,
  guess: Vector,
  motion: Vector,
  max_speed: Speed,
) -> Bool {
  require force.is_within(max_force), guess.fits(max_predicted)
  claim result == not guess.is_near(force, @radius(force.size(), motion.size(), max_speed))

  not guess.minus(force).is_within(@radius(force.size(), motion.size(), max_speed))
}

pub proof fn widens_with_force_and_speed(
  zone: Zone,
  weak: ForceSize,
  strong: ForceSize,
  slow: Size,
  quick: Size,
  max_speed: Speed,
) {
  require weak <= strong, slow <= quick
  claim zone.radius(weak, slow, max_speed) <= zone.radius(strong, quick, max_speed)

  for_slow = zone.fast_share * 1000 * min(slow, max_speed) / max_speed
  for_quick = zone.fast_share * 1000 * min(quick, max_speed) / max_speed
  product_grows(zone.share * 1000 + for_slow, zone.share * 1000 + for_quick, weak)
  product_grows(weak, strong, zone.share * 1000 + for_quick)
}
