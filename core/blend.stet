// Spreads a change of force over several ticks: a few after an update, and more after a silence.

must only panic explicitly

import ./carry { Carry }
import ./polar { max_force }
import ./predictor { max_ticks }
import ./settings { Settings, Timespan }
import ./vector { Vector, zero }

pub type Blend {
  // The ticks since the latest blend began.
  pub readonly age: Size = 0,

  // The ticks that it will take to undo a fade, and what the steps so far have rounded off.
  pub readonly recovery: Timespan = 0,
  carry: Carry,
}

pub fn Blend.new() -> Blend { Blend { carry: Carry.new() } }

pub fn Blend.restart(edit self) { @age = 0 }

// Returns this tick's share of the way from `start` to `target`. Once an update has been blended
// in, that's all of it, so the blending adds no lag between updates.
pub fn Blend.step(edit self, start: Vector, target: Vector, settings: Settings) -> Vector {
  require start.fits(max_force), target.fits(max_force)
  claim result.is_part_of(target.minus(start))
  claim if @age + 1 >= settings.blend() { start.plus(result).is_part_of(target) }
  claim if @recovery == 0 {
    start.plus(result).is_on_way(start, target, max(settings.blend() - @age, 1))
  }

  ticks_left = max(settings.blend() - @age, 1)
  if @recovery > 0 {
    // Only new force comes back slowly. What's no longer wanted goes at the usual pace.
    kept = start.shared_with(target)
    release = kept.minus(start).scaled(1, ticks_left)
    return release.plus(@carry.step(target.minus(kept), max(ticks_left, @recovery + 1)))
  }

  gap = target.minus(start)
  share = gap.scaled(1, ticks_left)

  // Updates may keep starting the blend again, so a share that rounds to nothing might be lost.
  if share == zero { gap.nearest_unit() } else { share }
}

// Counts a tick. The hand may have sunk deep into a wall that faded, so each silent one makes the
// force come back more slowly.
pub fn Blend.advance(edit self, is_silent: Bool, settings: Settings) {
  @age = min(@age + 1, max_ticks)
  if is_silent {
    @recovery = min(@recovery + 1, settings.patience())
    @carry = Carry.new()
  } else {
    @recovery = max(@recovery - 1, 0)
  }
}
