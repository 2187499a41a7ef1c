// Times an hour of ticks at 1 kHz through both ends, with a hand that circles in a springy bowl.

import deadband { Receiver, Sender, Settings, Vector, Zone }
import math { tau }

const hour = 3_600_000
const period = 2000

fn position_at(tick: Int) -> Vector {
  angle = tau * F64(tick % period) / F64(period)
  Vector { x: wave(angle, 30_000.0), y: wave(2.0 * angle, 15_000.0), z: wave(3.0 * angle, 5000.0) }
}

fn wave(angle: F64, size: F64) -> Int {
  (angle.sin() * size).round().to_int() else panic("a sine is finite")
}

// Returns the force and the motion on each tick of one lap.
fn lap() -> List<(Vector, Vector)> {
  List.filled_by(period, tick => {
    (now, before) = (position_at(tick), position_at(tick + period - 1))
    force = Vector { x: -now.x / 5, y: -now.y / 5, z: -now.z / 5 }
    (force, Vector { x: now.x - before.x, y: now.y - before.y, z: now.z - before.z })
  })
}

fn time_an_hour(name: Str, settings: Settings, zone: Zone, has_reports: Bool = false) {
  inputs = lap()
  var sender = Sender.new(settings, zone), receiver = Receiver.new(settings)
  var sent = 0, limited = 0
  start = Clock.monotonic()
  for tick in 0..hour {
    (force, motion) = inputs[tick % period]
    if sender.tick(force, motion, true) is some(message) {
      sent += Int(receiver.receive(message) == :accepted)
    }

    limited += Int(not receiver.tick(motion).limits.is_clear())
    if has_reports and receiver.report() is some(report) { _ = sender.receive(report) }
  }

  nanoseconds = (Clock.monotonic() - start).micros() * 1000 / hour
  Console.print("{name}: {nanoseconds} ns a tick, {sent} messages, {limited} ticks limited")
}

fn main() {
  usual = Settings { force_limit: 8000, max_speed: 1000 }
  time_an_hour("usual", usual, Zone {})

  starved = Settings { ..usual, force_limit: 2000, opening_credit: 1_000_000, storage: 0 }
  no_zone = Zone { floor: 0, share: 0, fast_share: 0 }
  time_an_hour("no zone, tight limits", starved, no_zone)

  reporting = Settings { ..starved, repeat_after: 1, allowance: 1 << 40 }
  time_an_hour("the same, with reports and top-ups", reporting, no_zone, has_reports: true)
}
