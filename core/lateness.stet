// Tells a simulation that was paused from a message that was held up on the way.
//
// Either way the message looks late, since the handle has counted ticks that the sender hasn't. But
// a simulation that has resumed keeps sending newer ones, so a long enough run of them is believed.

must only panic explicitly

import ./settings { Settings }

// Its times are the handle's ticks since a message was last accepted.
pub data LateRun { began_at: Size, newest_at: Size, newest_tick: u32 }

// Returns the run once a late message from the sender's `tick` has arrived.
pub fn run_after(run: LateRun?, tick: u32, now: Size, settings: Settings) -> LateRun {
  if run is some(current) {
    if tick <= current.newest_tick { return current }
    if now - current.newest_at < settings.timeout {
      return LateRun { ..current, newest_at: now, newest_tick: tick }
    }
  }

  LateRun { began_at: now, newest_at: now, newest_tick: tick }
}

pub fn LateRun.is_believed(self, settings: Settings) -> Bool {
  @newest_at - @began_at >= settings.patience()
}
