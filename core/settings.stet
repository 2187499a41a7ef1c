// What the two ends of a link have to agree on.
//
// Nothing here depends on a unit, but the defaults suit millinewtons, micrometers and a tick of one
// millisecond. Energy is force times distance, which makes it nanojoules.

must only panic explicitly

import ./meter { Energy }
import ./polar { max_force }

pub type ForceSize = Int where 0 <= it <= max_force
pub type ForceChange = Int where 1 <= it <= 2 * max_force
pub type BlendTicks = Int where 1 <= it <= 1 << 32
pub type Speed = Int where 1 <= it <= 1_000_000

// Below four ticks, there's no room for a heartbeat and a fade.
pub type Timeout = Int where 4 <= it <= 1 << 32

// A count of ticks that's no more than the longest timeout.
pub type Timespan = Int where 0 <= it <= 1 << 32

pub data Settings {
  // No command is longer than this.
  force_limit: ForceSize,

  // The farthest that the handle can move along one axis in one tick.
  max_speed: Speed,

  // The force is zero by this many ticks after the latest message.
  timeout: Timeout = 100,

  // The credit that a session starts with. The receiver needs some before it can push at all.
  opening_credit: Energy = 50_000_000,

  // How much of the player's own energy can be kept, and given back without credit.
  storage: Energy = 1_000_000_000,

  // The step that an update brings is spread over this many ticks, or a heartbeat's if that's
  // fewer. With 1, it's taken at once.
  blend_ticks: BlendTicks = 3,

  // The most that a command differs from the one before, unless a safety limit cuts it.
  max_change: ForceChange = 1000,

  // A receiver ignores other sessions. Use a new number whenever the ends are made again, so that a
  // late message from the last session can't bring its credit with it.
  session: u8 = 0,

  // If no report has confirmed the latest update after this many ticks, another is sent. With 0, it
  // never is.
  repeat_after: Size = 0,

  // The most energy that the sender may add by itself in the whole session, for a handle that
  // reports that it's short.
  allowance: Energy = 0,

  // After each update the sender rests, and a change of force brings no other until this many ticks
  // later. With 0 or 1, there's no rest.
  spacing: Size = 0,
}

// The sender is never quiet for longer than this, so that silence means a broken link.
pub fn Settings.heartbeat(self) -> Int { @timeout / 4 }

// The ticks that a blend takes. Heartbeats could start a longer one again before it finished.
pub fn Settings.blend(self) -> Int { min(@blend_ticks, @heartbeat()) }

// The force starts to fade after this many quiet ticks. One lost heartbeat isn't enough.
pub fn Settings.patience(self) -> Int { @timeout / 2 }

// The part of its balance that the receiver never plans to spend.
pub fn Settings.reserve(self) -> Energy { @opening_credit / 2 }
