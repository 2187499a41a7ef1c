// The report that the handle sends back. It's 22 bytes, and its numbers are little-endian.
//
//   byte 0       the session
//   bytes 1-8    the handle's tick
//   byte 9       from the lowest bit: force, change, energy, speed, silence, whether an update has
//                been accepted, and two zeros
//   bytes 10-13  the sender's tick for that update, or 0 if there's none
//   bytes 14-21  the energy spent, in two's complement
//
// Its size is all that tells it from an update, so the two must never be the same.

must only panic explicitly

import ./meter { max_energy, max_work }
import ./predictor { max_ticks }
import ./record { Limits }
import ./wire { Update }

pub const report_size = 22

pub type ReportMessage = [u8; report_size]

// All that a handle's account can reach.
pub type Spent = Int where -max_energy <= it <= 2 * max_work

pub data Report {
  session: u8,

  // The handle's tick that the report followed. It can outrun the sender's 2^32, in a pause.
  tick: Size,

  // The sender's tick for the update that the handle last accepted.
  update: u32?,

  // What the handle has delivered, less what it has stored.
  spent: Spent,

  // Every limit that a command has named since the report before.
  limits: Limits,
}

pub fn encode(report: Report) -> ReportMessage {
  limits = report.limits

  var message = [u8(0); report_size]
  message[0] = report.session
  message.store_le64(1, u64(report.tick))
  message[9] = u8(
    Int(limits.force)
      + Int(limits.change) * 2
      + Int(limits.energy) * 4
      + Int(limits.speed) * 8
      + Int(limits.silence) * 16
      + Int(report.update is not none) * 32
  )
  message.store_le32(10, report.update else 0)
  message.store_le64(14, u64.wrap(report.spent))
  message
}

// Returns none for any bytes that `encode` couldn't have written.
pub fn decode(bytes: [u8]) -> Report? {
  if bytes.size != report_size { return none }
  (tick, flags, update) = (bytes.load_le64(1), bytes[9], bytes.load_le32(10))
  has_update = flags & 32 != 0
  if tick > max_ticks or flags >= 64 or (update != 0 and not has_update) { return none }
  Report {
    session: bytes[0],
    tick: Int(tick),
    update: if has_update { update } else { none },
    spent: try Spent.of(Int.wrap(bytes.load_le64(14))),
    limits: Limits {
      force: flags & 1 != 0,
      change: flags & 2 != 0,
      energy: flags & 4 != 0,
      speed: flags & 8 != 0,
      silence: flags & 16 != 0,
    },
  }
}

pub proof fn reports_read_back(report: Report) { claim decode(encode(report)) == report }

pub proof fn kinds_are_told_apart(report: Report, update: Update) {
  claim wire.decode(encode(report)) is none
  claim decode(wire.encode(update)) is none
}
