// The message that carries an update. It's 20 bytes, and its numbers are little-endian.
//
//   byte 0       the session
//   bytes 1-4    the sender's tick
//   bytes 5-8    from the lowest bit: contact (1), size (11), u + 511 (10) and v + 511 (10)
//   bytes 9-13   all the energy credited in this session, in units of 1024
//   bytes 14-15  the ticks since the update before, or 0 if the guess is to follow no line
//   bytes 16-19  that update's contact and force, as in bytes 5-8
//
// Every field is a whole value and not a difference, so a message makes up for any that were lost
// before it, and one that arrives twice can't credit anything twice.

must only panic explicitly

import ./meter { Energy }
import ./polar { Coordinate, Polar, radius }

pub const message_size = 20
pub const credit_unit = 1024

pub type Message = [u8; message_size]

pub data Update {
  session: u8,
  tick: u32,
  is_in_contact: Bool,
  force: Polar,
  credit: Energy,
  previous: Previous = Previous {},
}

// The update that was sent `gap` ticks before another. A gap of 0 means that there's none to go by:
// none was sent within 65,535 ticks, or the change since then is only a ripple.
pub data Previous { gap: u16 = 0, is_in_contact: Bool = false, force: Polar = polar.zero }

// Rounds the credit down to a whole unit, so that the receiver never sees more than there is.
pub fn encode(update: Update) -> Message {
  units = update.credit / credit_unit

  var message = [u8(0); message_size]
  message[0] = update.session
  message.store_le32(1, update.tick)
  message.store_le32(5, force_word(update.is_in_contact, update.force))
  message[9] = u8(units % 256)
  message.store_le32(10, u32(units / 256))
  message.store_le16(14, update.previous.gap)
  message.store_le32(16, force_word(update.previous.is_in_contact, update.previous.force))
  message
}

fn force_word(is_in_contact: Bool, force: Polar) -> u32 {
  u32(
    Int(is_in_contact)
      + force.size * (1 << 1)
      + (force.u + radius) * (1 << 12)
      + (force.v + radius) * (1 << 22)
  )
}

// Returns none if the bytes have the wrong length, or a direction that doesn't exist.
pub fn decode(bytes: [u8]) -> Update? {
  if bytes.size != message_size { return none }
  (word, previous_word) = (Int(bytes.load_le32(5)), Int(bytes.load_le32(16)))
  Update {
    session: bytes[0],
    tick: bytes.load_le32(1),
    is_in_contact: word % 2 == 1,
    force: try force_in(word),
    credit: (Int(bytes[9]) + Int(bytes.load_le32(10)) * 256) * credit_unit,
    previous: Previous {
      gap: bytes.load_le16(14),
      is_in_contact: previous_word % 2 == 1,
      force: try force_in(previous_word),
    },
  }
}

fn force_in(word: Size) -> Polar? {
  u = try Coordinate.of((word >> 12) % 1024 - radius)
  v = try Coordinate.of((word >> 22) - radius)
  Polar { size: (word >> 1) % 2048, u, v }
}

pub spec fn credit_in(bytes: [u8]) -> Int {
  if bytes.size == message_size { decode(bytes)?.credit else 0 } else { 0 }
}

pub proof fn updates_read_back(update: Update) {
  claim decode(encode(update))
    == Update { ..update, credit: update.credit - update.credit % credit_unit }
}
