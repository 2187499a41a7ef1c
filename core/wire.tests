const sample = Update {
  session: 7,
  tick: 0x0403_0201,
  is_in_contact: true,
  force: Polar { size: 0x100, u: -510, v: 1 },
  credit: 0x0a_0908_0706 * 1024 + 1023,
  previous: Previous { gap: 0x0c0b, is_in_contact: false, force: Polar { size: 3, u: 1, v: -510 } },
}

test "an update's format, worked by hand" {
  expect encode(sample)[..14] == [7, 1, 2, 3, 4, 0x01, 0x12, 0x00, 0x80, 6, 7, 8, 9, 10]
  expect encode(sample)[14..] == [11, 12, 0x06, 0x00, 0x60, 0x00]
}

test "an update reads back, with its credit rounded down" (update: Update) {
  expect decode(encode(update)) == Update { ..update, credit: update.credit / 1024 * 1024 }
}

test "bytes that decode are the only spelling of their update" (bytes: Message) {
  if decode(bytes) is some(update) { expect encode(update) == bytes }
}

test "a message of the wrong length is refused" {
  expect decode(List.filled(each(0, 13, 14, 15, 19, 21, 28, 40), u8(0))) is none
}

test "a direction that's off the octahedron is refused" {
  var message = encode(sample)
  message.store_le32(each(5, 16), each(u32(1023 << 12), u32(1023 << 22)))
  expect decode(message) is none
}
