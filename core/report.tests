import ./wire { Message }

const sample = Report {
  session: 7,
  tick: 0x07_0605_0403_0201,
  update: 0x0b0a_0908,
  spent: -2,
  limits: Limits { force: true, energy: true, silence: true },
}

test "a report's format, worked by hand" {
  expect encode(sample)[..14] == [7, 1, 2, 3, 4, 5, 6, 7, 0, 0x35, 8, 9, 10, 11]
  expect encode(sample)[14..] == [0xfe, 0xff, 0xff, 0xff, 0xff, 0xff, 0xff, 0xff]

  other = Report { ..sample, update: none, limits: Limits { change: true } }
  expect encode(other)[9..14] == [0x02, 0, 0, 0, 0]
}

test "a report reads back exactly" (report: Report) { expect decode(encode(report)) == report }

test "a report at the end of each range reads back exactly" {
  report = Report {
    ..sample,
    tick: each(0, 1 << 32, 1 << 56),
    update: each(u32(0), u32.max_value()),
    spent: each(1 - (1 << 50), 0, 1 << 53),
  }

  expect decode(encode(report)) == report
}

test "bytes that decode are the only spelling of their report" (report: Report, byte: u8) {
  for at in 0..report_size {
    var bytes = encode(report)
    bytes[at] = byte
    if decode(bytes) is some(altered) { expect encode(altered) == bytes }
  }
}

test "a report of the wrong length is refused" {
  expect decode(List.filled(each(0, 20, 21, 23, 24, 44), u8(0))) is none
}

test "a tick or an energy that no handle can reach is refused" {
  (at, number) = each((1, (1 << 56) + 1), (1, -1), (14, (1 << 53) + 1), (14, -(1 << 50)))
  var bytes = encode(sample)
  bytes.store_le64(at, u64.wrap(number))
  expect decode(bytes) is none
}

test "a report is never taken for an update, or an update for a report" (
  report: Report,
  update: Message,
) {
  expect wire.decode(encode(report)) is none
  expect decode(update) is none
}
