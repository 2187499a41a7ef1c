const too_strong = Limits { force: true }
const unpaid = Limits { energy: true }

test "an entry in the record ends at a gap, or when other limits act" {
  var record = Record.new()
  record.note(3, too_strong, 10)
  record.note(4, too_strong, 30)
  record.note(5, too_strong, 20)
  record.note(6, unpaid, 1)
  record.note(8, unpaid, 2)
  expect record.take_all() == [
    Override { limits: too_strong, first_tick: 3, last_tick: 5, worst_error: 30 },
    Override { limits: unpaid, first_tick: 6, last_tick: 6, worst_error: 1 },
    Override { limits: unpaid, first_tick: 8, last_tick: 8, worst_error: 2 },
  ]
  expect record.take_all() == []
}

test "a full record merges the rest into its last entry, and says so" {
  var record = Record.new()
  for run in 0..1000 {
    record.note(2 * run, if run == 500 { unpaid } else { too_strong }, 1000 - run)
  }

  entries = record.take_all()
  expect entries.size == 128 and entries.count(entry => entry.is_merged) == 1
  expect entries[127] == Override {
    limits: Limits { force: true, energy: true },
    first_tick: 254,
    last_tick: 1998,
    worst_error: 873,
    is_merged: true,
  }
}
