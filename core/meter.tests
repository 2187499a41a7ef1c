fn readings_after(works: [Int], storage: Energy) -> (Int, Int) {
  var meter = Meter.new(), given = 0
  for work in works { given += meter.count(work, storage) }
  (meter.stored, given)
}

test "returning the player's own energy gives nothing" {
  expect readings_after([-30, -20, 40], 100) == (10, 0)
  expect readings_after([-30, -20, 40, 25], 100) == (0, 15)
}

test "energy that was given isn't undone by a later push" {
  expect readings_after([15, -40], 100) == (40, 15)
}

test "a meter keeps no more of a push than the storage" {
  expect readings_after([-500, 500], 100) == (0, 400)
  expect readings_after([-30, 30, -5, 5], 0) == (0, 35)
}
