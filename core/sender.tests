// The sender alone. What walls and corners earn is tested in tests/walls.tests.

import ./record { Limits }

const usual = Settings { force_limit: 20_000, max_speed: 1000 }
const still = Vector {}

// Returns the positions of the forces that were sent.
fn Sender.sent_of(edit self, forces: [Int], motion: Vector = still) -> List<Int> {
  var sent = List<Int>()
  for at, x in forces {
    if @tick(Vector { x }, motion, true) is not none { sent.push(at) }
  }

  sent
}

test "a steady force is sent at once, and then only on the heartbeat" {
  var sender = Sender.new(usual)
  expect sender.sent_of(List.filled(80, 5000)) == [0, 25, 50, 75]
}

test "a change is sent when it leaves the zone" {
  var sender = Sender.new(usual)
  expect sender.sent_of([1000, 1100, 900, 1133, 1134]) == [0, 4]
}

test "a change that's sent on a weak force is skipped on a strong one, or in a quick movement" {
  var weak = Sender.new(usual), strong = Sender.new(usual), quick = Sender.new(usual)
  expect weak.sent_of([1000, 1200]) == [0, 1]
  expect strong.sent_of([8000, 8200]) == [0]
  expect quick.sent_of([1000, 1200], Vector { y: 800 }) == [0]
}

test "the zone can be narrowed while the link is running" {
  var sender = Sender.new(usual)
  expect sender.sent_of([1000, 1050]) == [0]
  sender.zone = Zone { share: 10 }
  expect sender.sent_of([1050]) == [0]
}

test "a steady rise is left to the prediction" {
  var sender = Sender.new(Settings { ..usual, timeout: 4000 })
  expect sender.sent_of(List.filled_by(100, i => 4000 + 20 * i)) == [0, 24]
}

test "a change of contact is sent however wide the zone is" (contacts: List<Bool>) {
  var sender = Sender.new(Settings { ..usual, timeout: 1 << 32 }, Zone { floor: max_force })
  for at, is_in_contact in contacts {
    message = sender.tick(still, still, is_in_contact)
    expect (message is not none) == (at == 0 or is_in_contact != contacts[at - 1])
    if message is some(bytes) { expect wire.decode(bytes)?.is_in_contact == is_in_contact }
  }
}

test "a runaway force is sent as just over the highest limit, in its own direction" {
  var sender = Sender.new(usual)
  message = sender.tick(Vector { y: -1_000_000_000 }, still, true) else panic("not sent")
  update = wire.decode(message) else panic("not valid")
  expect update.force.unpack() == Vector { y: -1_003_520 }
}

test "a session ends before its ticks would wrap around" {
  var sender = Sender.new(usual)
  sender.ticks = (1 << 32) - 1
  expect sender.tick(still, still, true) is not none
  expect sender.tick(still, still, false) fails :out_of_ticks
}

test "a motor earns the work that it does, and the next message carries it" {
  var sender = Sender.new(Settings { ..usual, opening_credit: 0 })
  _ = sender.tick(Vector { x: 1024 }, still, false)
  for _ in 0..10 {
    expect sender.tick(Vector { x: 1024 }, Vector { x: 50 }, false) is none
  }

  sender.grant(2048 + 7)
  expect sender.credited == 10 * 50 * 1024 + 2048 + 7
  message = sender.tick(Vector { x: 1024 }, still, true) else panic("not sent")
  expect wire.decode(message)?.credit == 10 * 50 * 1024 + 2048
}

test "work is counted on every axis, and a force across the motion does none" {
  for (motion, work) in [
    (Vector { y: 10 }, -3000),
    (Vector { y: -10 }, 3000),
    (Vector { z: 10 }, 7000),
    (Vector { x: 1, y: 2, z: 3 }, 1700),
    (Vector { x: -2, y: 1, z: 1 }, 0),
  ] {
    var sender = Sender.new(usual)
    for moved in [still, motion] {
      _ = sender.tick(Vector { x: 200, y: -300, z: 700 }, moved, true)
    }

    expect sender.credited == usual.opening_credit + max(work, 0)
  }
}

test "a runaway force earns only what the largest would" {
  var sender = Sender.new(Settings { ..usual, force_limit: max_force, opening_credit: 0 })
  runaway = Vector { y: -600_000_000, z: 800_000_000 }
  for moved in [still, Vector { y: -1, z: 2 }] { _ = sender.tick(runaway, moved, true) }
  expect sender.credited == 600_000 + 2 * 800_000
}

test "a motor that starts at the force limit or above it earns the mean of that tick" {
  var sender = Sender.new(Settings { ..usual, opening_credit: 0 })
  _ = sender.tick(Vector { x: each(20_000, 90_000) }, Vector { x: 10 }, false)
  expect sender.credited == 10_000 * 10
}

test "a session ends before its credit would wrap around" {
  var sender = Sender.new(Settings { ..usual, opening_credit: meter.max_energy - 5 })
  expect sender.grant(6) fails :out_of_credit
  expect sender.tick(Vector { x: 12 }, Vector { x: 1 }, false) fails :out_of_credit
  sender.grant(5)
  expect sender.credited == meter.max_energy and sender.ticks == 0
}

fn report_of(tick: Size, update: u32?) -> report.ReportMessage {
  report.encode(Report { session: 0, tick, update, spent: 0, limits: Limits {} })
}

test "before the first update, a report can name none, and confirms nothing" {
  var sender = Sender.new(usual)
  expect sender.receive(report_of(0, 0)) == :malformed
  expect sender.receive(report_of(0, none)) == :accepted
  expect not sender.is_confirmed
}

test "a report that's wrong in several ways gets the first receipt that fits" {
  var sender = Sender.new(usual)
  _ = sender.sent_of(List.filled(30, 5000))
  expect sender.receive(report_of(9, 0)) == :accepted

  // It's stale, and names a tick that has passed but is after the latest update's.
  var bytes = report_of(9, 26)
  expect sender.receive(bytes) == :malformed
  bytes[0] = 1
  expect sender.receive(bytes) == :other_session
  bytes[9] = 0xff
  expect sender.receive(bytes) == :malformed
}

test "an update stays confirmed until the next, whatever later reports name" {
  var sender = Sender.new(usual)
  _ = sender.sent_of(List.filled(26, 5000))
  expect sender.receive(report_of(25, 25)) == :accepted and sender.is_confirmed
  expect sender.receive(report_of(26, if each(true, false) { u32(0) } else { none })) == :accepted
  expect sender.sent_of(List.filled(24, 5000)) == [] and sender.is_confirmed
  expect sender.sent_of([5000]) == [0] and not sender.is_confirmed
}

fn report_of_spending(tick: Size, spent: report.Spent, limits: Limits) -> report.ReportMessage {
  report.encode(Report { session: 0, tick, update: none, spent, limits })
}

test "a top-up takes a report of the energy limit, and a balance below the opening credit" {
  (spent, limits, added) = each(
    (700, Limits { energy: true }, 700),
    (1, Limits { energy: true }, 1),
    (0, Limits { energy: true }, 0),
    (-700, Limits { energy: true }, 0),
    (1 << 53, Limits { energy: true }, 1000),
    (700, Limits { force: true, change: true, speed: true, silence: true }, 0),
  )

  var sender = Sender.new(Settings { ..usual, allowance: 1000 })
  expect sender.receive(report_of_spending(0, spent, limits)) == :accepted
  expect sender.credited == usual.opening_credit + added and sender.allowance_left == 1000 - added
}

test "a grant makes up part of a shortfall, and uses none of the allowance" {
  var sender = Sender.new(Settings { ..usual, allowance: 1000 })
  sender.grant(300)
  expect sender.allowance_left == 1000
  _ = sender.receive(report_of_spending(0, 700, Limits { energy: true }))
  expect sender.expected_balance() == usual.opening_credit and sender.allowance_left == 600
}

test "a top-up stops at the session's room, and keeps the rest of the allowance" {
  var sender =
    Sender.new(Settings { ..usual, opening_credit: meter.max_energy - 5, allowance: 1000 })
  for tick in 0..2 {
    expect sender.receive(report_of_spending(tick, 700, Limits { energy: true })) == :accepted
    expect sender.credited == meter.max_energy and sender.allowance_left == 995
  }

  expect sender.tick(still, still, true) is not none
}
