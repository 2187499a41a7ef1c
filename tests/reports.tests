// Sessions in which the handle reports back, through the public calls alone.

import deadband { Limits, Report, Settings, Vector }
import ./helpers/common { usual }
import ./helpers/link { Link }

const repeating = Settings { ..usual, repeat_after: 5 }
const generous = Settings { ..usual, allowance: 100_000_000 }

test "on a good link, a report follows each update and confirms it" {
  var link = Link.two_way(each(usual, repeating))
  expect link.sender.report is none and link.sender.ticks_since_report() is none
  expect link.sender.expected_balance() is none
  for tick in 0..100 {
    link.send(Vector { x: 3000 })
    expect link.sender.is_confirmed == (tick % 25 != 0)
    _ = link.move_handle()
    expect link.sender.is_confirmed and link.sender.ticks_since_report() == tick % 25
    expect link.sender.report?.update == u32(tick - tick % 25)
    expect link.sender.expected_balance() == 50_000_000
  }

  expect link.updates.keys() == [0, 25, 50, 75] and link.reports.keys() == [0, 25, 50, 75]
}

test "a repeat makes up for losing the update that ends a push" {
  (settings, sent, limp_from) =
    each((repeating, [0, 25, 40, 45, 70], 51), (usual, [0, 25, 40, 65, 90], 71))
  var link = Link.two_way(settings)
  link.hold(Vector { x: 6000 }, 40)
  for tick in 40..95 {
    link.carries_updates = tick != 40
    _ = link.tick(Vector {}, is_in_contact: false)
  }

  expect link.updates.keys() == sent
  for tick, command in link.commands { expect (command.force == Vector {}) == (tick >= limp_from) }
}

test "a heartbeat is repeated until a report gets through, and the next counts from there" {
  var link = Link.two_way(repeating)
  for tick in 0..100 {
    link.carries_reports = not (25 <= tick <= 39)
    _ = link.tick(Vector { x: 3000 })
  }

  expect link.updates.keys() == [0, 25, 30, 35, 40, 65, 90]
}

test "a report of an earlier update doesn't confirm the latest" {
  var link = Link.two_way(repeating)
  for tick in 0..100 {
    if tick == 32 {
      expect link.sender.receive(link.reports[25]) == :accepted and not link.sender.is_confirmed
    }

    link.carries_updates = tick != 30
    link.carries_reports = tick != 25
    _ = link.tick(Vector { x: 3000 })
  }

  expect link.updates.keys() == [0, 25, 30, 35, 60, 85]
}

test "a repeat carries its own tick's force and credit" {
  var link = Link.two_way(repeating)
  link.carries_updates = false
  _ = link.tick(Vector { x: 200 })
  link.carries_updates = true
  link.sender.grant(1 << 20)

  // This change is inside the zone.
  link.hold(Vector { x: 210 }, 5)
  expect link.updates.keys() == [0, 5]
  expect link.commands[5].wanted == Vector { x: 210 }
  expect link.receiver.account.credited == (50_000_000 + (1 << 20)) / 1024 * 1024
}

test "the handle reports all through a pause, and a late update isn't confirmed" {
  var link = Link.two_way(repeating)
  link.hold(Vector { x: 6000 }, 100)
  for tick in 100..5100 {
    _ = link.move_handle()
    expect link.reports.has(tick) == (tick % 25 == 0)
    expect link.sender.report?.update == 75
    expect link.sender.report?.limits == Limits { silence: tick >= 125 }
  }

  for tick in 100..200 {
    receipt = link.offer(Vector { x: 6000 })
    _ = link.move_handle()
    expect link.sender.is_confirmed == (tick >= 150)
    expect receipt
      == if tick < 150 and tick % 5 == 0 {
        :late
      } else if tick % 25 == 0 {
        :accepted
      } else {
        none
      }
  }
}

// Returns a link just after its tick 75. Its handle was jerked into debt on tick 60.
fn link_after_jerk(settings: Settings) -> Link {
  var link = Link.two_way(settings)
  for tick in 0..=75 {
    link.send(Vector { x: 6000 })
    _ = link.move_handle(Vector { x: if tick == 60 { 10_000 } else { 0 } })
  }

  link
}

test "the game can see that the handle is in debt" {
  var link = link_after_jerk(usual)
  expect link.sender.report == Report {
    session: 0,
    tick: 75,
    update: 75,
    spent: 60_160_000,
    limits: Limits { speed: true, energy: true },
  }

  link.hold(Vector { x: 6000 }, 300)
  expect link.sender.credited == 50_000_000 and link.sender.expected_balance() == -10_160_000
  expect link.commands[60..].all(command => command.force == Vector {})
}

test "a top-up pays off a debt with the next update, and is paid once" {
  var link = link_after_jerk(generous)
  expect link.sender.report?.limits == Limits { speed: true, energy: true }
  expect link.sender.report?.spent == 60_160_000
  expect link.sender.credited == 110_160_000 and link.sender.allowance_left == 39_840_000

  link.hold(Vector { x: 6000 }, 31)
  expect link.commands[60..100].all(command => command.force == Vector {})
  expect link.commands[100].force.x == 1000 and link.commands[106].force.x == 6016
  expect link.sender.report is some(last) and last.tick == 100 and last.limits.energy
  expect link.sender.credited == 110_160_000 and link.sender.allowance_left == 39_840_000
}

test "an allowance that's too small is used up, and the handle stays limp" {
  var link = link_after_jerk(Settings { ..usual, allowance: 20_000_000 })
  for _ in 0..300 {
    expect link.sender.credited == 70_000_000 and link.sender.allowance_left == 0
    expect link.sender.expected_balance() == 9_840_000
    link.hold(Vector { x: 6000 }, 1)
  }

  expect link.commands[60..].all(command => command.force == Vector {})
}

test "a report that's old, cut short or from another run changes nothing" {
  var link = link_after_jerk(generous)
  var other = Link.two_way(Settings { ..usual, session: 1 }), longer = Link.two_way(usual)
  other.hold(Vector { x: 6000 }, 101)
  longer.hold(Vector { x: 6000 }, 501)

  (latest, last) = (link.reports[75], link.sender.report)
  expect link.sender.receive(latest) == :stale
  expect link.sender.receive(link.reports[50]) == :stale
  expect link.sender.receive(latest[..latest.size - 1]) == :malformed
  expect link.sender.receive(link.updates[75]) == :malformed
  expect link.sender.receive(other.reports[100]) == :other_session
  expect link.sender.receive(longer.reports[500]) == :malformed
  expect link.receiver.receive(latest) == :malformed

  expect link.sender.report == last and link.sender.is_confirmed
  expect link.sender.credited == 110_160_000 and link.sender.allowance_left == 39_840_000
}
