// Sessions in which the handle reports back, through the public calls alone.

import deadband {
  Command, Limits, Message, Receipt, Receiver, Report, ReportMessage, Sender, Settings, Vector,
}

const usual = Settings { force_limit: 8000, max_speed: 1000 }

// Both ends, on a link that delays nothing, and all that has passed between them.
unique type Link {
  sender: Sender,
  receiver: Receiver,

  // These go by the sender's ticks.
  updates: Map<Int, Message> = Map(),
  receipts: Map<Int, Receipt> = Map(),

  // These go by the handle's.
  commands: List<Command> = [],
  reports: Map<Int, ReportMessage> = Map(),
}

fn Link.new(settings: Settings) -> Link {
  Link { sender: Sender.new(settings), receiver: Receiver.new(settings) }
}

// The simulation sees no motion, and is in contact while it has a force.
fn Link.simulate(edit self, force: Int, is_lost: Bool = false) {
  tick = @sender.ticks
  message = @sender.tick(Vector { x: force }, Vector {}, force != 0) else return
  @updates[tick] = message
  if not is_lost { @receipts[tick] = @receiver.receive(message) }
}

fn Link.move_handle(edit self, motion: Int = 0, is_lost: Bool = false) {
  tick = @receiver.ticks
  @commands.push(@receiver.tick(Vector { x: motion }))
  message = @receiver.report() else return
  expect message.size <= 24
  @reports[tick] = message
  if not is_lost { expect @sender.receive(message) == :accepted }
}

fn Link.run(edit self, force: Int, ticks: Int) {
  for _ in 0..ticks {
    @simulate(force)
    @move_handle()
  }
}

test "on a good link, a report follows each update and confirms it" {
  var link = Link.new(usual)
  expect link.sender.report is none and link.sender.ticks_since_report() is none
  expect link.sender.expected_balance() is none
  for tick in 0..100 {
    link.simulate(3000)
    expect link.sender.is_confirmed == (tick % 25 != 0)
    link.move_handle()
    expect link.sender.is_confirmed and link.sender.ticks_since_report() == tick % 25
    expect link.sender.report?.update == u32(tick - tick % 25)
    expect link.sender.expected_balance() == 50_000_000
  }

  expect link.updates.keys() == [0, 25, 50, 75] and link.reports.keys() == [0, 25, 50, 75]
}

// Returns a link just after its tick 75. Its handle was jerked into debt on tick 60.
fn link_after_jerk(settings: Settings) -> Link {
  var link = Link.new(settings)
  for tick in 0..=75 {
    link.simulate(6000)
    link.move_handle(if tick == 60 { 10_000 } else { 0 })
  }

  link
}

test "the game can see that the handle is in debt" {
  var link = link_after_jerk(usual)
  expect link.sender.report == Report {
    session: 0,
    tick: 75,
    update: 75,
    spent: 60_160_000,
    limits: Limits { speed: true, energy: true },
  }

  link.run(6000, 300)
  expect link.sender.credited == 50_000_000 and link.sender.expected_balance() == -10_160_000
  expect link.commands[60..].all(command => command.force == Vector {})
}

test "a report that's old, cut short or from another run changes nothing" {
  var link = link_after_jerk(usual)
  var other = Link.new(Settings { ..usual, session: 1 }), longer = Link.new(usual)
  other.run(6000, 101)
  longer.run(6000, 501)

  (latest, last) = (link.reports[75], link.sender.report)
  expect link.sender.receive(latest) == :stale
  expect link.sender.receive(link.reports[50]) == :stale
  expect link.sender.receive(latest[..latest.size - 1]) == :malformed
  expect link.sender.receive(link.updates[75]) == :malformed
  expect link.sender.receive(other.reports[100]) == :other_session
  expect link.sender.receive(longer.reports[500]) == :malformed
  expect link.receiver.receive(latest) == :malformed

  expect link.sender.report == last and link.sender.is_confirmed
  expect link.sender.credited == 50_000_000
}
