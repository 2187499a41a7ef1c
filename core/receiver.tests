import random
import ./meter { Energy }
import ./wire { Message, Update }

const usual = Settings { force_limit: 20_000, max_speed: 1000 }
const still = Vector {}
const direct = Settings { ..usual, blend_ticks: 1, max_change: 2_000_000 }

fn update_at(tick: u32, force: Vector, credit: Energy = usual.opening_credit) -> Message {
  wire.encode(Update { session: 0, tick, is_in_contact: true, force: polar.pack(force), credit })
}

fn receiver_given(settings: Settings, force: Vector) -> Receiver {
  var receiver = Receiver.new(settings)
  expect receiver.receive(update_at(10, force)) == :accepted
  receiver
}

fn Receiver.next_forces(edit self, count: Size) -> List<Int> {
  var forces = List<Int>()
  for _ in 0..count { forces.push(@tick(still).force.x) }
  forces
}

test "an update is blended in over a few ticks" {
  var receiver = receiver_given(usual, Vector { x: 240 })
  expect receiver.next_forces(4) == [80, 160, 240, 240]
  expect receiver.tick(still).limits.is_clear()
}

test "an update that brings the guess starts the blend again only if it ends a silence" {
  (quiet_ticks, forces) = each((1, [160, 240, 240]), (50, [240, 240, 240]), (51, [236, 238, 240]))
  var receiver = receiver_given(usual, Vector { x: 240 })
  _ = receiver.next_forces(quiet_ticks)
  expect receiver.receive(update_at(100, Vector { x: 240 })) == :accepted
  expect receiver.next_forces(3) == forces
}

test "a blend finishes even if updates keep starting it again" {
  var receiver = Receiver.new(Settings { ..usual, blend_ticks: 25 })
  for tick in 0..300 {
    _ = receiver.receive(update_at(u32(tick), Vector { x: 200 + tick % 2 }))
    _ = receiver.tick(still)
  }

  expect receiver.applied == Vector { x: 201 }
}

test "a blend finishes however often its force is sent again" {
  (blend_ticks, gap) = each((3, 1), (100, 25), (1 << 32, 25), (1 << 32, 1))
  var receiver = Receiver.new(Settings { ..usual, blend_ticks })
  for tick in 0..2000 {
    force = if tick < 1000 { Vector { x: 300, y: -400 } } else { zero }
    if tick % gap == 0 { _ = receiver.receive(update_at(u32(tick), force)) }
    command = receiver.tick(still)
    if tick % 1000 == 999 { expect command.force == force }
  }
}

test "a large step is taken at the rate that's allowed" {
  var receiver = receiver_given(usual, Vector { x: 4096 })
  expect receiver.tick(still).limits == Limits { change: true }
  expect receiver.next_forces(5) == [2000, 3000, 4000, 4096, 4096]
}

test "the slowest rate still reaches a slanted force, and lets go of it" {
  slanted = Vector { x: 30, y: -40 }
  var receiver = receiver_given(Settings { ..direct, max_change: 1, timeout: 1000 }, slanted)
  _ = receiver.next_forces(70)
  expect receiver.applied == slanted
  expect receiver.receive(update_at(80, zero)) == :accepted
  _ = receiver.next_forces(70)
  expect receiver.applied == zero
}

test "a force over the limit is cut to it, in the same direction" {
  var receiver = receiver_given(Settings { ..direct, force_limit: 100 }, Vector { x: 300, y: -400 })
  expect receiver.tick(still) == Command {
    force: Vector { x: 60, y: -80 },
    wanted: Vector { x: 300, y: -400 },
    is_in_contact: true,
    limits: Limits { force: true },
  }
}

test "when messages stop, the force holds for half of the timeout, and then fades" {
  var receiver = receiver_given(Settings { ..direct, timeout: 8 }, Vector { x: 200 })
  expect receiver.next_forces(9) == [200, 200, 200, 200, 150, 100, 50, 0, 0]
  command = receiver.tick(still)
  expect command.limits == Limits { silence: true } and not command.is_in_contact
}

test "the force comes back as slowly as it faded" {
  var receiver = receiver_given(Settings { ..direct, timeout: 8 }, Vector { x: 240 })
  expect receiver.next_forces(20).last() == 0
  expect receiver.receive(update_at(30, Vector { x: 240 })) == :accepted
  expect receiver.next_forces(3) == [48, 96, 144]
  expect receiver.receive(update_at(33, Vector { x: 240 })) == :accepted
  expect receiver.next_forces(3) == [192, 240, 240]
  expect receiver.take_overrides().map(entry => (entry.first_tick, entry.last_tick)) == [(4, 23)]
}

test "repeats, stragglers and junk don't keep the force alive" {
  var receiver = receiver_given(Settings { ..direct, timeout: 4 }, Vector { x: 200 })
  var foreign = update_at(11, Vector { x: 50 })
  foreign[0] = 1
  for expected in [200, 200, 100, 0] {
    expect receiver.tick(still).force.x == expected
    expect receiver.receive(update_at(each(9, 10), Vector { x: 50 })) == :stale
    expect receiver.receive(foreign) == :other_session
    expect receiver.receive("hello") == :malformed
  }
}

// After a long silence, gives each message to a receiver after its wait. The timeout is 9.
fn receipts_after_pause(messages: [(Size, u32)]) -> List<Receipt> {
  var receiver = receiver_given(Settings { ..direct, timeout: 9 }, Vector { x: 200 })
  var receipts = List<Receipt>()
  _ = receiver.next_forces(1000)
  for (wait, tick) in messages {
    _ = receiver.next_forces(wait)
    receipts.push(receiver.receive(update_at(tick, Vector { x: 200 })))
  }

  receipts
}

test "a run of late messages is believed after half of the timeout, rounded down" {
  expect receipts_after_pause([(0, 11), (3, 12), (1, 13)]) == [:late, :late, :accepted]
}

test "a gap of the timeout begins a new run of late messages" {
  expect receipts_after_pause([(0, 11), (8, 12)]) == [:late, :accepted]
  expect receipts_after_pause([(0, 11), (9, 12), (4, 13)]) == [:late, :late, :accepted]
}

test "a late message that isn't newer doesn't end a run, prolong it or begin another" {
  repeat = each(u32(11), u32(12))
  expect receipts_after_pause([(0, 12), (4, repeat), (0, 13)]) == [:late, :late, :accepted]
  expect receipts_after_pause([(0, 12), (4, repeat), (5, 13)]) == [:late, :late, :late]
  expect receipts_after_pause([(0, 12), (9, repeat), (4, 13)]) == [:late, :late, :late]
}

test "an accepted message ends a run of late ones" {
  expect receipts_after_pause([(0, 11), (0, 1010), (10, 1011), (3, 1012)])
    == [:late, :accepted, :late, :late]
}

test "a session's first message is never late" {
  var receiver = Receiver.new(usual)
  _ = receiver.next_forces(1000)
  expect receiver.receive(update_at(0, Vector { x: 200 })) == :accepted
}

// It holds no reserve, so a credit of 2048 just covers the worst tick at a force of 200.
const frugal = Settings { ..direct, max_speed: 10, opening_credit: 0, timeout: 10_000 }

fn receiver_with_credit(settings: Settings, credit: Energy) -> Receiver {
  var receiver = Receiver.new(settings)
  expect receiver.receive(update_at(10, Vector { x: 200 }, credit)) == :accepted
  receiver
}

test "a force is allowed only if the worst motion could be paid for" {
  var broke = receiver_with_credit(frugal, 0), short = receiver_with_credit(frugal, 1024)
  var covered = receiver_with_credit(frugal, 2048)
  expect broke.next_forces(2) == [0, 0]
  expect short.next_forces(2) == [102, 102]
  expect short.tick(still).limits == Limits { energy: true }
  expect covered.next_forces(2) == [200, 200]
}

test "a step that can't be paid for is put down to energy alone" {
  var receiver = receiver_with_credit(Settings { ..frugal, max_change: 150 }, 1024)
  expect receiver.tick(still).limits == Limits { energy: true }
}

test "a rate limit that holds a force up is named, even if energy cuts that force too" {
  var receiver = receiver_with_credit(Settings { ..frugal, max_change: 50 }, 2048)
  expect receiver.next_forces(4) == [50, 100, 150, 200]
  expect receiver.receive(update_at(100, zero, 2048)) == :accepted
  command = receiver.tick(Vector { x: 4 })
  expect command.force == Vector { x: 124 }
  expect command.limits == Limits { change: true, energy: true }
}

test "the account counts what the handle did, and returning a push needs no credit" {
  var receiver = receiver_with_credit(frugal, 102_400)
  _ = receiver.tick(still)
  _ = receiver.tick(Vector { x: -10, y: 7 })
  expect receiver.account.stored() == 2000 and receiver.account.delivered() == 0
  _ = receiver.tick(Vector { x: 9 })
  expect receiver.account.stored() == 200 and receiver.account.delivered() == 0
  _ = receiver.tick(Vector { x: 4 })
  expect receiver.account.stored() == 0 and receiver.account.delivered() == 600
  expect receiver.account.balance() == 102_400 - 600
}

// Its spring is 0.5 for each unit of distance.
const gentle = Settings { ..frugal, force_limit: 200, max_speed: 100, opening_credit: 102_400 }

test "a force that runs out of credit tapers off, and can still resist" {
  var receiver = receiver_with_credit(gentle, 102_400), last = 200
  for _ in 0..500 {
    force = receiver.tick(Vector { x: 10 }).force.x
    expect last - 10 <= force <= last
    last = force
  }

  expect last == 0 and 51_100 <= receiver.account.balance() <= 51_200
  for _ in 0..60 { last = receiver.tick(Vector { x: -10 }).force.x }
  expect last == 200
}

test "a slanted wall that has run out of credit comes back, even if its light force is one unit" {
  settings = Settings { ..gentle, force_limit: 64 }
  var receiver = Receiver.new(settings)
  _ = receiver.receive(update_at(0, Vector { x: 30, y: -40 }, settings.reserve()))
  for _ in 0..100 { _ = receiver.tick(Vector { x: -10, y: 10 }) }
  expect receiver.applied == Vector { x: 30, y: -40 }
}

test "a trembling hand doesn't make a force that's short of credit buzz" {
  var receiver = receiver_with_credit(gentle, each(51_200, 52_224, 61_440))
  var last = receiver.tick(still).force.x
  for at in 0..200 {
    force = receiver.tick(Vector { x: if at % 2 == 0 { 3 } else { -3 } }).force.x
    expect (force - last).abs() <= 4
    last = force
  }
}

test "a handle that's too fast is charged in full, and gets nothing until the debt is covered" {
  var receiver = receiver_with_credit(frugal, 2048)
  expect receiver.tick(still).force.x == 200
  expect receiver.tick(Vector { x: 50 }).limits == Limits { energy: true, speed: true }
  expect receiver.account.balance() == 2048 - 10_000
  expect receiver.next_forces(2) == [0, 0]
  expect receiver.receive(update_at(11, Vector { x: 200 }, 12_288)) == :accepted
  expect receiver.next_forces(1) == [200]
}

test "the record says when each limit acted, and by how much" {
  settings = Settings { ..direct, force_limit: 150, max_change: 100, timeout: 8 }
  var receiver = receiver_given(settings, Vector { x: 200 })
  expect receiver.next_forces(9) == [100, 150, 150, 150, 112, 74, 37, 0, 0]
  expect receiver.take_overrides() == [
    Override {
      limits: Limits { force: true, change: true },
      first_tick: 0,
      last_tick: 0,
      worst_error: 100,
    },
    Override { limits: Limits { force: true }, first_tick: 1, last_tick: 3, worst_error: 50 },
    Override { limits: Limits { silence: true }, first_tick: 4, last_tick: 8, worst_error: 200 },
  ]
  expect receiver.take_overrides() == []
}

test "a receiver whose count of ticks is full still pushes, fades and records" {
  var receiver = receiver_given(Settings { ..direct, timeout: 4 }, Vector { x: 200 })
  receiver.ticks = max_ticks - 1
  expect receiver.next_forces(4) == [200, 200, 100, 0]
  expect receiver.take_overrides().map(entry => entry.last_tick) == [max_ticks, max_ticks]
}

test "whatever a resting hand's sensor does, a starved force lies still, and comes back" (
  seed: u64,
) {
  var rng = random.new(seed)
  force_limit = rng.between(64, 1 << rng.between(6, 19))
  max_speed = rng.between(32, 1 << rng.between(5, 19))
  opening_credit = 64 * force_limit * max_speed
  var receiver = Receiver.new(Settings {
    ..direct,
    force_limit,
    max_speed,
    opening_credit,
    storage: opening_credit,
    timeout: 1 << 32,
  })

  // The balance starts below the reserve, and a short press doesn't refill it.
  (x, y, z) = (rng.between(-1, 1), rng.between(-1, 1), 2 * rng.below(2) - 1)
  wall = Vector { x: x * force_limit, y: y * force_limit, z: z * force_limit }
  _ = receiver.receive(update_at(0, wall, opening_credit / 2 - force_limit * max_speed / 8))
  press = Vector { x: -x * max_speed / 4, y: -y * max_speed / 4, z: -z * max_speed / 4 }
  for _ in 0..rng.below(4) { _ = receiver.tick(press) }

  noise = rng.between(1, max_speed / 32)
  var reading = zero, settled_balance = 0
  for at in 0..1500 {
    next = Vector { x: rng.between(0, noise), y: rng.between(0, noise), z: rng.between(0, noise) }
    last = receiver.applied
    force = receiver.tick(next.minus(reading)).force
    reading = next
    if at <= 500 {
      settled_balance = receiver.account.balance()
    } else {
      expect force == last and receiver.account.balance() >= settled_balance
    }
  }

  for _ in 0..400 { _ = receiver.tick(press) }
  expect not receiver.tick(still).limits.energy
}

fn Receiver.next_report(edit self, motion: Vector = still) -> Report? {
  _ = @tick(motion)
  report.decode(try @report())
}

test "the handle reports after its first tick, after an accepted update, and on a heartbeat" {
  var receiver = Receiver.new(usual), reported = List<(Int, u32?)>()
  expect receiver.report() is none
  for tick in 0..140 {
    if tick == 30 { expect receiver.receive(update_at(7, zero)) == :accepted }
    if tick == 40 { expect receiver.receive(update_at(6, zero)) == :stale }
    if tick == 135 { expect receiver.receive(update_at(8, zero)) == :late }
    if receiver.next_report() is some(made) { reported.push((made.tick, made.update)) }
  }

  expect reported == [(0, none), (25, none), (30, 7), (55, 7), (80, 7), (105, 7), (130, 7)]
}

test "a report names each limit since the one before, and no earlier one" {
  var receiver = receiver_given(Settings { ..usual, timeout: 16 }, Vector { x: 4096 })
  expect receiver.next_report()?.limits == Limits { change: true }
  expect receiver.next_report(Vector { y: 1001 }) is none
  _ = receiver.next_forces(2)
  expect receiver.next_report()?.limits == Limits { change: true, speed: true }
  _ = receiver.next_forces(3)
  expect receiver.next_report()?.limits == Limits { silence: true }
}

test "what's spent is exact, and negative while the player is ahead on pushing" {
  var receiver = receiver_given(Settings { ..direct, timeout: 4 }, Vector { x: 201 })
  expect receiver.next_report()?.spent == 0
  expect receiver.next_report(Vector { x: -3 })?.spent == -603
  expect receiver.next_report(Vector { x: 4 })?.spent == 201
}

test "a report tells of its own tick, whatever arrives before it's collected" {
  var receiver = receiver_given(usual, Vector { x: 200 })
  _ = receiver.tick(still)
  made = receiver.report() else panic("it's the first tick")
  expect receiver.receive(update_at(11, zero)) == :accepted
  expect receiver.receive(made) == :malformed
  expect receiver.report() == made
}
