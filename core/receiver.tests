import ./wire { Message, Update }

const usual = Settings { force_limit: 20_000, max_speed: 1000 }
const direct = Settings { ..usual, blend_ticks: 1, max_change: 2_000_000 }

fn update_at(tick: u32, force: Vector) -> Message {
  wire.encode(Update { session: 0, tick, is_in_contact: true, force: polar.pack(force), credit: 0 })
}

fn receiver_given(settings: Settings, force: Vector) -> Receiver {
  var receiver = Receiver.new(settings)
  expect receiver.receive(update_at(10, force)) == :accepted
  receiver
}

fn Receiver.next_forces(edit self, count: Size) -> List<Int> {
  var forces = List<Int>()
  for _ in 0..count { forces.push(@tick().force.x) }
  forces
}

test "an update is blended in over a few ticks" {
  var receiver = receiver_given(usual, Vector { x: 240 })
  expect receiver.next_forces(4) == [80, 160, 240, 240]
  expect receiver.tick().limits.is_clear()
}

test "a large step is taken at the rate that's allowed" {
  var receiver = receiver_given(usual, Vector { x: 4096 })
  expect receiver.tick().limits == Limits { change: true }
  expect receiver.next_forces(5) == [2000, 3000, 4000, 4096, 4096]
}

test "a force over the limit is cut to it, in the same direction" {
  var receiver = receiver_given(Settings { ..direct, force_limit: 100 }, Vector { x: 300, y: -400 })
  expect receiver.tick() == Command {
    force: Vector { x: 60, y: -80 },
    wanted: Vector { x: 300, y: -400 },
    is_in_contact: true,
    limits: Limits { force: true },
  }
}

test "when messages stop, the force holds for half of the timeout, and then fades" {
  var receiver = receiver_given(Settings { ..direct, timeout: 8 }, Vector { x: 200 })
  expect receiver.next_forces(9) == [200, 200, 200, 200, 150, 100, 50, 0, 0]
  command = receiver.tick()
  expect command.limits == Limits { silence: true } and not command.is_in_contact
}

test "the force comes back smoothly when messages do" {
  var receiver = receiver_given(Settings { ..usual, timeout: 8 }, Vector { x: 240 })
  expect receiver.next_forces(20).last() == 0
  expect receiver.receive(update_at(30, Vector { x: 240 })) == :accepted
  expect receiver.next_forces(3) == [80, 160, 240]
}

test "repeats, stragglers and junk don't keep the force alive" {
  var receiver = receiver_given(Settings { ..direct, timeout: 4 }, Vector { x: 200 })
  var foreign = update_at(11, Vector { x: 50 })
  foreign[0] = 1
  for expected in [200, 200, 100, 0] {
    expect receiver.tick().force.x == expected
    expect receiver.receive(update_at(each(9, 10), Vector { x: 50 })) == :stale
    expect receiver.receive(foreign) == :other_session
    expect receiver.receive("hello") == :malformed
  }
}
