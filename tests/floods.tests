// Forces that shouldn't take many updates, through the public calls alone.

import deadband { Command, Receiver, Sender, Settings, Vector, Zone }

const usual = Settings { force_limit: 8000, max_speed: 1000 }

// What passed on a perfect link. `updates` has the ticks that sent one.
data Session { updates: List<Int> = [], commands: List<Command> = [] }

// The handle is still and in contact.
fn run(forces: [Vector], zone: Zone = Zone {}, settings: Settings = usual) -> Session {
  var sender = Sender.new(settings, zone), receiver = Receiver.new(settings), session = Session {}
  for tick, force in forces {
    if sender.tick(force, Vector {}, true) is some(message) {
      expect message.size == 20 and receiver.receive(message) == :accepted
      session.updates.push(tick)
    }

    session.commands.push(receiver.tick(Vector {}))
  }

  session
}

test "a ripple inside the zone takes at most two updates a heartbeat, and the guess stays inside" {
  cycle = each([3120, 2880, 3120, 2880], [3000, 3135, 3000, 2865])
  forces = List.filled_by(1000, tick => Vector { x: cycle[tick % 4] })
  session = run(forces)
  expect session.updates.size <= 80
  for tick, force in forces {
    expect (session.commands[tick].wanted.x - force.x).abs() <= 20 + force.x / 10
  }
}

test "a steady ramp takes just its heartbeats, and is followed closely" {
  forces = List.filled_by(1000, tick => Vector { x: 1000 + 5 * tick })
  session = run(forces)
  expect session.updates == List.filled_by(40, at => 25 * at)
  for tick in 50..1000 {
    expect (session.commands[tick].force.x - forces[tick].x).abs() <= 42
  }
}
