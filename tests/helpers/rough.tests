// Random sessions on a rough link, with a scene that keeps changing and a player who works against
// the energy limit.

import deadband { Account, Command, Message, Receipt, Receiver, Sender, Settings, Vector }
import random
import ./common { any_scale, any_vector, usual }
import ./vectors { along, distance }

// A force that drifts, and sometimes jumps or changes its contact.
pub data Scene {
  scale: Int,
  force: Vector = Vector {},
  drift: Vector = Vector {},
  is_touching: Bool = false,
}

pub fn Scene.step(edit self, edit rng: random.Rng) {
  if rng.chance(0.02) { @is_touching = not @is_touching }
  if rng.chance(0.1) { @drift = any_vector(edit rng, @scale / 50 + 1) }
  @force = Vector { x: @force.x + @drift.x, y: @force.y + @drift.y, z: @force.z + @drift.z }
  if rng.chance(0.03) or distance(@force, Vector {}) > 900_000.0 {
    @force = any_vector(edit rng, min(@scale, 500_000))
  }
}

// A message, by the tick that sent it and the handle's tick that it arrived before.
pub data Arrival { sent: Int, arrived: Int }

// A plain model of which messages get in.
pub data Door { timeout: Int, accepted: Arrival? = none, run: List<Arrival> = [] }

pub fn Door.answer(edit self, now: Arrival) -> Receipt {
  if @accepted is some(last) {
    if now.sent <= last.sent { return :stale }
    if now.arrived - last.arrived >= now.sent - last.sent + @timeout {
      if @run.any(earlier => earlier.sent >= now.sent) { return :late }
      if @run.all(earlier => now.arrived - earlier.arrived >= @timeout) { @run.clear() }
      @run.push(now)
      if now.arrived - @run[0].arrived < @timeout / 2 { return :late }
    }
  }

  @accepted = now
  @run.clear()
  :accepted
}

// One tick at the handle. The motion is what came before the command.
pub data Step {
  motion: Vector,
  command: Command,
  quiet_ticks: Int,
  blended_ticks: Int,
  credited: Int,
  account: Account,
}

// Returns what a new receiver guesses `age` ticks after a message, if no other comes.
//
// This asks the package, since the rules for blends and ripples turn on its guess to the unit. So
// it can't show that a guess is right. guesses.tests checks that with arithmetic of its own.
pub fn ask_receiver_for_guess(message: Message, age: Int) -> Vector {
  var receiver = Receiver.new(usual)
  expect receiver.receive(message) == :accepted
  for _ in 0..age { _ = receiver.tick(Vector {}) }
  receiver.tick(Vector {}).wanted
}

// Runs a link that loses, repeats and reorders messages, and goes down for long spells. The player
// sometimes runs from the force at top speed, which drains the account fastest, and sometimes
// pushes against it, which fills the storage. A jerk goes past the top speed.
pub fn rough_session(
  edit rng: random.Rng,
  edit receiver: Receiver,
  settings: Settings,
  jerk_chance: F64 = 0.0,
) -> List<Step> {
  var sender = Sender.new(settings), scene = Scene { scale: settings.force_limit }
  var sent = List<(Int, Message)>(), door = Door { timeout: settings.timeout }, steps = List<Step>()
  var is_up = true, heading = 0, quiet_ticks = 0, last = Vector {}
  var latest: Message? = none, blended_ticks = 0
  top = settings.max_speed
  for tick in 0..400 {
    if rng.chance(0.02) { is_up = not is_up }
    if rng.chance(0.05) { heading = rng.between(-1, 1) }
    if rng.chance(0.01) { sender.grant(settings.force_limit * top) }
    owed = receiver.account.delivered() - sender.credited
    if owed > 0 and rng.chance(0.05) { sender.grant(owed + settings.force_limit * top) }

    // The simulation sees another motion altogether, as it would behind a long delay.
    scene.step(edit rng)
    if sender.tick(scene.force, any_vector(edit rng, top / 8), scene.is_touching) is some(message) {
      sent.push((tick, message))
    }

    if is_up and rng.chance(0.6) {
      late_by = min(any_scale(edit rng, 3), sent.size)
      (sent_at, message) = sent[sent.size - late_by]
      receipt = receiver.receive(message)
      expect receipt == door.answer(Arrival { sent: sent_at, arrived: tick })
      if receipt == :accepted {
        guess = latest.map(earlier => ask_receiver_for_guess(earlier, quiet_ticks)) else Vector {}
        if ask_receiver_for_guess(message, 0) != guess or quiet_ticks > settings.timeout / 2 {
          blended_ticks = 0
        }

        latest = message
        quiet_ticks = 0
      }
    }

    speed = if rng.chance(jerk_chance) { top + top * any_scale(edit rng, 9) / 8 } else { top }
    motion = if heading == 0 { any_vector(edit rng, speed) } else { along(last, heading * speed) }

    command = receiver.tick(motion)
    last = command.force
    quiet_ticks += 1
    blended_ticks += 1
    steps.push(Step {
      motion,
      command,
      quiet_ticks,
      blended_ticks,
      credited: sender.credited,
      account: receiver.account,
    })
  }

  steps
}
