// Laws about the energy that the handle gives the player.

part of proved

// The work that the commands do on the player is never more than the sender has credited. It's
// added up here from the commands and the motions, and not read from the receiver's account.
//
// A handle that exceeds `max_speed` can overdraw, but only by what its extra distance was worth on
// one tick. Debts never add up, because there's no force until credit covers them.
pub fn energy_is_credited(settings: Settings, zone: Zone, events: [Event]) -> ProofOnly<Bool> {
  claim result

  var sender = Sender.new(settings, zone), receiver = Receiver.new(settings)
  var sent = List<Message>(), force = zero
  spec var tally = Tally {}
  spec var overdraft = 0
  for event in events {
    invariant receiver.settings == settings and receiver.applied == force
    invariant every message in sent { wire.credit_in(message) <= sender.credited }
    invariant receiver.account.credited <= sender.credited
    invariant overdraft >= 0 and tally.delivered <= receiver.account.credited + overdraft
    invariant if tally.delivered > receiver.account.credited { tally.stored == 0 }
    invariant tally.delivered == receiver.account.delivered()
    invariant tally.stored == receiver.account.stored() and tally.is_consistent(settings.storage)

    match event {
      :simulate(wanted, motion, is_in_contact) => {
        message = sender.tick(wanted, motion, is_in_contact) catch _ { continue }
        if message is some(bytes) { sent.push(bytes) }
      }
      :grant(energy) => sender.grant(energy) catch _ {}
      :hear(bytes) => _ = sender.receive(bytes)
      :deliver(at) => if at < sent.size { _ = receiver.receive(sent[at]) }
      :move_handle(motion) => {
        spec overdraft = if force == zero {
          overdraft
        } else if motion.fits(settings.max_speed) {
          0
        } else {
          force.work_beyond(motion, settings.max_speed)
        }

        spec tally = tally.after(work_of(force, motion), settings.storage)
        force = receiver.tick(motion).force
      }
    }
  }

  proof_only(
    tally.is_paid_by(sender.credited + overdraft, settings.storage)
      and (tally.delivered <= sender.credited or force == zero)
      and receiver.account.delivered() == tally.delivered
      and receiver.account.stored() == tally.stored
  )
}

// With the opening credit that the README asks for, the first command isn't short of energy.
pub fn first_limits(settings: Settings, force: Vector) -> Limits? {
  claim if succeeds
      and settings.opening_credit >= 4 * settings.force_limit * settings.max_speed + 2048 {
    result is some(limits) and not limits.energy
  }

  var sender = Sender.new(settings), receiver = Receiver.new(settings)
  _ = receiver.receive(try sender.tick(force, zero, true))
  receiver.tick(zero).limits
}
