// Laws about when updates are sent, and what the handle then guesses.

part of proved

// One tick of the simulation, and any bytes that came back before it. The zone can be changed on
// any tick.
pub data Input { heard: List<u8>, zone: Zone, force: Vector, motion: Vector, is_in_contact: Bool }

// Whatever state a sender is in, and whatever the forces are, a change of contact sends an update.
pub fn contact_is_sent(
  edit sender: Sender,
  first: (Vector, Vector),
  second: (Vector, Vector),
  is_in_contact: Bool,
) -> Message? {
  claim if succeeds {
    result is some(bytes) and wire.decode(bytes)?.is_in_contact == is_in_contact
  }

  _ = sender.tick(first.0, first.1, not is_in_contact)
  sender.tick(second.0, second.1, is_in_contact)
}

// On a link that loses and delays no update, one is sent just when it's due, or when no rest is
// under way and it would change a guess of the handle's that would be noticed. Each is accepted,
// and however long the rests are, the handle never reports silence.
pub fn noticeable_changes_are_sent(settings: Settings, inputs: [Input]) -> ProofOnly<Bool> {
  claim if succeeds { result }

  var sender = Sender.new(settings), receiver = Receiver.new(settings)
  spec var was_in_contact = false
  spec var quiet_ticks = 0
  spec var is_sent_when_due = true
  spec var is_followed = true
  for at, Input { heard, zone, force, motion, is_in_contact } in inputs {
    // The rule holds after every tick, because the mirror is the handle's own predictor.
    invariant is_sent_when_due
    invariant is_followed
    invariant has_settings(sender, settings)
      and receiver.settings == settings
      and sender.ticks == at
    invariant identical(mirror_of(sender), predictor_of(receiver))
    invariant predictor_of(receiver).is_in_contact == was_in_contact
    invariant receiver.quiet_ticks() == quiet_ticks and not is_recovering(receiver)

    // Both ends count the same ticks, so no message is late, and a heartbeat comes before any fade.
    invariant if predictor_of(receiver).tick is some(last) {
      last + quiet_ticks == at
    } else {
      at == 0
    }

    invariant quiet_ticks <= settings.timeout / 4

    _ = sender.receive(heard)
    spec simulated = capped(force)
    spec guess = predictor_of(receiver).force()
    spec is_due = at == 0
      or is_in_contact != was_in_contact
      or quiet_ticks >= settings.timeout / 4
      or (settings.repeat_after > 0
        and not sender.is_confirmed
        and quiet_ticks >= settings.repeat_after)
      or (quiet_ticks >= settings.spacing
        and guess != polar.pack_any(force).unpack()
        and not guess.is_near(
          simulated,
          zone.radius(simulated.size(), motion.size(), settings.max_speed),
        ))

    sender.zone = zone
    message = sender.tick(force, motion, is_in_contact)
    prove (message is not none) == is_due
    spec is_sent_when_due = is_sent_when_due and (message is not none) == is_due
    if message is some(bytes) {
      receipt = receiver.receive(bytes)

      // The update gets in, and its force becomes the guess.
      prove receipt == :accepted
      prove predictor_of(receiver).force() == polar.pack_any(force).unpack()
      spec is_followed = is_followed and receipt == :accepted
    }

    // With or without an update, the handle is up to date.
    prove receiver.quiet_ticks() == if is_due { 0 } else { quiet_ticks }
    prove predictor_of(receiver).is_in_contact == is_in_contact
    command = receiver.tick(motion)
    spec is_followed = is_followed
      and command.wanted == (if is_due { polar.pack_any(force).unpack() } else { guess })
      and command.is_in_contact == is_in_contact
      and not command.limits.silence
    spec was_in_contact = is_in_contact
    spec quiet_ticks = if is_due { 1 } else { quiet_ticks + 1 }
  }

  proof_only(is_sent_when_due and is_followed)
}

// Whatever the forces are and whatever comes back, only a change of contact, a heartbeat or a
// repeat brings an update fewer than `spacing` ticks after the one before.
//
// So no force floods the link. Apart from the first and those for contact, there's at most one
// update for each `spacing` ticks, or for each heartbeat or `repeat_after` if that's shorter.
pub fn updates_are_spaced(settings: Settings, zone: Zone, events: [Event]) -> ProofOnly<Bool> {
  claim result

  var sender = Sender.new(settings, zone)
  spec usual_gap = min(settings.spacing, settings.timeout / 4)
  spec least_gap = if settings.repeat_after > 0 {
    min(usual_gap, settings.repeat_after)
  } else {
    usual_gap
  }

  spec var ticks = 0
  spec var sent_at = 0
  spec var counted = 0
  spec var was_in_contact = false
  spec var is_spaced = true
  for event in events {
    // The rule holds after every event, because the mirror's age is the ticks since the last
    // update.
    invariant is_spaced and counted * least_gap <= sent_at <= ticks
    invariant has_settings(sender, settings) and sender.ticks == ticks
    invariant mirror_of(sender).age == ticks - sent_at
    invariant mirror_of(sender).is_in_contact == was_in_contact

    match event {
      :simulate(force, motion, is_in_contact) => {
        spec gap = ticks - sent_at
        spec is_repeat_due = not sender.is_confirmed and 0 < settings.repeat_after <= gap
        message = sender.tick(force, motion, is_in_contact) catch _ { continue }
        spec is_counted = message is not none and ticks > 0 and is_in_contact == was_in_contact
        spec is_spaced = is_spaced
          and if is_counted {
            gap >= settings.spacing or gap >= settings.timeout / 4 or is_repeat_due
          }

        spec counted += if is_counted { 1 } else { 0 }
        spec sent_at = if message is none { sent_at } else { ticks }
        spec was_in_contact = is_in_contact
        spec ticks += 1
      }
      :hear(bytes) => _ = sender.receive(bytes)
      :grant(energy) => sender.grant(energy) catch _ {}
      :deliver(_) | :move_handle(_) => {}
    }
  }

  proof_only(is_spaced and counted * least_gap <= ticks)
}

// A force is calm while it stays inside the zone of the latest update's, as a ripple does. Whatever
// came before and whatever comes back, a calm force takes at most two updates in any heartbeat's
// ticks, apart from repeats and changes of contact.
pub fn ripples_are_skipped(settings: Settings, inputs: [Input]) -> ProofOnly<Bool> {
  claim if succeeds { result }

  var sender = Sender.new(settings)
  spec heartbeat = settings.timeout / 4
  spec var held = zero
  spec var sent_at = 0
  spec var was_in_contact = false

  // The ticks of the last two updates that count. These start too long ago to matter.
  spec var earlier = -heartbeat
  spec var later = -heartbeat
  spec var is_sparse = true
  for at, Input { heard, zone, force, motion, is_in_contact } in inputs {
    invariant is_sparse
    invariant has_settings(sender, settings) and sender.ticks == at
    invariant mirror_of(sender).latest == held and mirror_of(sender).age == at - sent_at
    invariant mirror_of(sender).is_in_contact == was_in_contact
    invariant -heartbeat <= earlier <= later <= sent_at and (at > 0 or later == -heartbeat)

    // Two come close together only if the later corrected a line. No other line is drawn for a
    // heartbeat's ticks after that, so there's nothing more to correct.
    invariant earlier == -heartbeat
      or later - earlier >= heartbeat
      or ripple_until_of(sender) >= later + heartbeat
    invariant later == -heartbeat
      or mirror_of(sender).is_level()
      or (was_small_change(sender) and sent_at >= ripple_until_of(sender))

    _ = sender.receive(heard)
    spec simulated = capped(force)
    spec radius = zone.radius(simulated.size(), motion.size(), settings.max_speed)
    spec is_calm = at == 0 or held.is_near(simulated, radius)
    spec is_excused = (at > 0 and is_in_contact != was_in_contact)
      or (not sender.is_confirmed and 0 < settings.repeat_after <= at - sent_at)

    sender.zone = zone
    message = sender.tick(force, motion, is_in_contact)
    spec is_counted = message is not none and is_calm and not is_excused
    spec is_sparse = is_sparse and if is_counted { at - earlier >= heartbeat }
    spec earlier = if is_counted { later } else if is_calm { earlier } else { -heartbeat }
    spec later = if is_counted { at } else if is_calm { later } else { -heartbeat }
    spec held = if message is none { held } else { polar.pack_any(force).unpack() }
    spec sent_at = if message is none { sent_at } else { at }
    spec was_in_contact = is_in_contact
  }

  proof_only(is_sparse)
}

// Whatever two receivers have had or missed, once both accept a message they guess alike, on that
// tick and on each one until the next message.
pub fn loss_leaves_no_trace(
  edit first: Receiver,
  edit second: Receiver,
  message: [u8],
  motions: [(Vector, Vector)],
) -> Bool {
  claim result

  if first.receive(message) != :accepted or second.receive(message) != :accepted { return true }
  for (first_motion, second_motion) in motions {
    invariant identical(predictor_of(first), predictor_of(second))

    if first.tick(first_motion).wanted != second.tick(second_motion).wanted { return false }
  }

  true
}
