// Laws about the handle's reports, and the repeats that are sent without them.

part of proved

// It's kept apart from the package's own union.
spec fn either(a: Limits, b: Limits) -> Limits {
  Limits {
    force: a.force or b.force,
    change: a.change or b.change,
    energy: a.energy or b.energy,
    speed: a.speed or b.speed,
    silence: a.silence or b.silence,
  }
}

// Whatever a receiver is given, it makes a report just when one is due, and the bytes tell the
// truth. What's spent is added up here from the commands and the motions.
pub fn reports_are_true(settings: Settings, calls: [Call]) -> ProofOnly<Bool> {
  claim result

  var receiver = Receiver.new(settings), force = zero
  spec var ticks = 0
  spec var reported_at = -1
  spec var accepted: u32? = none
  spec var has_news = true
  spec var named = Limits {}
  spec var tally = Tally {}
  spec var is_true = true
  for at, call in calls {
    // Every report so far was right, because the receiver keeps step with what's tracked here.
    invariant is_true
    invariant receiver.settings == settings and receiver.applied == force
    invariant receiver.ticks == ticks and ticks <= at
    invariant predictor_of(receiver).tick == accepted and (receiver.quiet_ticks() == 0) == has_news
    invariant unreported_of(receiver).0 == ticks - reported_at - 1
    invariant unreported_of(receiver).1 == named
    invariant tally.delivered == receiver.account.delivered()
    invariant tally.stored == receiver.account.stored()

    match call {
      :receive(bytes) => if receiver.receive(bytes) == :accepted {
        spec accepted = wire.decode(bytes)?.tick
        spec has_news = true
      }
      :tick(motion) => {
        spec tally = tally.after(work_of(force, motion), settings.storage)
        command = receiver.tick(motion)
        force = command.force
        message = receiver.report()
        spec named = either(named, command.limits)
        spec is_due = has_news or ticks - reported_at >= settings.timeout / 4
        spec is_true = is_true and (message is not none) == is_due
        spec is_true = is_true
          and if message is some(bytes) {
            report.decode(bytes) is some(made)
              and made.session == settings.session
              and made.tick == ticks
              and made.update == accepted
              and made.spent == tally.delivered - tally.stored
              and made.limits == named
          }

        spec named = if is_due { Limits {} } else { named }
        spec reported_at = if is_due { ticks } else { reported_at }
        spec has_news = false
        spec ticks += 1
      }
    }
  }

  proof_only(is_true)
}

spec fn names_update(bytes: [u8], tick: Int) -> Bool {
  report.decode(bytes) is some(heard) and heard.update is some(named) and named == tick
}

// Whatever comes back, an update is confirmed just if an accepted report has named it, and until
// then the sender never waits longer than `repeat_after` ticks to send another.
pub fn repeats_are_sent(settings: Settings, zone: Zone, events: [Event]) -> ProofOnly<Bool> {
  claim result

  var sender = Sender.new(settings, zone)
  spec var ticks = 0
  spec var sent_at = -1
  spec var is_named = false
  spec var has_waited_too_long = false
  for event in events {
    // The rule holds after every event, because the mirror's age is the ticks since the last
    // update.
    invariant not has_waited_too_long and sender.is_confirmed == is_named
    invariant has_settings(sender, settings) and sender.ticks == ticks
    invariant if mirror_of(sender).tick is some(last) {
      last == sent_at and mirror_of(sender).age == ticks - sent_at
    } else {
      ticks == 0 and sent_at == -1
    }

    match event {
      :simulate(force, motion, is_in_contact) => {
        message = sender.tick(force, motion, is_in_contact) catch _ { continue }
        spec sent_at = if message is none { sent_at } else { ticks }
        spec is_named = is_named and message is none
        spec has_waited_too_long = has_waited_too_long
          or (settings.repeat_after > 0
            and not is_named
            and ticks - sent_at >= settings.repeat_after)
        spec ticks += 1
      }
      :hear(bytes) => {
        receipt = sender.receive(bytes)
        spec is_named = is_named or (receipt == :accepted and names_update(bytes, sent_at))
      }
      :grant(energy) => sender.grant(energy) catch _ {}
      :deliver(_) | :move_handle(_) => {}
    }
  }

  proof_only(not has_waited_too_long and sender.is_confirmed == is_named)
}
