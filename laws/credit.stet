// Laws about what the sender credits.

part of proved

// The simulation's work over a tick in which its force went from `force` to `next`.
spec fn metered_work(
  force: Vector,
  next: Vector,
  motion: Vector,
  is_same_contact: Bool,
  limit: ForceSize,
) -> Int {
  (before, after) = (cut_work(force, motion, limit), cut_work(next, motion, limit))
  is_pressed_to_limit = after < 0 and force.size() < limit <= next.size()
  if is_same_contact and not is_pressed_to_limit {
    (before + after).floor_div(2)
  } else {
    min(before, after)
  }
}

// The credit is the opening amount, the grants, the top-ups and what the simulation delivered, and
// no more. Each tick delivers the lesser of its amounts under the force limit and the highest one.
// So a simulation that by either measure only ever returns what it holds of the player's energy
// earns nothing. All that reports add counts as a top-up, and never totals more than the allowance.
pub fn credit_is_earned(settings: Settings, zone: Zone, events: [Event]) -> ProofOnly<Bool> {
  claim result

  var sender = Sender.new(settings, zone)
  spec var force = zero
  spec var was_in_contact = false
  spec var granted = 0
  spec var topped_up = 0
  spec var delivered = 0
  spec var cut = Tally {}
  spec var full = Tally {}
  spec var is_cut_passive = true
  spec var is_full_passive = true
  for event in events {
    // The rule holds after every event, because the sender's meters keep step with the tallies.
    invariant has_settings(sender, settings)
    invariant sender.credited == settings.opening_credit + granted + topped_up + delivered

    // Whatever a report adds comes out of the allowance, which can't go below 0.
    invariant topped_up >= 0 and sender.allowance_left == settings.allowance - topped_up

    invariant meter_of(sender).stored == cut.stored and full_meter_of(sender).stored == full.stored
    invariant 0 <= delivered <= min(cut.outward, full.outward)
    invariant last_force_of(sender) == force and mirror_of(sender).is_in_contact == was_in_contact
    invariant if is_cut_passive { delivered == 0 and cut.stored == -cut.net }
    invariant if is_full_passive { delivered == 0 and full.stored == -full.net }

    match event {
      :simulate(next, motion, is_in_contact) => {
        _ = sender.tick(next, motion, is_in_contact) catch _ { continue }
        spec is_same = is_in_contact == was_in_contact
        spec cut_part = metered_work(force, next, motion, is_same, settings.force_limit)
        spec full_part = metered_work(force, next, motion, is_same, 1_000_000)
        spec delivered += max(min(cut_part - cut.stored, full_part - full.stored), 0)
        spec cut = cut.after(cut_part, settings.storage)
        spec full = full.after(full_part, settings.storage)
        spec is_cut_passive = is_cut_passive and 0 <= -cut.net <= settings.storage
        spec is_full_passive = is_full_passive and 0 <= -full.net <= settings.storage
        spec force = next
        spec was_in_contact = is_in_contact
      }
      :grant(energy) => {
        sender.grant(energy) catch _ { continue }
        spec granted += energy
      }
      :hear(bytes) => {
        spec before = sender.credited
        _ = sender.receive(bytes)
        spec topped_up += sender.credited - before
      }
      :deliver(_) | :move_handle(_) => {}
    }
  }

  spec earned = sender.credited - settings.opening_credit - granted - topped_up
  proof_only(
    earned == delivered
      and earned <= min(cut.outward, full.outward)
      and (not (is_cut_passive or is_full_passive) or earned == 0)
      and 0 <= topped_up <= settings.allowance
      and sender.allowance_left == settings.allowance - topped_up
  )
}

// Whatever the scene, no tick earns more than it would have under the highest force limit.
pub fn limit_never_raises_credit(settings: Settings, ticks: [(Vector, Vector, Bool)]) -> Bool {
  claim if succeeds { result }

  highest = Settings { ..settings, force_limit: 1_000_000 }
  var limited = Sender.new(settings), free = Sender.new(highest)
  for (force, motion, is_in_contact) in ticks {
    // Both of the free sender's meters read what the limited one's second does.
    invariant has_settings(limited, settings) and has_settings(free, highest)
    invariant meter_of(free).stored == full_meter_of(limited).stored
    invariant full_meter_of(free).stored == full_meter_of(limited).stored
    invariant last_force_of(free) == last_force_of(limited)
    invariant mirror_of(free).is_in_contact == mirror_of(limited).is_in_contact

    behind = free.credited - limited.credited
    _ = limited.tick(force, motion, is_in_contact)
    _ = free.tick(force, motion, is_in_contact)
    if free.credited - limited.credited < behind { return false }
  }

  true
}
