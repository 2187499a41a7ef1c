// Laws about several calls, each stated on a function that makes them. This file is only here for
// its proofs, and the package's users can't import it.

import ./core/lemmas
import ./core/meter { Energy }
import ./core/polar { capped }
import ./core/predictor { max_ticks }
import ./core/receiver {
  Command, Receiver, blend_age_of, is_recovering, late_run_of, overrides_of, predictor_of, seen_in,
  unreported_of,
}
import ./core/record { Limits, Override, Seen, includes, is_noted }
import ./core/report
import ./core/sender {
  Sender, full_meter_of, has_settings, last_force_of, meter_of, mirror_of, ripple_until_of,
  was_small_change,
}
import ./core/settings { ForceSize, Settings }
import ./core/vector { Vector, cut_work, zero }
import ./core/wire { Message }
import ./core/zone { Zone }

// These can come in any order, so the link can lose, delay, repeat or reorder any message, and the
// two ends needn't keep time or see the same motion. Any bytes at all may come back as a report.
pub type Event =
  | simulate(Vector, Vector, Bool)
  | grant(Energy)
  | deliver(Size)
  | move_handle(Vector)
  | hear(List<u8>)

spec fn work_of(force: Vector, motion: Vector) -> Int {
  force.x * motion.x + force.y * motion.y + force.z * motion.z
}

// What a series of works did for the player. It's kept apart from the package's own meter.
spec data Tally {
  net: Int = 0,
  outward: Int = 0,

  // The most that the player has gained since any one moment.
  gain: Int = 0,

  // What the player has put in and can have back, and all that they were given beyond that.
  stored: Int = 0,
  delivered: Int = 0,
}

spec fn Tally.after(self, work: Int, storage: Int) -> Tally {
  Tally {
    net: @net + work,
    outward: @outward + max(work, 0),
    gain: max(@gain + work, 0),
    stored: min(max(@stored - work, 0), storage),
    delivered: @delivered + max(work - @stored, 0),
  }
}

// The energy rule, and the harms that it rules out. However long the player has pushed, no more
// than `storage` comes back without credit.
spec fn Tally.is_paid_by(self, credit: Int, storage: Int) -> Bool {
  @delivered <= credit
    and @net <= credit
    and @gain <= credit + storage
    and (storage > 0 or @outward <= credit)
}

spec fn Tally.is_consistent(self, storage: Int) -> Bool {
  0 <= @stored <= storage
    and 0 <= @delivered <= @outward
    and @net <= @delivered - @stored
    and @gain <= @delivered + storage - @stored
    and (storage > 0 or @outward == @delivered)
}

// The work that the commands do on the player is never more than the sender has credited. It's
// added up here from the commands and the motions, and not read from the receiver's account.
//
// A handle that exceeds `max_speed` can overdraw, but only by what its extra distance was worth on
// one tick. Debts never add up, because there's no force until credit covers them.
pub fn energy_is_credited(settings: Settings, zone: Zone, events: [Event]) -> ProofOnly<Bool> {
  claim result

  var sender = Sender.new(settings, zone), receiver = Receiver.new(settings)
  var sent = List<Message>(), force = zero
  spec var tally = Tally {}
  spec var overdraft = 0
  for event in events {
    invariant receiver.settings == settings and receiver.applied == force
    invariant every message in sent { wire.credit_in(message) <= sender.credited }
    invariant receiver.account.credited <= sender.credited
    invariant overdraft >= 0 and tally.delivered <= receiver.account.credited + overdraft
    invariant if tally.delivered > receiver.account.credited { tally.stored == 0 }
    invariant tally.delivered == receiver.account.delivered()
    invariant tally.stored == receiver.account.stored() and tally.is_consistent(settings.storage)

    match event {
      :simulate(wanted, motion, is_in_contact) => {
        message = sender.tick(wanted, motion, is_in_contact) catch _ { continue }
        if message is some(bytes) { sent.push(bytes) }
      }
      :grant(energy) => sender.grant(energy) catch _ {}
      :hear(bytes) => _ = sender.receive(bytes)
      :deliver(at) => if at < sent.size { _ = receiver.receive(sent[at]) }
      :move_handle(motion) => {
        spec overdraft = if force == zero {
          overdraft
        } else if motion.fits(settings.max_speed) {
          0
        } else {
          force.work_beyond(motion, settings.max_speed)
        }

        spec tally = tally.after(work_of(force, motion), settings.storage)
        force = receiver.tick(motion).force
      }
    }
  }

  proof_only(
    tally.is_paid_by(sender.credited + overdraft, settings.storage)
      and (tally.delivered <= sender.credited or force == zero)
      and receiver.account.delivered() == tally.delivered
      and receiver.account.stored() == tally.stored
  )
}

// The simulation's work over a tick in which its force went from `force` to `next`.
spec fn metered_work(
  force: Vector,
  next: Vector,
  motion: Vector,
  is_same_contact: Bool,
  limit: ForceSize,
) -> Int {
  (before, after) = (cut_work(force, motion, limit), cut_work(next, motion, limit))
  is_pressed_to_limit = after < 0 and force.size() < limit <= next.size()
  if is_same_contact and not is_pressed_to_limit {
    (before + after).floor_div(2)
  } else {
    min(before, after)
  }
}

// The credit is the opening amount, the grants, the top-ups and what the simulation delivered, and
// no more. Each tick delivers the lesser of its amounts under the force limit and the highest one.
// So a simulation that by either measure only ever returns what it holds of the player's energy
// earns nothing. All that reports add counts as a top-up, and never totals more than the allowance.
pub fn credit_is_earned(settings: Settings, zone: Zone, events: [Event]) -> ProofOnly<Bool> {
  claim result

  var sender = Sender.new(settings, zone)
  spec var force = zero
  spec var was_in_contact = false
  spec var granted = 0
  spec var topped_up = 0
  spec var delivered = 0
  spec var cut = Tally {}
  spec var full = Tally {}
  spec var is_cut_passive = true
  spec var is_full_passive = true
  for event in events {
    // The rule holds after every event, because the sender's meters keep step with the tallies.
    invariant has_settings(sender, settings)
    invariant sender.credited == settings.opening_credit + granted + topped_up + delivered

    // Whatever a report adds comes out of the allowance, which can't go below 0.
    invariant topped_up >= 0 and sender.allowance_left == settings.allowance - topped_up

    invariant meter_of(sender).stored == cut.stored and full_meter_of(sender).stored == full.stored
    invariant 0 <= delivered <= min(cut.outward, full.outward)
    invariant last_force_of(sender) == force and mirror_of(sender).is_in_contact == was_in_contact
    invariant if is_cut_passive { delivered == 0 and cut.stored == -cut.net }
    invariant if is_full_passive { delivered == 0 and full.stored == -full.net }

    match event {
      :simulate(next, motion, is_in_contact) => {
        _ = sender.tick(next, motion, is_in_contact) catch _ { continue }
        spec is_same = is_in_contact == was_in_contact
        spec cut_part = metered_work(force, next, motion, is_same, settings.force_limit)
        spec full_part = metered_work(force, next, motion, is_same, 1_000_000)
        spec delivered += max(min(cut_part - cut.stored, full_part - full.stored), 0)
        spec cut = cut.after(cut_part, settings.storage)
        spec full = full.after(full_part, settings.storage)
        spec is_cut_passive = is_cut_passive and 0 <= -cut.net <= settings.storage
        spec is_full_passive = is_full_passive and 0 <= -full.net <= settings.storage
        spec force = next
        spec was_in_contact = is_in_contact
      }
      :grant(energy) => {
        sender.grant(energy) catch _ { continue }
        spec granted += energy
      }
      :hear(bytes) => {
        spec before = sender.credited
        _ = sender.receive(bytes)
        spec topped_up += sender.credited - before
      }
      :deliver(_) | :move_handle(_) => {}
    }
  }

  spec earned = sender.credited - settings.opening_credit - granted - topped_up
  proof_only(
    earned == delivered
      and earned <= min(cut.outward, full.outward)
      and (not (is_cut_passive or is_full_passive) or earned == 0)
      and 0 <= topped_up <= settings.allowance
      and sender.allowance_left == settings.allowance - topped_up
  )
}

// Whatever the scene, no tick earns more than it would have under the highest force limit.
pub fn limit_never_raises_credit(settings: Settings, ticks: [(Vector, Vector, Bool)]) -> Bool {
  claim if succeeds { result }

  highest = Settings { ..settings, force_limit: 1_000_000 }
  var limited = Sender.new(settings), free = Sender.new(highest)
  for (force, motion, is_in_contact) in ticks {
    // Both of the free sender's meters read what the limited one's second does.
    invariant has_settings(limited, settings) and has_settings(free, highest)
    invariant meter_of(free).stored == full_meter_of(limited).stored
    invariant full_meter_of(free).stored == full_meter_of(limited).stored
    invariant last_force_of(free) == last_force_of(limited)
    invariant mirror_of(free).is_in_contact == mirror_of(limited).is_in_contact

    behind = free.credited - limited.credited
    _ = limited.tick(force, motion, is_in_contact)
    _ = free.tick(force, motion, is_in_contact)
    if free.credited - limited.credited < behind { return false }
  }

  true
}

// Says whether pressing a springy wall to `depth` takes at most `energy`, against a force that's
// cut to `limit`. That's the area under a line that rises to the limit, and is level from there.
spec fn is_pressed_within(energy: Int, stiffness: Int, depth: Int, limit: Int) -> Bool {
  if stiffness * depth <= limit {
    stiffness * depth * depth <= 2 * energy
  } else {
    limit * (2 * stiffness * depth - limit) <= 2 * stiffness * energy
  }
}

// A springy wall earns no credit, wherever in a tick the hand meets it, leaves it or passes the
// force limit. The wall fills all that's below 0. Its energy comes from its stiffness and depth,
// and not from any meter.
pub fn wall_earns_nothing(
  settings: Settings,
  stiffness: ForceSize,
  positions: [Position],
) -> ProofOnly<Bool> {
  proved require every position in positions {
    position >= 0
      or (stiffness * -position <= vector.max_component
        and is_pressed_within(settings.storage, stiffness, -position, settings.force_limit))
  }

  claim if succeeds { result }

  var sender = Sender.new(settings), last: Position = 0
  for position in positions {
    invariant has_settings(sender, settings) and sender.credited == settings.opening_credit
    invariant last_force_of(sender) == Vector { x: stiffness * max(-last, 0) }
    invariant mirror_of(sender).is_in_contact == (last < 0)

    // The meter never holds less than the wall does.
    invariant last >= 0
      or is_pressed_within(meter_of(sender).stored, stiffness, -last, settings.force_limit)

    force = Vector { x: stiffness * max(-position, 0) }
    motion = Vector { x: position - last }
    proof cut_is_exact(last_force_of(sender), motion, settings.force_limit)
    proof cut_is_exact(force, motion, settings.force_limit)
    proof meter_keeps_up(stiffness, settings.force_limit, meter_of(sender).stored, -last, -position)
    _ = sender.tick(force, motion, position < 0)
    last = position
  }

  proof_only(sender.credited == settings.opening_credit)
}

proof fn cut_is_exact(force: Vector, motion: Vector, limit: ForceSize) {
  require force.x >= 0, force.y == 0, force.z == 0
  claim force.size() == force.x
  claim cut_work(force, motion, limit) == min(force.x, limit) * motion.x
}

// What's metered on the way from one depth to another leaves enough for the second.
proof fn meter_keeps_up(stiffness: Int, limit: Int, stored: Int, from: Int, to: Int) {
  require stiffness >= 0, limit >= 0, stored >= 0
  require from <= 0 or is_pressed_within(stored, stiffness, from, limit)

  spec first = stiffness * max(from, 0)
  spec second = stiffness * max(to, 0)
  spec before = min(first, limit) * (from - to)
  spec after = min(second, limit) * (from - to)
  spec work = if (from > 0) != (to > 0) or (after < 0 and first < limit <= second) {
    min(before, after)
  } else {
    (before + after).floor_div(2)
  }

  claim work <= stored
  claim to <= 0 or is_pressed_within(stored - work, stiffness, to, limit)

  // It's easier in terms of forces, so each depth and energy is multiplied by the stiffness.
  if stiffness > 0 and to > 0 {
    end = min(second, limit)
    area_is_energy(stored, stiffness, max(from, 0), limit)
    area_is_energy(stored - work, stiffness, to, limit)
    if from <= 0 {
      lemmas.product_grows(from - to, -to, end)
      lemmas.product_grows(work, end * -to, stiffness)
    } else if first < limit <= second {
      lemmas.product_grows(work, after, stiffness)
      lemmas.square_grows(0, limit - first)
    } else {
      lemmas.product_grows(2 * work, before + after, stiffness)
      mean_is_within_area(first, second, limit)
    }

    prove 2 * stiffness * work <= area(first, limit) - area(second, limit)
  }
}

// A wall's energy when it pushes with `force`, times twice its stiffness.
spec fn area(force: Int, limit: Int) -> Int {
  if force <= limit { force * force } else { limit * (2 * force - limit) }
}

// The mean of two cut forces never favors the player, unless the force rose to the limit.
proof fn mean_is_within_area(first: Int, second: Int, limit: Int) {
  require not (first < limit <= second)
  claim (min(first, limit) + min(second, limit)) * (first - second)
    <= area(first, limit) - area(second, limit)
}

proof fn area_is_energy(energy: Int, stiffness: Int, depth: Int, limit: Int) {
  require stiffness > 0, depth >= 0, limit >= 0
  claim is_pressed_within(energy, stiffness, depth, limit)
    == (area(stiffness * depth, limit) <= 2 * stiffness * energy)
  claim area(stiffness * depth, limit) >= 0
}

pub type Position = Int where -500_000_000 <= it <= 500_000_000

// Whatever state a receiver is in, its force is zero by the timeout and stays so, until it accepts
// a message. Before each tick it may be given bytes that it doesn't accept.
pub fn force_after_silence(edit receiver: Receiver, ticks: [(List<u8>, Vector)]) -> Vector? {
  claim if ticks.size >= old receiver.settings.timeout and result is some(last) { last == zero }

  var force = zero
  for at, (bytes, motion) in ticks {
    invariant receiver.quiet_ticks() >= at
    invariant at < receiver.settings.timeout or force == zero

    if receiver.receive(bytes) == :accepted { return none }
    force = receiver.tick(motion).force
  }

  force
}

// Says whether a message that comes `ticks` after another has lost `timeout` or more on the way.
spec fn is_held_up(message: [u8], other: [u8], ticks: Int, timeout: Int) -> Bool {
  wire.decode(message) is some(update)
    and wire.decode(other) is some(earlier)
    and ticks - (Int(update.tick) - earlier.tick) >= timeout
}

// Whatever state a receiver was in before its last good message, a late one doesn't make it push
// once it has gone limp, and nor do any number that arrive together.
pub fn force_after_late_messages(
  edit receiver: Receiver,
  last_good: Message,
  silence: [Vector],
  late: [Message],
  motion: Vector,
) -> Vector? {
  spec timeout = old receiver.settings.timeout
  spec are_late = every message in late { is_held_up(message, last_good, silence.size, timeout) }
  claim if silence.size >= timeout and are_late and result is some(force) { force == zero }

  if receiver.receive(last_good) != :accepted { return none }
  spec last_tick = predictor_of(receiver).tick
  for at, moved in silence {
    // The good message ended any run, and ticks alone don't begin one.
    invariant receiver.quiet_ticks() == at and predictor_of(receiver).tick == last_tick
    invariant late_run_of(receiver) is none

    _ = receiver.tick(moved)
  }

  for message in late {
    // No time passes, so a run can begin but can't grow long.
    invariant if are_late {
      receiver.quiet_ticks() == silence.size
        and predictor_of(receiver).tick == last_tick
        and if late_run_of(receiver) is some(run) { run.began_at == silence.size }
    }

    _ = receiver.receive(message)
  }

  receiver.tick(motion).force
}

spec fn brings_no_force(message: [u8]) -> Bool {
  if wire.decode(message) is some(update) { update.force.unpack() == zero } else { true }
}

// Whatever state a receiver is in, once it's told that the force is zero, it lets go within one
// blend however often that's repeated, unless the rate limit holds it back and says so.
pub fn command_after_letting_go(
  edit receiver: Receiver,
  first: Message,
  ticks: [(List<u8>, Vector)],
) -> Command? {
  proved require brings_no_force(first), every (bytes, _) in ticks { brings_no_force(bytes) }
  proved require ticks.size == min(receiver.settings.blend_ticks, receiver.settings.timeout / 4)
  claim if result is some(last) { last.force == zero or last.limits.change }

  if receiver.receive(first) != :accepted { return none }
  var command: Command? = none
  for at, (bytes, motion) in ticks {
    // The guess stays at zero, so nothing starts the blend again.
    invariant predictor_of(receiver).latest == zero and predictor_of(receiver).is_level()
    invariant receiver.quiet_ticks() <= at <= blend_age_of(receiver)
    invariant if at == ticks.size and command is some(last) {
      last.force == zero or last.limits.change
    }

    _ = receiver.receive(bytes)
    command = receiver.tick(motion)
  }

  command
}

// Whatever state a sender is in, and whatever the forces are, a change of contact sends an update.
pub fn contact_is_sent(
  edit sender: Sender,
  first: (Vector, Vector),
  second: (Vector, Vector),
  is_in_contact: Bool,
) -> Message? {
  claim if succeeds {
    result is some(bytes) and wire.decode(bytes)?.is_in_contact == is_in_contact
  }

  _ = sender.tick(first.0, first.1, not is_in_contact)
  sender.tick(second.0, second.1, is_in_contact)
}

// Whatever comes back, an update is confirmed just if an accepted report has named it, and until
// then the sender never waits longer than `repeat_after` ticks to send another.
pub fn repeats_are_sent(settings: Settings, zone: Zone, events: [Event]) -> ProofOnly<Bool> {
  claim result

  var sender = Sender.new(settings, zone)
  spec var ticks = 0
  spec var sent_at = -1
  spec var is_named = false
  spec var has_waited_too_long = false
  for event in events {
    // The rule holds after every event, because the mirror's age is the ticks since the last
    // update.
    invariant not has_waited_too_long and sender.is_confirmed == is_named
    invariant has_settings(sender, settings) and sender.ticks == ticks
    invariant if mirror_of(sender).tick is some(last) {
      last == sent_at and mirror_of(sender).age == ticks - sent_at
    } else {
      ticks == 0 and sent_at == -1
    }

    match event {
      :simulate(force, motion, is_in_contact) => {
        message = sender.tick(force, motion, is_in_contact) catch _ { continue }
        spec sent_at = if message is none { sent_at } else { ticks }
        spec is_named = is_named and message is none
        spec has_waited_too_long = has_waited_too_long
          or (settings.repeat_after > 0
            and not is_named
            and ticks - sent_at >= settings.repeat_after)
        spec ticks += 1
      }
      :hear(bytes) => {
        receipt = sender.receive(bytes)
        spec is_named = is_named or (receipt == :accepted and names_update(bytes, sent_at))
      }
      :grant(energy) => sender.grant(energy) catch _ {}
      :deliver(_) | :move_handle(_) => {}
    }
  }

  proof_only(not has_waited_too_long and sender.is_confirmed == is_named)
}

spec fn names_update(bytes: [u8], tick: Int) -> Bool {
  report.decode(bytes) is some(heard) and heard.update is some(named) and named == tick
}

// Whatever the forces are and whatever comes back, only a change of contact, a heartbeat or a
// repeat brings an update fewer than `spacing` ticks after the one before.
//
// So no force floods the link. Apart from the first and those for contact, there's at most one
// update for each `spacing` ticks, or for each heartbeat or `repeat_after` if that's shorter.
pub fn updates_are_spaced(settings: Settings, zone: Zone, events: [Event]) -> ProofOnly<Bool> {
  claim result

  var sender = Sender.new(settings, zone)
  spec usual_gap = min(settings.spacing, settings.timeout / 4)
  spec least_gap = if settings.repeat_after > 0 {
    min(usual_gap, settings.repeat_after)
  } else {
    usual_gap
  }

  spec var ticks = 0
  spec var sent_at = 0
  spec var counted = 0
  spec var was_in_contact = false
  spec var is_spaced = true
  for event in events {
    // The rule holds after every event, because the mirror's age is the ticks since the last
    // update.
    invariant is_spaced and counted * least_gap <= sent_at <= ticks
    invariant has_settings(sender, settings) and sender.ticks == ticks
    invariant mirror_of(sender).age == ticks - sent_at
    invariant mirror_of(sender).is_in_contact == was_in_contact

    match event {
      :simulate(force, motion, is_in_contact) => {
        spec gap = ticks - sent_at
        spec is_repeat_due = not sender.is_confirmed and 0 < settings.repeat_after <= gap
        message = sender.tick(force, motion, is_in_contact) catch _ { continue }
        spec is_counted = message is not none and ticks > 0 and is_in_contact == was_in_contact
        spec is_spaced = is_spaced
          and if is_counted {
            gap >= settings.spacing or gap >= settings.timeout / 4 or is_repeat_due
          }

        spec counted += if is_counted { 1 } else { 0 }
        spec sent_at = if message is none { sent_at } else { ticks }
        spec was_in_contact = is_in_contact
        spec ticks += 1
      }
      :hear(bytes) => _ = sender.receive(bytes)
      :grant(energy) => sender.grant(energy) catch _ {}
      :deliver(_) | :move_handle(_) => {}
    }
  }

  proof_only(is_spaced and counted * least_gap <= ticks)
}

// One tick of the simulation, and any bytes that came back before it. The zone can be changed on
// any tick.
pub data Input { heard: List<u8>, zone: Zone, force: Vector, motion: Vector, is_in_contact: Bool }

// On a link that loses and delays no update, one is sent just when it's due, or when no rest is
// under way and it would change a guess of the handle's that would be noticed. Each is accepted,
// and however long the rests are, the handle never reports silence.
pub fn noticeable_changes_are_sent(settings: Settings, inputs: [Input]) -> ProofOnly<Bool> {
  claim if succeeds { result }

  var sender = Sender.new(settings), receiver = Receiver.new(settings)
  spec var was_in_contact = false
  spec var quiet_ticks = 0
  spec var is_sent_when_due = true
  spec var is_followed = true
  for at, Input { heard, zone, force, motion, is_in_contact } in inputs {
    invariant is_sent_when_due
    invariant is_followed
    invariant has_settings(sender, settings)
      and receiver.settings == settings
      and sender.ticks == at
    invariant identical(mirror_of(sender), predictor_of(receiver))
    invariant predictor_of(receiver).is_in_contact == was_in_contact
    invariant receiver.quiet_ticks() == quiet_ticks and not is_recovering(receiver)

    // Both ends count the same ticks, so no message is late, and a heartbeat comes before any fade.
    invariant if predictor_of(receiver).tick is some(last) {
      last + quiet_ticks == at
    } else {
      at == 0
    }

    invariant quiet_ticks <= settings.timeout / 4

    _ = sender.receive(heard)
    spec simulated = capped(force)
    spec guess = predictor_of(receiver).force()
    spec is_due = at == 0
      or is_in_contact != was_in_contact
      or quiet_ticks >= settings.timeout / 4
      or (settings.repeat_after > 0
        and not sender.is_confirmed
        and quiet_ticks >= settings.repeat_after)
      or (quiet_ticks >= settings.spacing
        and guess != polar.pack_any(force).unpack()
        and not guess.is_near(
          simulated,
          zone.radius(simulated.size(), motion.size(), settings.max_speed),
        ))

    sender.zone = zone
    message = sender.tick(force, motion, is_in_contact)
    prove (message is not none) == is_due
    spec is_sent_when_due = is_sent_when_due and (message is not none) == is_due
    if message is some(bytes) {
      receipt = receiver.receive(bytes)
      prove receipt == :accepted
      prove predictor_of(receiver).force() == polar.pack_any(force).unpack()
      spec is_followed = is_followed and receipt == :accepted
    }

    prove receiver.quiet_ticks() == if is_due { 0 } else { quiet_ticks }
    prove predictor_of(receiver).is_in_contact == is_in_contact
    command = receiver.tick(motion)
    spec is_followed = is_followed
      and command.wanted == (if is_due { polar.pack_any(force).unpack() } else { guess })
      and command.is_in_contact == is_in_contact
      and not command.limits.silence
    spec was_in_contact = is_in_contact
    spec quiet_ticks = if is_due { 1 } else { quiet_ticks + 1 }
  }

  proof_only(is_sent_when_due and is_followed)
}

// A force is calm while it stays inside the zone of the latest update's, as a ripple does. Whatever
// came before and whatever comes back, a calm force takes at most two updates in any heartbeat's
// ticks, apart from repeats and changes of contact.
pub fn ripples_are_skipped(settings: Settings, inputs: [Input]) -> ProofOnly<Bool> {
  claim if succeeds { result }

  var sender = Sender.new(settings)
  spec heartbeat = settings.timeout / 4
  spec var held = zero
  spec var sent_at = 0
  spec var was_in_contact = false

  // The ticks of the last two updates that count. These start too long ago to matter.
  spec var earlier = -heartbeat
  spec var later = -heartbeat
  spec var is_sparse = true
  for at, Input { heard, zone, force, motion, is_in_contact } in inputs {
    invariant is_sparse
    invariant has_settings(sender, settings) and sender.ticks == at
    invariant mirror_of(sender).latest == held and mirror_of(sender).age == at - sent_at
    invariant mirror_of(sender).is_in_contact == was_in_contact
    invariant -heartbeat <= earlier <= later <= sent_at and (at > 0 or later == -heartbeat)

    // Two come close together only if the later corrected a line. No other line is drawn for a
    // heartbeat's ticks after that, so there's nothing more to correct.
    invariant earlier == -heartbeat
      or later - earlier >= heartbeat
      or ripple_until_of(sender) >= later + heartbeat
    invariant later == -heartbeat
      or mirror_of(sender).is_level()
      or (was_small_change(sender) and sent_at >= ripple_until_of(sender))

    _ = sender.receive(heard)
    spec simulated = capped(force)
    spec radius = zone.radius(simulated.size(), motion.size(), settings.max_speed)
    spec is_calm = at == 0 or held.is_near(simulated, radius)
    spec is_excused = (at > 0 and is_in_contact != was_in_contact)
      or (not sender.is_confirmed and 0 < settings.repeat_after <= at - sent_at)

    sender.zone = zone
    message = sender.tick(force, motion, is_in_contact)
    spec is_counted = message is not none and is_calm and not is_excused
    spec is_sparse = is_sparse and if is_counted { at - earlier >= heartbeat }
    spec earlier = if is_counted { later } else if is_calm { earlier } else { -heartbeat }
    spec later = if is_counted { at } else if is_calm { later } else { -heartbeat }
    spec held = if message is none { held } else { polar.pack_any(force).unpack() }
    spec sent_at = if message is none { sent_at } else { at }
    spec was_in_contact = is_in_contact
  }

  proof_only(is_sparse)
}

// Whatever two receivers have had or missed, once both accept a message they guess alike, on that
// tick and on each one until the next message.
pub fn loss_leaves_no_trace(
  edit first: Receiver,
  edit second: Receiver,
  message: [u8],
  motions: [(Vector, Vector)],
) -> Bool {
  claim result

  if first.receive(message) != :accepted or second.receive(message) != :accepted { return true }
  for (first_motion, second_motion) in motions {
    invariant identical(predictor_of(first), predictor_of(second))

    if first.tick(first_motion).wanted != second.tick(second_motion).wanted { return false }
  }

  true
}

// With the opening credit that the README asks for, the first command isn't short of energy.
pub fn first_limits(settings: Settings, force: Vector) -> Limits? {
  claim if succeeds
      and settings.opening_credit >= 4 * settings.force_limit * settings.max_speed + 2048 {
    result is some(limits) and not limits.energy
  }

  var sender = Sender.new(settings), receiver = Receiver.new(settings)
  _ = receiver.receive(try sender.tick(force, zero, true))
  receiver.tick(zero).limits
}

// Every tick that named a limit is in an entry, with its limits and its error. `log` has the ticks
// from `start` on.
spec fn is_complete(entries: [Override], start: Int, log: [Seen]) -> Bool {
  every at, seen in log {
    seen.limits == Limits {} or any entry in entries { includes(entry, start + at, seen) }
  }
}

// The entries are in order, and each names just the limits of its ticks, unless it's the last of a
// full record.
spec fn is_truthful(entries: [Override], start: Int, log: [Seen]) -> Bool {
  every at, entry in entries {
    start <= entry.first_tick <= entry.last_tick < start + log.size
      and (at == 0 or entries[at - 1].last_tick < entry.first_tick)
      and entry.limits != Limits {}
      and if entry.is_merged {
        at == 127
      } else {
        every i in entry.first_tick - start..entry.last_tick - start + 1 {
          log[i].limits == entry.limits
        }
      }
  }
}

// Whatever state a receiver is in, `take_overrides` tells of just the limits that the commands have
// named since it was last called.
pub fn limits_are_recorded(edit receiver: Receiver, calls: [Call]) -> ProofOnly<Bool> {
  require receiver.ticks + calls.size <= max_ticks
  claim result

  _ = receiver.take_overrides()
  spec start = receiver.ticks
  spec var log: [Seen] = []
  for at, call in calls {
    invariant receiver.ticks == start + log.size and log.size <= at
    invariant is_complete(overrides_of(receiver), start, log)
    invariant is_truthful(overrides_of(receiver), start, log)

    match call {
      :receive(bytes) => _ = receiver.receive(bytes)
      :tick(motion) => {
        spec before = overrides_of(receiver)
        command = receiver.tick(motion)
        proof noting_keeps_record(before, overrides_of(receiver), start, log, seen_in(command))
        spec log = log + [seen_in(command)]
      }
    }
  }

  entries = receiver.take_overrides()
  proof_only(is_complete(entries, start, log) and is_truthful(entries, start, log))
}

pub type Call = receive(List<u8>) | tick(Vector)

// Whatever a receiver is given, it makes a report just when one is due, and the bytes tell the
// truth. What's spent is added up here from the commands and the motions.
pub fn reports_are_true(settings: Settings, calls: [Call]) -> ProofOnly<Bool> {
  claim result

  var receiver = Receiver.new(settings), force = zero
  spec var ticks = 0
  spec var reported_at = -1
  spec var accepted: u32? = none
  spec var has_news = true
  spec var named = Limits {}
  spec var tally = Tally {}
  spec var is_true = true
  for at, call in calls {
    // Every report so far was right, because the receiver keeps step with what's tracked here.
    invariant is_true
    invariant receiver.settings == settings and receiver.applied == force
    invariant receiver.ticks == ticks and ticks <= at
    invariant predictor_of(receiver).tick == accepted and (receiver.quiet_ticks() == 0) == has_news
    invariant unreported_of(receiver).0 == ticks - reported_at - 1
    invariant unreported_of(receiver).1 == named
    invariant tally.delivered == receiver.account.delivered()
    invariant tally.stored == receiver.account.stored()

    match call {
      :receive(bytes) => if receiver.receive(bytes) == :accepted {
        spec accepted = wire.decode(bytes)?.tick
        spec has_news = true
      }
      :tick(motion) => {
        spec tally = tally.after(work_of(force, motion), settings.storage)
        command = receiver.tick(motion)
        force = command.force
        message = receiver.report()
        spec named = either(named, command.limits)
        spec is_due = has_news or ticks - reported_at >= settings.timeout / 4
        spec is_true = is_true and (message is not none) == is_due
        spec is_true = is_true
          and if message is some(bytes) {
            report.decode(bytes) is some(made)
              and made.session == settings.session
              and made.tick == ticks
              and made.update == accepted
              and made.spent == tally.delivered - tally.stored
              and made.limits == named
          }

        spec named = if is_due { Limits {} } else { named }
        spec reported_at = if is_due { ticks } else { reported_at }
        spec has_news = false
        spec ticks += 1
      }
    }
  }

  proof_only(is_true)
}

// It's kept apart from the package's own union.
spec fn either(a: Limits, b: Limits) -> Limits {
  Limits {
    force: a.force or b.force,
    change: a.change or b.change,
    energy: a.energy or b.energy,
    speed: a.speed or b.speed,
    silence: a.silence or b.silence,
  }
}

proof fn noting_keeps_record(
  before: [Override],
  after: [Override],
  start: Int,
  log: [Seen],
  seen: Seen,
) {
  require is_complete(before, start, log), is_truthful(before, start, log)
  require if seen.limits == Limits {} {
    after == before
  } else {
    is_noted(before, after, start + log.size, seen)
  }

  claim is_complete(after, start, log + [seen])
  claim is_truthful(after, start, log + [seen])
}
