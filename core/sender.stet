// The simulation's end of the link, which decides on each tick whether to send an update.

must only panic explicitly

import ./earnings { Earnings }
import ./meter { Energy, Meter }
import ./polar { Polar, max_force }
import ./predictor { Predictor }
import ./report { Report }
import ./ripple { Ripple }
import ./settings { Settings }
import ./vector { Vector }
import ./wire { Message, Previous, Update }
import ./zone { Zone }

// A message has no room for a later tick, or for more credit. Make both ends again, with a new
// session number.
pub type SessionOver = out_of_ticks | out_of_credit

SessionOver is Shown {
  fn text(self) -> Text {
    match self {
      :out_of_ticks => "the session has used all of its 2^32 ticks"
      :out_of_credit => "the session can't credit 2^50 units of energy or more"
    }
  }
}

// What became of a report. Only one that's accepted changes anything.
pub type ReportReceipt = accepted | stale | other_session | malformed

// It's unique because a copy would send different updates under the same tick.
pub unique type Sender {
  // This may be changed at any time, and the receiver needn't know.
  pub zone: Zone,
  pub readonly ticks: Size = 0,

  // The opening credit, the grants, the top-ups, and what the simulation has given out of its own.
  pub readonly credited: Energy,
  pub readonly allowance_left: Energy,

  // The latest report that was accepted.
  pub readonly report: Report? = none,

  // Whether an accepted report has named the latest update.
  pub readonly is_confirmed: Bool = false,

  // What `ticks` was when the latest report came.
  reported_at: Size = 0,
  settings: Settings,
  earnings: Earnings,
  ripple: Ripple,

  // What the receiver is guessing, if it has had every update.
  mirror: Predictor,

  // The latest update's force, which the next one has to carry just as it was sent. `mirror.latest`
  // is this unpacked, and packing that again can give other bits.
  latest_packed: Polar = polar.zero,
} where reported_at <= ticks, if mirror.tick is some(last) { last < ticks }

pub fn Sender.new(settings: Settings, zone: Zone = Zone {}) -> Sender {
  Sender {
    zone,
    credited: settings.opening_credit,
    allowance_left: settings.allowance,
    settings,
    earnings: Earnings.new(),
    ripple: Ripple.new(),
    mirror: Predictor.new(),
  }
}

// These describe the private state, for the laws in proved.stet. Methods would be public.
pub spec fn has_settings(sender: Sender, settings: Settings) -> Bool { sender.settings == settings }

pub spec fn mirror_of(sender: Sender) -> Predictor { sender.mirror }

pub spec fn meter_of(sender: Sender) -> Meter { sender.earnings.meter }

pub spec fn full_meter_of(sender: Sender) -> Meter { sender.earnings.full_meter }

pub spec fn was_small_change(sender: Sender) -> Bool { sender.ripple.was_small_change }

pub spec fn ripple_until_of(sender: Sender) -> Int { sender.ripple.until }

pub spec fn last_force_of(sender: Sender) -> Vector { sender.earnings.last_force }

// Credits energy that the simulation hasn't given out yet, such as for a kick that's coming. It
// goes with the next message.
pub fn Sender.grant(edit self, energy: Energy) fails SessionOver {
  claim fails == (old @credited + energy >= 1 << 50)
  claim @credited == old @credited + if succeeds { energy } else { 0 }

  @credited = Energy.of(@credited + energy) else fail :out_of_credit
}

// Returns the sender's ticks since the latest report was accepted, or none before the first.
pub fn Sender.ticks_since_report(self) -> Size? {
  if @report is none { none } else { @ticks - @reported_at }
}

// Returns what the handle's balance would be if it had all of the credit, and had spent nothing
// since the latest report. There's none before the first.
pub fn Sender.expected_balance(self) -> Int? { @credited - try @report?.spent }

// Takes one report from the link. Call it for each that has arrived, and then call `tick`.
pub fn Sender.receive(edit self, message: [u8]) -> ReportReceipt {
  claim never allocates
  claim if result != :accepted { identical(self, old self) }

  // The receipt is the first of these that fits.
  spec latest = old @mirror.tick
  claim match report.decode(message) {
    none => result == :malformed
    some(given) => if given.session != @settings.session {
      result == :other_session
    } else if given.update is some(at) and not (latest is some(sent) and at <= sent) {
      result == :malformed
    } else if old @report is some(before) and given.tick <= before.tick {
      result == :stale
    } else {
      result == :accepted
    }
  }

  // An accepted report can be read, confirms just the update that it names, and may earn a top-up.
  claim @credited + @allowance_left == old @credited + old @allowance_left
  claim if result == :accepted and report.decode(message) is some(given) {
    shortfall = max(@settings.opening_credit - (old @credited - given.spent), 0)
    most = min(old @allowance_left, (1 << 50) - 1 - old @credited)
    @report == given
      and @ticks_since_report() == 0
      and @expected_balance() == @credited - given.spent
      and @is_confirmed == (old @is_confirmed or (latest is not none and given.update == latest))
      and @credited == old @credited + if given.limits.energy { min(shortfall, most) } else { 0 }
  }

  // A shortfall is paid once.
  claim if @credited != old @credited {
    @expected_balance() is some(balance) and balance <= @settings.opening_credit
  }

  heard = report.decode(message) else return :malformed
  if heard.session != @settings.session { return :other_session }
  if heard.update is some(named) and @mirror.is_before(named) { return :malformed }
  if @report is some(last) and heard.tick <= last.tick { return :stale }

  @report = heard
  @reported_at = @ticks
  if heard.update is some(named) and @mirror.tick == named { @is_confirmed = true }
  if heard.limits.energy { @top_up() }
  :accepted
}

// Raises the expected balance toward the opening credit. That counts credit which is still on its
// way, so a later report of the same shortfall adds nothing.
fn Sender.top_up(edit self) {
  shortfall = @settings.opening_credit - (@expected_balance() else return)
  if shortfall <= 0 { return }

  energy = min(shortfall, min(@allowance_left, meter.max_energy - @credited))
  @credited += energy
  @allowance_left -= energy
}

// Takes the simulation's force for the coming tick, and how far the handle moved in the last one.
// Returns a message if there's one to send.
pub fn Sender.tick(edit self, force: Vector, motion: Vector, is_in_contact: Bool) -> Message?
    fails SessionOver {
  claim never allocates

  // Making or breaking contact always sends an update that says so.
  claim if succeeds { @mirror.is_in_contact == is_in_contact }
  claim if succeeds and is_in_contact != old @mirror.is_in_contact {
    result is some(bytes) and wire.decode(bytes)?.is_in_contact == is_in_contact
  }

  // The last tick's work is metered twice, and only what neither meter holds is credited.
  spec before = old @earnings
  spec has_contact_changed = is_in_contact != old @mirror.is_in_contact
  spec work = before.work(force, motion, has_contact_changed, old @settings.force_limit)
  spec full_work = before.work(force, motion, has_contact_changed, max_force)
  claim if succeeds {
    (left, full_left) = (before.meter.stored - work, before.full_meter.stored - full_work)
    @earnings.last_force == force
      and @earnings.meter.stored == min(max(left, 0), @settings.storage)
      and @earnings.full_meter.stored == min(max(full_left, 0), @settings.storage)
      and @credited == old @credited + max(min(-left, -full_left), 0)
  }

  claim @credited >= old @credited
  claim if succeeds and result is some(bytes) { wire.credit_in(bytes) <= @credited }

  // A message carries this tick's force, and all of the credit that it has room for.
  claim if succeeds and result is some(bytes) {
    wire.decode(bytes) is some(sent)
      and sent.session == @settings.session
      and sent.tick == old @ticks
      and sent.is_in_contact == is_in_contact
      and sent.force == polar.pack_any(force)
      and sent.credit == @credited - @credited % 1024
  }

  claim if succeeds {
    (result is not none)
      == ((old self).is_update_due(is_in_contact)
        or (old self).correction(force, motion) is not none)
  }

  // Every update needs confirming.
  claim if succeeds { @is_confirmed == (old @is_confirmed and result is none) }

  // The mirror does what a receiver does with the message, or without one.
  claim if succeeds and result is none { identical(@mirror, (old @mirror).advanced()) }
  claim if succeeds and result is some(bytes) and wire.decode(bytes) is some(sent) {
    identical(@mirror, Predictor.from(sent).advanced())
  }

  // It fails only at the end of a session, and then changes nothing.
  claim if fails {
    identical(self, old self) and (@ticks >= 1 << 32 or @credited + work > meter.max_energy)
  }

  tick = u32.of(@ticks) else fail :out_of_ticks

  // The tick is counted on a copy, so that a failure changes nothing.
  var counted = @earnings
  earned = counted.count(force, motion, is_in_contact != @mirror.is_in_contact, @settings)
  @credited = Energy.of(@credited + earned) else fail :out_of_credit
  @earnings = counted

  to_send = if @is_update_due(is_in_contact) {
    polar.pack_any(force)
  } else {
    @correction(force, motion)
  }

  @ticks += 1
  var message: Message? = none
  if to_send is some(packed) {
    @note_for_ripple(tick, force, motion)
    update = Update {
      session: @settings.session,
      tick,
      is_in_contact,
      force: packed,
      credit: @credited,
      previous: @previous(tick),
    }

    @latest_packed = packed
    @is_confirmed = false
    @mirror = Predictor.from(update)
    message = wire.encode(update)
    proof wire.updates_read_back(update)
  }

  @mirror.advance()
  message
}

// Says whether this tick needs an update, whatever its force is. A rest holds none of these back,
// since a heartbeat that waited could let the handle go limp.
fn Sender.is_update_due(self, is_in_contact: Bool) -> Bool {
  is_first = @ticks == 0
  has_contact_changed = is_in_contact != @mirror.is_in_contact
  is_heartbeat = @mirror.age >= @settings.heartbeat()
  is_repeat = not @is_confirmed and 0 < @settings.repeat_after <= @mirror.age
  is_first or has_contact_changed or is_heartbeat or is_repeat
}

// Returns the packed force, if the guess should be corrected now.
fn Sender.correction(self, force: Vector, motion: Vector) -> Polar? {
  is_resting = @mirror.age < @settings.spacing
  if is_resting { return none }
  guess = @mirror.force()
  if not @is_off(guess, force, motion) { return none }

  // In a narrow zone, packing alone can leave the guess off, and no update would mend that.
  packed = polar.pack_any(force)
  if packed.unpack() == guess { none } else { packed }
}

// Tells `ripple` how the update on `tick` stands to the zone.
fn Sender.note_for_ripple(edit self, tick: u32, force: Vector, motion: Vector) {
  is_small = not @is_off(@mirror.latest, force, motion)
  has_misled = is_small and @ripple.was_small_change and @is_off(@mirror.force(), force, motion)
  @ripple.note_update(tick, is_small, has_misled, @settings)
}

// Returns the latest update, for the one on `tick` to draw a line from. There's none to go by in a
// ripple, or if it's too old.
fn Sender.previous(self, tick: u32) -> Previous {
  if @ripple.includes(tick) { return Previous {} }
  last = @mirror.tick else return Previous {}
  gap = u16.of(Int(tick) - last) else return Previous {}
  Previous { gap, is_in_contact: @mirror.is_in_contact, force: @latest_packed }
}

// Says whether `guess` is outside the zone of the simulation's force.
fn Sender.is_off(self, guess: Vector, force: Vector, motion: Vector) -> Bool {
  require guess.fits(predictor.max_predicted)

  // No force limit is higher than this, so the receiver would cut off the rest anyway.
  @zone.is_noticeable(force.limited(max_force), guess, motion, @settings.max_speed)
}
