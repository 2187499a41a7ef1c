// Random sessions on a link that's rough both ways, against a plain model of the rules for reports,
// repeats and top-ups. The model keeps whole histories, and works each answer out from them.

import deadband {
  Limits, Message, Receiver, Report, ReportMessage, ReportReceipt, Sender, Settings, Vector, Zone,
}
import random
import ./helpers/common { flags }

// Writes the bytes as core/report.stet describes them.
fn bytes_of(report: Report) -> List<u8> {
  var bytes: List<u8> = [report.session], bits = if report.update is none { 0 } else { 32 }
  for at, is_named in flags(report.limits) { bits += Int(is_named) << at }
  bytes.put_le_i64(report.tick)
  bytes.push(u8(bits))
  bytes.put_le32(report.update else 0)
  bytes.put_le_i64(report.spent)
  bytes
}

type HandleModel {
  settings: Settings,
  named: List<Limits> = [],
  reports: List<Report> = [],

  // For each update that was accepted, the handle's next tick and the sender's tick.
  accepted: List<(Int, Int)> = [],
  spent: Int = 0,
  stored: Int = 0,
}

fn HandleModel.tick(edit self, work: Int, limits: Limits) -> Report? {
  tick = @named.size
  @named.push(limits)

  // What the player puts in beyond the storage is forgotten.
  forgotten = max(@stored - work - @settings.storage, 0)
  @stored = (@stored - work).clamp(0, @settings.storage)
  @spent += work + forgotten

  last_tick = @reports.last()?.tick else -1
  is_due = tick == 0
    or @accepted.any(((before, _)) => before == tick)
    or tick - last_tick == @settings.timeout / 4
  if not is_due { return none }

  since = @named[last_tick + 1..]
  report = Report {
    session: @settings.session,
    tick,
    update: @accepted.last().map(((_, sent_at)) => u32(sent_at)),
    spent: @spent,
    limits: Limits {
      force: since.any(it => it.force),
      change: since.any(it => it.change),
      energy: since.any(it => it.energy),
      speed: since.any(it => it.speed),
      silence: since.any(it => it.silence),
    },
  }

  @reports.push(report)
  report
}

// The simulation sees no motion, so only grants and top-ups add to the credit.
type SenderModel {
  settings: Settings,
  ticks: Int = 0,
  sent: List<Int> = [],
  heard: List<Report> = [],
  heard_at: Int? = none,
  granted: Int = 0,
  top_ups: List<Int> = [],
}

fn SenderModel.credited(self) -> Int { @settings.opening_credit + @granted + @top_ups.sum() }

fn SenderModel.is_confirmed(self) -> Bool {
  latest = @sent.last() else return false
  @heard.any(report => report.update == u32(latest))
}

fn SenderModel.is_repeat_due(self) -> Bool {
  latest = @sent.last() else return false
  @settings.repeat_after != 0 and @ticks == latest + @settings.repeat_after and not @is_confirmed()
}

fn SenderModel.answer(edit self, report: Report) -> ReportReceipt {
  if report.session != @settings.session { return :other_session }
  if report.update is some(named) and @sent.all(tick => tick < named) { return :malformed }
  if @heard.any(earlier => earlier.tick >= report.tick) { return :stale }
  @heard.push(report)
  @heard_at = @ticks

  shortfall = @settings.opening_credit - (@credited() - report.spent)
  left = @settings.allowance - @top_ups.sum()
  if report.limits.energy and shortfall > 0 and left > 0 { @top_ups.push(min(shortfall, left)) }
  :accepted
}

fn SenderModel.expect_to_match(self, sender: Sender) {
  expect sender.credited == @credited() and sender.is_confirmed == @is_confirmed()
  expect sender.allowance_left == @settings.allowance - @top_ups.sum()
  expect sender.report == @heard.last()
  expect sender.ticks_since_report() == @heard_at.map(at => Size(@ticks - at))
  expect sender.expected_balance() == @heard.last().map(report => @credited() - report.spent)
}

// Draws any session, repeats and allowance, with so little credit that the handle often runs short.
fn any_two_way_settings(edit rng: random.Rng) -> Settings {
  Settings {
    force_limit: 4000,
    max_speed: 100,
    timeout: rng.between(4, 60),
    opening_credit: rng.below(4_000_000),
    storage: rng.below(3) * rng.below(2_000_000),
    session: u8(rng.below(256)),
    repeat_after: rng.below(12),
    allowance: rng.below(4) * rng.below(5_000_000),
    spacing: rng.below(2) * rng.below(20),
  }
}

// Returns the report with one thing changed, to a value that's near enough to be believed.
fn forged(edit rng: random.Rng, report: Report, sender_ticks: Int) -> Report {
  match rng.below(4) {
    0 => Report { ..report, session: report.session +% 1 }
    1 => Report { ..report, tick: report.tick + rng.below(9) }
    2 => Report { ..report, update: u32(max(sender_ticks + rng.between(-9, 2), 0)) }
    else => Report { ..report, spent: report.spent + rng.between(-3_000_000, 3_000_000) }
  }
}

// Picks one of the last few of `count` messages, so that they're lost, repeated and reordered.
fn any_recent(edit rng: random.Rng, count: Int) -> Int {
  max(count - rng.between(1, 1 << rng.below(3)), 0)
}

// Returns the number of repeats, and of top-ups.
fn check_session(seed: u64) -> (Int, Int) {
  var rng = random.new(seed)
  settings = any_two_way_settings(edit rng)

  // No change of force leaves this zone, so each update has one of the model's causes. None of
  // those waits for a rest.
  var sender = Sender.new(settings, Zone { floor: 1_000_000 }), receiver = Receiver.new(settings)
  var model = SenderModel { settings }, handle = HandleModel { settings }
  var updates = List<Message>(), is_touching = false, is_paused = false, speed = 0, repeats = 0
  (downlink, uplink) = (rng.float(), rng.float())
  for _ in 0..400 {
    if rng.chance(0.02) { is_paused = not is_paused }
    if rng.chance(0.01) {
      sender.grant(100_000)
      model.granted += 100_000
    }

    if not is_paused {
      has_changed = rng.chance(0.03)
      is_touching = is_touching != has_changed
      is_due = has_changed or model.sent.all(at => model.ticks - at >= settings.timeout / 4)
      update = sender.tick(Vector { x: rng.between(2000, 5000) }, Vector {}, is_touching)
      expect (update is not none) == (is_due or model.is_repeat_due())
      if update is some(message) {
        updates.push(message)
        model.sent.push(model.ticks)
        repeats += Int(not is_due)
      }

      model.ticks += 1
    }

    while updates.size > 0 and rng.chance(downlink * 0.7) {
      at = any_recent(edit rng, updates.size)
      if receiver.receive(updates[at]) == :accepted {
        handle.accepted.push((receiver.ticks, model.sent[at]))
      }
    }

    if rng.chance(0.1) { speed = rng.between(-80, 120) }
    work = receiver.applied.x * speed
    due = handle.tick(work, receiver.tick(Vector { x: speed }).limits)
    expect receiver.report().map(bytes => copy bytes[..]) == due.map(bytes_of)

    while rng.chance(uplink * 0.7) {
      var report = handle.reports[any_recent(edit rng, handle.reports.size)]
      if rng.chance(0.1) { report = forged(edit rng, report, sender.ticks) }
      expect sender.receive(bytes_of(report)) == model.answer(report)
    }

    model.expect_to_match(sender)
  }

  (repeats, model.top_ups.size)
}

test "reports, receipts, repeats and top-ups all match the model" (seed: u64) {
  _ = check_session(seed)
}

test "the random sessions that are compared with the model do have repeats and top-ups" {
  counts = List.filled_by(100, seed => check_session(u64(seed)))
  expect counts.count(((repeats, _)) => repeats > 0) >= 30
  expect counts.count(((_, top_ups)) => top_ups > 1) >= 30
}

test "no forged reports get more than the allowance, or more than a shortfall" (
  settings: Settings,
  reports: List<Report>,
) {
  var sender = Sender.new(settings)
  for report in reports.sorted_by(it => it.tick) {
    before = sender.credited
    _ = sender.receive(bytes_of(Report { ..report, session: settings.session, update: none }))
    expect before <= sender.credited <= settings.opening_credit + settings.allowance
    if sender.credited > before {
      expect sender.credited - report.spent <= settings.opening_credit
    }
  }
}

test "with no repeats and no allowance, carrying reports changes no update" (seed: u64) {
  var rng = random.new(seed)
  settings = Settings { ..any_two_way_settings(edit rng), repeat_after: 0, allowance: 0 }
  var told = Sender.new(settings), untold = Sender.new(settings), receiver = Receiver.new(settings)
  for _ in 0..300 {
    force = Vector { x: rng.between(2000, 2400) }
    update = told.tick(force, Vector {}, true)
    expect update == untold.tick(force, Vector {}, true)
    if update is some(message) and rng.chance(0.7) { _ = receiver.receive(message) }
    _ = receiver.tick(Vector { x: rng.between(-80, 120) })
    if receiver.report() is some(message) { expect told.receive(message) == :accepted }
  }
}
