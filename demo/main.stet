// Presses into a wall three times over a lossy link. The second press is too hard, and the link
// fails during the third. Then it tries repeats, an allowance and spacing, each against a run
// without.

import deadband { Limits, Settings }
import ./lab { Conditions, Lab, Sample, pressing }

fn names_of(limits: Limits) -> Text {
  all = [
    (limits.force, "force"),
    (limits.change, "change"),
    (limits.energy, "energy"),
    (limits.speed, "speed"),
    (limits.silence, "silence"),
  ]

  all.filter(((is_set, _)) => is_set).map(((_, name)) => name).join(" and ")
}

// Draws the command as a bar, with a mark at the simulation's force.
fn chart_row(tick: Int, sample: Sample) -> Text {
  bar = sample.command.force.x / 250
  mark = sample.simulated / 250
  var row = "{tick}".pad_start(5) + " "
  for column in 0..=max(bar, mark) {
    row.add(if column == mark { "|" } else if column < bar { "#" } else { " " })
  }

  row
}

fn press_three_times(edit lab: Lab) -> List<Sample> {
  List.filled_by(3000, tick => {
    lab.is_link_up = not (2400 <= tick < 2600)
    lab.step(pressing(tick, if tick / 1000 == 1 { 40_000.0 } else { 22_000.0 }))
  })
}

fn show_presses() {
  var lab = Lab.new(Conditions { loss: 0.05 })
  samples = press_three_times(edit lab)
  Console.print("   ms # is the handle's force and | is the simulation's, at 0.25 N a column")
  for tick in 0..samples.size by 60 { Console.print(chart_row(tick, samples[tick])) }

  (sent, account) = (samples.count(sample => sample.is_sent), lab.receiver.account)
  Console.print("\nSent {sent} messages in 3000 ticks.")
  Console.print(
    "Delivered {account.delivered() / 1000} uJ of {account.credited / 1000} uJ credited."
  )
  for entry in lab.receiver.take_overrides() {
    span = "{entry.first_tick} to {entry.last_tick} ms"
    Console.print(
      "{span}: limited by {names_of(entry.limits)}, off by up to {entry.worst_error} mN"
    )
  }
}

const usual = Conditions {}.settings

fn show_repeats() {
  Console.print("\nTen presses, with a fifth of the messages lost and a round trip of 7 ms:")
  for repeat_after in [0, 8, 4] {
    var lab = Lab.new(Conditions { settings: Settings { ..usual, repeat_after }, loss: 0.2 })
    samples = List.filled_by(10_000, tick => lab.step(pressing(tick, 22_000.0)))
    sent = samples.count(sample => sample.is_sent)
    wrong = samples.count(sample => (sample.command.force.x - sample.simulated).abs() > 500)
    Console.print("repeat_after {repeat_after}: {sent} updates, off by over 0.5 N for {wrong} ms")
  }
}

fn show_top_ups(title: Str, conditions: Conditions) {
  Console.print("\n{title}:")
  for allowance in [0, 200_000_000] {
    var lab = Lab.new(Conditions { ..conditions, settings: Settings { ..usual, allowance } })
    short = press_three_times(edit lab).count(sample => sample.command.limits.energy)
    left = lab.sender.allowance_left
    balance = lab.sender.expected_balance() else panic("some reports got through")
    Console.print(
      "allowance {allowance / 1_000_000} mJ: short of energy for {short} ms, "
        + "{left / 1_000_000} mJ left, expected balance {balance / 1_000_000} mJ"
    )
  }
}

fn show_spacing(title: Str, conditions: Conditions, aim_at: fn(Int) -> F64) {
  Console.print("\n{title}:")
  for spacing in [0, 3, 5, 10] {
    var lab = Lab.new(Conditions { ..conditions, settings: Settings { ..usual, spacing } })
    samples = List.filled_by(10_000, tick => lab.step(aim_at(tick)))
    sent = samples.count(sample => sample.is_sent)
    error = samples.sum(sample => (sample.command.force.x - sample.simulated).abs()) / samples.size
    short = samples.count(sample => sample.command.limits.energy)
    Console.print(
      "spacing {spacing}: {sent / 10} updates a second, off by {error} mN on average, "
        + "short of energy for {short} ms"
    )
  }
}

fn main() {
  show_presses()
  show_repeats()
  show_top_ups("The first three presses again", Conditions { loss: 0.05 })
  show_top_ups("The same on a stiff wall that delay has made lively", Conditions {
    delay: 25,
    stiffness: 2.0,
    damping: 0.0,
  })

  show_spacing(
    "Ten seconds on a wall that buzzes at 40 Hz",
    Conditions { buzz: 0.5 },
    _ => -12_000.0,
  )
  show_spacing("Ten smooth presses", Conditions {}, tick => pressing(tick, 22_000.0))
}
