// Presses into a wall three times over a lossy link. The second press is too hard, and the link
// fails during the third.

import deadband { Limits }
import ./lab { Conditions, Lab, Sample, pressing }

fn names_of(limits: Limits) -> Text {
  all = [
    (limits.force, "force"),
    (limits.change, "change"),
    (limits.energy, "energy"),
    (limits.speed, "speed"),
    (limits.silence, "silence"),
  ]

  all.filter(((is_set, _)) => is_set).map(((_, name)) => name).join(" and ")
}

// Draws the command as a bar, with a mark at the simulation's force.
fn chart_row(tick: Int, sample: Sample) -> Text {
  bar = sample.command.force.x / 250
  mark = sample.simulated / 250
  var row = "{tick}".pad_start(5) + " "
  for column in 0..=max(bar, mark) {
    row.add(if column == mark { "|" } else if column < bar { "#" } else { " " })
  }

  row
}

fn main() {
  var lab = Lab.new(Conditions { loss: 0.05 })
  var sent = 0
  Console.print("   ms # is the handle's force and | is the simulation's, at 0.25 N a column")
  for tick in 0..3000 {
    lab.is_link_up = not (2400 <= tick < 2600)
    sample = lab.step(pressing(tick, if tick / 1000 == 1 { 40_000.0 } else { 22_000.0 }))
    sent += Int(sample.is_sent)
    if tick % 60 == 0 { Console.print(chart_row(tick, sample)) }
  }

  account = lab.receiver.account
  Console.print("\nSent {sent} messages in 3000 ticks.")
  Console.print(
    "Delivered {account.delivered() / 1000} uJ of {account.credited / 1000} uJ credited."
  )
  for entry in lab.receiver.take_overrides() {
    span = "{entry.first_tick} to {entry.last_tick} ms"
    Console.print(
      "{span}: limited by {names_of(entry.limits)}, off by up to {entry.worst_error} mN"
    )
  }
}
