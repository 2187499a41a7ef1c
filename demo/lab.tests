// These close the loop through a hand, which the tests of each end can't.

fn run(conditions: Conditions, seconds: Int) -> List<Sample> {
  var lab = Lab.new(conditions), samples = List<Sample>()
  for tick in 0..seconds * 1000 { samples.push(lab.step(pressing(tick, 22_000.0))) }
  samples
}

// Returns the most that the hand was ever ahead by, from the commands and motions alone.
fn peak_energy_gained(samples: [Sample]) -> Int {
  var total = 0, peak = 0
  for at in 1..samples.size {
    total += samples[at - 1].command.force.x * samples[at].motion
    peak = max(peak, total)
  }

  peak
}

test "on a good link, few messages give a faithful force and no limit acts" {
  samples = run(Conditions {}, 10)
  expect samples.count(sample => sample.is_sent) < samples.size / 12
  expect samples.all(sample => sample.command.limits.is_clear())

  error = samples.sum(sample => (sample.command.force.x - sample.simulated).abs())
  expect error < samples.sum(sample => sample.simulated) / 12
}

test "a stiff wall behind a long delay can't pump energy into the hand, and stays solid" {
  conditions = Conditions {
    delay: each(10, 25),
    loss: each(0.0, 0.3),
    stiffness: 2.0,
    damping: 0.0,
  }

  samples = run(conditions, 10)
  expect samples.any(sample => sample.command.limits.energy)
  expect peak_energy_gained(samples) <= conditions.settings.opening_credit
  expect samples[9000..].any(sample => sample.command.force.x > 4000)
}

test "a wall that's short of energy doesn't buzz" {
  forces =
    run(Conditions { delay: 25, stiffness: 2.0, damping: 0.0 }, 5).map(it => it.command.force.x)
  for at in 2..forces.size {
    (first, second) = (forces[at - 1] - forces[at - 2], forces[at] - forces[at - 1])
    expect first * second >= 0 or min(first.abs(), second.abs()) <= 250
  }
}

const usual = Conditions {}.settings

fn updates_in(samples: [Sample]) -> Int { samples.count(sample => sample.is_sent) }

test "repeats cost nothing on a good link, unless they come sooner than the round trip" {
  // A report leaves on the tick after the one that its update arrived for.
  delay = each(1, 3, 10)
  round_trip = 2 * delay + 1
  patient = run(Conditions { settings: Settings { ..usual, repeat_after: round_trip }, delay }, 2)
  expect patient == run(Conditions { delay }, 2)

  repeat_after = round_trip - 1
  hasty = run(Conditions { settings: Settings { ..usual, repeat_after }, delay }, 2)
  expect updates_in(hasty) >= hasty.size / repeat_after
}

test "on a lossy link, repeats keep the force much nearer to the simulation's" {
  [without, with_repeats] = [0, 8].map(repeat_after => {
    samples = run(Conditions { settings: Settings { ..usual, repeat_after }, loss: 0.2 }, 10)
    samples.count(sample => (sample.command.force.x - sample.simulated).abs() > 500)
  }) else panic("there are two runs")

  expect with_repeats < without / 10
}

test "a lively wall gives the whole allowance to the hand, and no more" {
  settings = Settings { ..usual, allowance: 200_000_000 }
  samples = run(Conditions { settings, delay: 25, stiffness: 2.0, damping: 0.0 }, 10)
  gained = peak_energy_gained(samples)
  expect settings.allowance < gained <= settings.opening_credit + settings.allowance
}

fn lean_on_buzz(spacing: Size) -> List<Sample> {
  var lab = Lab.new(Conditions { settings: Settings { ..usual, spacing }, buzz: 0.5 })
  List.filled_by(3000, _ => lab.step(-12_000.0))
}

test "spacing holds a buzz down, and its lag can't pump energy into the hand" {
  spacing = each(5, 10, 25)
  samples = lean_on_buzz(spacing)

  // The wall was met in the first second, and that update didn't wait.
  expect updates_in(samples[1000..]) <= 2000 / spacing
  expect updates_in(lean_on_buzz(0)[1000..]) > 600
  expect peak_energy_gained(samples) <= usual.opening_credit
}

test "a short rest costs a smooth press nothing to speak of" {
  samples = run(Conditions { settings: Settings { ..usual, spacing: each(5, 10) } }, 10)
  expect samples.all(sample => sample.command.limits.is_clear())

  error = samples.sum(sample => (sample.command.force.x - sample.simulated).abs())
  expect error < samples.sum(sample => sample.simulated) / 12
}
