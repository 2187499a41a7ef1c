#!/bin/sh
# Adds the package to a new program, as a user would. There must be no warning of a panic, and the
# program must be able to prove that its own loop can't panic either.
set -eu

package=$PWD
scratch=$(mktemp -d)
trap 'rm -rf "$scratch"' EXIT

stet new "$scratch/user" tool empty
cd "$scratch/user"
stet add "$package" lab/deadband > "$scratch/added" 2>&1 || { cat "$scratch/added"; exit 1; }
if grep panic "$scratch/added"; then exit 1; fi

cat > src/main.stet <<'END'
must not panic

import lab/deadband { Receiver, Sender, Settings, Vector }

fn main() {
  settings = Settings { force_limit: 8000, max_speed: 1000, repeat_after: 5, allowance: 1000 }
  var sender = Sender.new(settings), receiver = Receiver.new(settings)
  for x in 0..1000 {
    sender.grant(x)
    if sender.tick(Vector { x }, Vector { x }, true) is some(bytes) { _ = receiver.receive(bytes) }
    _ = receiver.tick(Vector { x })
    if receiver.report() is some(bytes) { _ = sender.receive(bytes) }
    _ = (sender.expected_balance(), sender.ticks_since_report())
    _ = receiver.take_overrides()
  }
}
END
stet prove --thorough
