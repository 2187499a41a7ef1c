// The law that the record tells of every limit, and after it the lemma that proves it.

part of proved

// Every tick that named a limit is in an entry, with its limits and its error. `log` has the ticks
// from `start` on.
spec fn is_complete(entries: [Override], start: Int, log: [Seen]) -> Bool {
  every at, seen in log {
    seen.limits == Limits {} or any entry in entries { includes(entry, start + at, seen) }
  }
}

// The entries are in order, and each names just the limits of its ticks, unless it's the last of a
// full record.
spec fn is_truthful(entries: [Override], start: Int, log: [Seen]) -> Bool {
  every at, entry in entries {
    start <= entry.first_tick <= entry.last_tick < start + log.size
      and (at == 0 or entries[at - 1].last_tick < entry.first_tick)
      and entry.limits != Limits {}
      and if entry.is_merged {
        at == 127
      } else {
        every i in entry.first_tick - start..entry.last_tick - start + 1 {
          log[i].limits == entry.limits
        }
      }
  }
}

// Whatever state a receiver is in, `take_overrides` tells of just the limits that the commands have
// named since it was last called.
pub fn limits_are_recorded(edit receiver: Receiver, calls: [Call]) -> ProofOnly<Bool> {
  require receiver.ticks + calls.size <= max_ticks
  claim result

  _ = receiver.take_overrides()
  spec start = receiver.ticks
  spec var log: [Seen] = []
  for at, call in calls {
    // The record is right after every call, since each tick is noted as `is_noted` says.
    invariant receiver.ticks == start + log.size and log.size <= at
    invariant is_complete(overrides_of(receiver), start, log)
    invariant is_truthful(overrides_of(receiver), start, log)

    match call {
      :receive(bytes) => _ = receiver.receive(bytes)
      :tick(motion) => {
        // The lemma below takes the record across one tick.
        spec before = overrides_of(receiver)
        command = receiver.tick(motion)
        proof noting_keeps_record(before, overrides_of(receiver), start, log, seen_in(command))
        spec log = log + [seen_in(command)]
      }
    }
  }

  entries = receiver.take_overrides()
  proof_only(is_complete(entries, start, log) and is_truthful(entries, start, log))
}

// Noting one more tick keeps a record complete and truthful.
proof fn noting_keeps_record(
  before: [Override],
  after: [Override],
  start: Int,
  log: [Seen],
  seen: Seen,
) {
  require is_complete(before, start, log), is_truthful(before, start, log)
  require if seen.limits == Limits {} {
    after == before
  } else {
    is_noted(before, after, start + log.size, seen)
  }

  claim is_complete(after, start, log + [seen])
  claim is_truthful(after, start, log + [seen])
}
