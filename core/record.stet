// Where limits overrode fidelity.

must only panic explicitly

// The limits that acted on one tick. Several can act at once.
pub data Limits {
  // The force was cut to `force_limit`.
  force: Bool = false,

  // The force would have changed by more than `max_change`.
  change: Bool = false,

  // The force was cut to what the energy account could pay for.
  energy: Bool = false,

  // The handle had gone faster than `max_speed`, so the account may have been overdrawn.
  speed: Bool = false,

  // Messages had stopped, so the force was fading, gone or on its way back.
  silence: Bool = false,
}

pub fn Limits.is_clear(self) -> Bool { self == Limits {} }

internal fn Limits.union(self, other: Limits) -> Limits {
  Limits {
    force: @force or other.force,
    change: @change or other.change,
    energy: @energy or other.energy,
    speed: @speed or other.speed,
    silence: @silence or other.silence,
  }
}

// A run of the receiver's ticks on which the same limits acted. Ticks are numbered from 0.
pub data Override {
  limits: Limits,
  first_tick: Size,
  last_tick: Size,

  // The largest distance between the force that was wanted and the one that was commanded.
  worst_error: Size,

  // The record was full, so this entry stands for several runs, and for any gaps between them.
  is_merged: Bool = false,
}

pub const capacity = 128

const unused = Override { limits: Limits {}, first_tick: 0, last_tick: 0, worst_error: 0 }

// It has a fixed size, so that the loop that drives the handle never allocates.
pub type Record { entries: [Override; capacity] = [unused; capacity], size: Size = 0 }
  where size <= capacity

pub fn Record.new() -> Record { Record {} }

pub spec fn Record.listed(self) -> [Override] { @entries[..@size] }

// One tick, as the caller saw it.
pub spec data Seen { limits: Limits, error: Int }

// Says whether an entry takes in this tick, with its limits and at least its error.
pub spec fn includes(entry: Override, tick: Int, seen: Seen) -> Bool {
  entry.first_tick <= tick <= entry.last_tick
    and entry.worst_error >= seen.error
    and (entry.limits.force or not seen.limits.force)
    and (entry.limits.change or not seen.limits.change)
    and (entry.limits.energy or not seen.limits.energy)
    and (entry.limits.speed or not seen.limits.speed)
    and (entry.limits.silence or not seen.limits.silence)
}

// Says whether `after` is `before` with this tick in a new entry, or added to the last one.
pub spec fn is_noted(before: [Override], after: [Override], tick: Int, seen: Seen) -> Bool {
  last = after.last() else return false
  if not includes(last, tick, seen) or last.last_tick != tick { return false }
  if after.size == before.size + 1 {
    return after == before + [last]
      and last.first_tick == tick
      and last.limits == seen.limits
      and last.worst_error == seen.error
      and not last.is_merged
  }

  was = before.last() else return false
  is_same_run = was.limits == seen.limits and was.last_tick + 1 == tick
  after == before.with_item_at(before.size - 1, last)
    and (is_same_run or before.size == 128)
    and last.first_tick == was.first_tick
    and last.limits == was.limits.union(seen.limits)
    and last.worst_error == max(was.worst_error, seen.error)
    and last.is_merged == (was.is_merged or not is_same_run)
}

// Notes a tick on which limits acted. A full record loses detail, but never a tick or a limit.
pub fn Record.note(edit self, tick: Size, limits: Limits, error: Size) {
  claim if every entry in (old self).listed() { entry.first_tick <= tick } {
    is_noted((old self).listed(), @listed(), tick, Seen { limits, error })
  }

  if @size > 0 {
    edit last = @entries[@size - 1]
    is_same_run = last.limits == limits and last.last_tick + 1 == tick
    if is_same_run or @size == capacity {
      last.limits = last.limits.union(limits)
      last.last_tick = tick
      last.worst_error = max(last.worst_error, error)
      if not is_same_run { last.is_merged = true }
      return
    }
  }

  @entries[@size] = Override { limits, first_tick: tick, last_tick: tick, worst_error: error }
  @size += 1
}

// Returns the entries, oldest first, and empties the record.
pub fn Record.take_all(edit self) -> List<Override> {
  claim result == (old self).listed() and @listed().size == 0

  taken = copy @entries[..@size]
  @size = 0
  taken
}
