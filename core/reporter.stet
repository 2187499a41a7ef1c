// Decides on which ticks the handle reports, and gathers the limits that are named in between.

must only panic explicitly

import ./record { Limits }
import ./report { Report }
import ./settings { Settings, Timespan }

pub type Reporter {
  // The report that the latest tick made, if it made one.
  pub readonly due: Report? = none,

  // The ticks since the last report, and the limits that their commands named.
  pub readonly unreported_ticks: Timespan = 0,
  pub readonly unreported_limits: Limits = Limits {},
}

pub fn Reporter.new() -> Reporter { Reporter {} }

// Takes what one tick has to tell. That's reported if there's news or a heartbeat is up, and
// otherwise its limits are kept for the next report.
pub fn Reporter.note(edit self, latest: Report, has_news: Bool, settings: Settings) {
  limits = @unreported_limits.union(latest.limits)
  self = if has_news or @unreported_ticks + 1 >= settings.heartbeat() {
    Reporter { due: Report { ..latest, limits } }
  } else {
    Reporter { unreported_ticks: @unreported_ticks + 1, unreported_limits: limits }
  }
}
