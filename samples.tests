// Lifecycles that several tests use.

import ./declaration { Lifecycle, Timing }

// A job can pause any number of times, and can be canceled before it starts or while it's paused.
pub fn jobs(timing: Timing = Timing {}) -> Lifecycle {
  Lifecycle.new(
    ["queued"],
    [
      ("queued", "started"),
      ("queued", "canceled"),
      ("started", "paused"),
      ("started", "finished"),
      ("paused", "started"),
      ("paused", "canceled"),
    ],
    timing,
  )
}

// A job can pause, and can fail and be queued again, so two loops meet at "started".
pub fn retried_jobs(also: [(Text, Text)] = [], timing: Timing = Timing {}) -> Lifecycle {
  Lifecycle.new(
    ["queued"],
    [
      ("queued", "started"),
      ("started", "paused"),
      ("paused", "started"),
      ("started", "failed"),
      ("failed", "queued"),
      ("started", "finished"),
    ] + also,
    timing,
  )
}

pub fn second(n: Int) -> Moment { Moment.from_seconds(n) }

// This many minutes after 10:00 UTC on 2027-01-07.
pub fn minute(count: Int) -> Moment { Moment.from_seconds(1_799_316_000) + 1m * count }
