// The lifecycles, moments and values that several tests use.

import json
import ./assessment { Milestone }
import ./declaration { Lifecycle, Timing }
import ./fitting { Step }
import ./notice { Notice, Question }
import ./tracing { Visit }

// A job can pause any number of times, and can be canceled before it starts or while it's paused.
pub fn jobs(timing: Timing = Timing {}) -> Lifecycle {
  Lifecycle.new(
    ["queued"],
    [
      ("queued", "started"),
      ("queued", "canceled"),
      ("started", "paused"),
      ("started", "finished"),
      ("paused", "started"),
      ("paused", "canceled"),
    ],
    timing,
  )
}

// A job can pause, and can fail and be queued again, so two loops meet at "started".
pub fn retried_jobs(also: [(Text, Text)] = [], timing: Timing = Timing {}) -> Lifecycle {
  Lifecycle.new(
    ["queued"],
    [
      ("queued", "started"),
      ("started", "paused"),
      ("paused", "started"),
      ("started", "failed"),
      ("failed", "queued"),
      ("started", "finished"),
    ] + also,
    timing,
  )
}

pub const start = Moment.epoch()

pub fn second(n: Int) -> Moment { Moment.from_seconds(n) }

// This many minutes after 10:00 UTC on 2027-01-07.
pub fn minute(count: Int) -> Moment { Moment.from_seconds(1_799_316_000) + 1m * count }

pub fn bare(state: Str) -> Notice { Notice { state } }
pub fn numbered(state: Str, sequence: Int) -> Notice { Notice { state, sequence } }
pub fn timed(state: Str, seconds: Int) -> Notice { Notice { state, time: second(seconds) } }

pub fn sent(state: Str, id: Str, minutes: Int) -> Notice {
  Notice { state, id, time: minute(minutes) }
}

// A question that was saved when its tracker had this many events.
pub fn question_after(events: Int) -> Question {
  json.decode<Question>("\{\"heard\":{events},\"counts\":\"events\"}")
}

// One that was saved by an older version, which counted every delivery.
pub fn older_question_after(deliveries: Int) -> Question {
  json.decode<Question>("\{\"heard\":{deliveries}}")
}

pub fn reported(state: Str) -> Milestone { Milestone { state, is_inferred: false } }
pub fn inferred(state: Str) -> Milestone { Milestone { state, is_inferred: true } }

pub fn listed(visits: [Visit]) -> Text {
  visits.map(visit => "{visit.state} {visit.number}").join(", ")
}

pub fn steps_to(states: [Text]) -> List<Step> { states.map(state => Step { state }) }
