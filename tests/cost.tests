// Whatever a source sends, the memory that a call takes is in proportion to the notices.

import lifecycle { Lifecycle, Notice, Tracker }
import random { Rng }
import tasks
import ../samples { start }

const state_count = 50
const notice_count = 1_500
const bytes_per_notice = 4_000

fn ring_state(at: Int) -> Text { "s{at % state_count}" }

fn ring() -> Lifecycle {
  Lifecycle.new(["s0"], List.filled_by(state_count, at => (ring_state(at), ring_state(at + 1))))
}

// What a notice has in one of its fields for a state.
type Naming = right | any_declared | made_up

fn Naming.state(self, edit rng: Rng, at: Int) -> Text {
  match self {
    :right => ring_state(at)
    :any_declared => ring_state(rng.below(state_count))
    :made_up => "event {at}"
  }
}

data Source { state: Naming, previous: Naming?, has_sequence: Bool, has_time: Bool }

// What it sends about the object's visit at this position.
fn Source.notice(self, edit rng: Rng, at: Int) -> Notice {
  var notice = Notice { state: @state.state(edit rng, at), id: "{at}" }
  if @previous is some(naming) { notice.previous = naming.state(edit rng, at - 1) }
  if @has_sequence { notice.sequence = at }
  if @has_time { notice.time = start + 1s * at }
  notice
}

test "no mix of notices takes memory out of proportion" (early: Source, late: Source, seed: u64) {
  set_time_limit(120s)
  var rng = random.new(seed)
  change = rng.below(notice_count)
  notices = List.filled_by(notice_count, at => {
    source = if at < change { early } else { late }
    source.notice(edit rng, at + 1)
  })

  limits = tasks.Limits { memory: notice_count * bytes_per_notice }
  status = tasks.isolated(limits: limits, () => {
    var tracker = Tracker.new(start)
    tracker.receive_all(ring(), notices, start).status
  })

  // The ring can take its transitions in any order, so only an undeclared one is a conflict.
  rules = ring()
  states = Set.of(List.filled_by(state_count, at => ring_state(at)))
  expect (status is :conflict(_)) == notices.any(notice => {
    not states.has(notice.state)
      or (notice.previous is some(previous) and not rules.allows(previous, notice.state))
  })
}
