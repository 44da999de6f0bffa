import ./notice { Notice }
import ./ordering { order }
import ./samples { retried_jobs, second }

fn count(state: Str, notices: [Notice]) -> Int {
  clues = notices.map(notice => Clue { notice })
  found = order(clues, 0s) else panic("the notices fit a path")
  Counter.new(retried_jobs(), clues, found).count(retried_jobs(), proof_only(clues), state)
}

fn in_sequence(states: [Text]) -> List<Notice> {
  List.filled_by(states.size, at => Notice { state: states[at], sequence: at })
}

test "two notices of a state are two visits only if something came between them" {
  expect count("failed", in_sequence(["failed", "failed"])) == 1
  expect count("failed", in_sequence(["failed", "started", "failed"])) == 2
}

test "an unreported visit counts if there's no way around it" {
  notices = in_sequence(["failed", "paused", "failed", "finished"])
  expect count("queued", notices) == 3
  expect count("started", notices) == 4
}

test "the transitions order notices that have no evidence" {
  expect count("queued", [Notice { state: "finished" }, Notice { state: "failed" }]) == 2
}

test "a notice can't share a visit with both of two that came from different states" {
  var notices = in_sequence(["started", "started", "started"])
  notices[0].previous = "paused"
  expect count("started", notices) == 2
  notices[2].previous = "queued"
  expect count("started", notices) == 3
}

test "each state is counted along its own chain" {
  pauses = in_sequence(["paused", "started", "paused"])
  failures = [
    Notice { state: "failed", time: second(1) },
    Notice { state: "queued", time: second(2) },
    Notice { state: "failed", time: second(3) },
  ]

  expect count(each("paused", "failed"), pauses + failures) == 2
}
