import ./notice { Notice }
import ./ordering { order }
import ./samples { jobs, retried_jobs, second }

// Lists each stop as its state, or as "previous>state".
fn stops(lifecycle: Lifecycle, notices: [Notice]) -> List<Text> {
  clues = notices.map(notice => Clue { notice })
  found = order(clues, 0s) else panic("the notices fit a path")
  itinerary(lifecycle, clues, found).map(visit => {
    if visit.previous is some(previous) { "{previous}>{visit.state}" } else { visit.state }
  })
}

test "the transitions order notices, and on a loop they stay as they're listed" {
  notices = ["finished", "paused", "started", "queued"].map(state => Notice { state })
  expect stops(jobs(), notices) == ["queued", "paused", "started", "finished"]
}

test "the evidence orders notices on a loop, and can call for a second stop" {
  notices = [
    Notice { state: "paused", time: second(2) },
    Notice { state: "failed", sequence: 2, time: second(1) },
    Notice { state: "paused", sequence: 1 },
  ]

  expect stops(retried_jobs(), notices) == ["paused", "failed", "paused"]
}

test "a loop's entrance comes first, with whatever is no later than it" {
  notices = [
    Notice { state: "paused" },
    Notice { state: "started", sequence: 1 },
    Notice { state: "started", previous: "queued", sequence: 2 },
  ]

  expect stops(jobs(), notices) == ["queued>started", "paused"]
}

test "neighbors share a stop unless they came from different states" {
  notices = [
    Notice { state: "started", previous: "queued", sequence: 1 },
    Notice { state: "started", sequence: 2 },
    Notice { state: "started", previous: "paused", sequence: 3 },
    Notice { state: "started", previous: "paused", sequence: 4 },
  ]

  expect stops(jobs(), notices) == ["queued>started", "paused>started"]
}
