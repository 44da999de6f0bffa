import ./samples { retried_jobs }

fn visits(states: [Text]) -> List<Step> { states.map(state => Step { state }) }

test "a route that branches off an earlier one adds just its own states" {
  expect first_visits(retried_jobs(), visits(["paused", "failed", "paused", "finished"]))
    == ["queued", "started", "paused", "failed", "finished"]
}

test "the path takes the shortest way, unless a previous state rules that out" {
  rules = Lifecycle.new(["a"], [("a", "b"), ("b", "c"), ("c", "d"), ("a", "e"), ("e", "d")])
  expect first_visits(rules, visits(["d"])) == ["a", "e", "d"]
  expect first_visits(rules, [Step { previous: "c", state: "d" }]) == ["a", "b", "c", "d"]
}

fn numbered(stops: [Step], limits: [(Text, Int)]) -> List<Text> {
  numbered_visits(retried_jobs(), stops, Map.of_pairs(limits))
    .map(visit => "{visit.state} {visit.number}")
}

test "a route that's followed again has new visits, as far as each state's limit" {
  stops = visits(["failed", "started", "failed", "finished"])
  expect numbered(stops, [("queued", 9), ("failed", 9)])
    == ["queued 1", "failed 1", "queued 2", "failed 2", "queued 3"]
  expect numbered(stops, [("started", 2), ("failed", 1)]) == ["started 1", "failed 1", "started 2"]
}

test "a previous state is a visit of its own, unless the path is there already" {
  resumed = Step { previous: "paused", state: "started" }
  expect numbered(each([resumed], [Step { state: "paused" }, resumed]), [
    ("started", 9),
    ("paused", 9),
  ]) == ["started 1", "paused 1", "started 2"]
}
