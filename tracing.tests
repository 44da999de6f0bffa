import ./samples { listed, retried_jobs, steps_to }

test "a route that branches off an earlier one adds just its own states" {
  expect states_on_path(retried_jobs(), steps_to(["paused", "failed", "paused", "finished"]))
    == ["queued", "started", "paused", "failed", "finished"]
}

test "the path takes the shortest way, unless a previous state rules that out" {
  rules = Lifecycle.new(["a"], [("a", "b"), ("b", "c"), ("c", "d"), ("a", "e"), ("e", "d")])
  expect states_on_path(rules, steps_to(["d"])) == ["a", "e", "d"]
  expect states_on_path(rules, [Step { previous: "c", state: "d" }]) == ["a", "b", "c", "d"]
}

fn visits_within(stops: [Step], limits: [(Text, Int)]) -> Text {
  listed(numbered_visits(retried_jobs(), stops, Limits { by_state: Map.of_pairs(limits) }))
}

test "a route that's followed again has new visits, as far as each state's limit" {
  stops = steps_to(["failed", "started", "failed", "finished"])
  expect visits_within(stops, [("queued", 9), ("failed", 9)])
    == "queued 1, failed 1, queued 2, failed 2, queued 3"
  expect visits_within(stops, [("started", 2), ("failed", 1)]) == "started 1, failed 1, started 2"
}

test "a previous state is a visit of its own, unless the path is there already" {
  resumed = Step { previous: "paused", state: "started" }
  stops: List<Step> = each([resumed], [Step { state: "paused" }, resumed])
  expect visits_within(stops, [("started", 9), ("paused", 9)]) == "started 1, paused 1, started 2"
}

test "a route is only skipped as far as its first state that isn't full" {
  stops = steps_to(["failed", "paused", "failed", "paused", "failed", "paused"])
  expect visits_within(stops, [("queued", 1), ("paused", 9)])
    == "queued 1, paused 1, paused 2, paused 3"
  expect visits_within(stops, [("queued", 9), ("started", 1)])
    == "queued 1, started 1, queued 2, queued 3, queued 4"
}

test "getting to a state by its previous one doesn't skip the shortest route to it" {
  rules =
    Lifecycle.new(["a"], [("a", "b"), ("b", "c"), ("c", "d"), ("a", "e"), ("e", "d"), ("d", "a")])
  stops = [Step { previous: "c", state: "d" }] + steps_to(["a", "d"])
  expect states_on_path(rules, stops) == ["a", "b", "c", "d", "e"]
}
