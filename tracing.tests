import ./samples { retried_jobs }

fn visits(states: [Text]) -> List<Step> { states.map(state => Step { state }) }

test "a route that branches off an earlier one adds just its own states" {
  expect first_visits(retried_jobs(), visits(["paused", "failed", "paused", "finished"]))
    == ["queued", "started", "paused", "failed", "finished"]
}

test "the path takes the shortest way, unless a previous state rules that out" {
  rules = Lifecycle.new(["a"], [("a", "b"), ("b", "c"), ("c", "d"), ("a", "e"), ("e", "d")])
  expect first_visits(rules, visits(["d"])) == ["a", "e", "d"]
  expect first_visits(rules, [Step { previous: "c", state: "d" }]) == ["a", "b", "c", "d"]
}
