import ./samples { jobs }

fn visits(states: [Text]) -> List<Step> { states.map(state => Step { state }) }

test "a skipped state is inferred if there's no way around it" {
  finished = Outline { steps: visits(["finished"]) }
  expect forced_states(jobs(), finished) == ["queued", "started", "finished"]
  expect forced_states(jobs(), Outline { steps: visits(["canceled"]) }) == ["queued", "canceled"]
}

test "a previous state forces all that it needs too" {
  outline = Outline { steps: [Step { previous: "paused", state: "canceled" }] }
  expect forced_states(jobs(), outline) == ["queued", "started", "paused", "canceled"]
}

test "an order can force a way back around a loop" {
  rules = Lifecycle.new(["on"], [("on", "off"), ("off", "warming"), ("warming", "on")])
  steps = visits(["off", "on"])
  expect forced_states(rules, Outline { steps }) == ["on", "off"]
  expect forced_states(rules, Outline { steps, orders: [(0, 1)] }) == ["on", "off", "warming"]
}

test "the states of a loop are listed from where it was entered" {
  rules = Lifecycle.new(["a", "door"], [("a", "b"), ("b", "c"), ("c", "a"), ("door", "c")])
  expect forced_states(rules, Outline { steps: visits(["b", "door"]) }) == ["door", "c", "a", "b"]
}
