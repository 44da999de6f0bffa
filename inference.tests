import ./samples { jobs, steps_to }

// Stops at the outline's steps in the order that they're listed.
fn forced(lifecycle: Lifecycle, outline: Outline) -> List<Text> {
  forced_states(lifecycle, outline, outline.steps)
}

test "a skipped state is inferred if there's no way around it" {
  finished = Outline { steps: steps_to(["finished"]) }
  expect forced(jobs(), finished) == ["queued", "started", "finished"]
  expect forced(jobs(), Outline { steps: steps_to(["canceled"]) }) == ["queued", "canceled"]
}

test "a previous state forces all that it needs too" {
  outline = Outline { steps: [Step { previous: "paused", state: "canceled" }] }
  expect forced(jobs(), outline) == ["queued", "started", "paused", "canceled"]
}

test "an order can force a way back around a loop" {
  rules = Lifecycle.new(["on"], [("on", "off"), ("off", "warming"), ("warming", "on")])
  steps = steps_to(["off", "on"])
  expect forced(rules, Outline { steps }) == ["on", "off"]
  expect forced(rules, Outline { steps, orders: [(0, 1)] }) == ["on", "off", "warming"]
}
