import ./samples { jobs, steps_to }

test "steps fit if one path can take them all" {
  expect fits(jobs(), Outline { steps: steps_to(["finished", "paused", "queued"]) })
  expect not fits(jobs(), Outline { steps: steps_to(["finished", "canceled"]) })
  expect not fits(jobs(), Outline { steps: steps_to(["exploded"]) })
}

test "a loop allows either order, and a one-way transition doesn't" {
  expect fits(jobs(), Outline { steps: steps_to(["started", "paused"]), orders: [(0, 1), (1, 0)] })
  expect fits(jobs(), Outline { steps: steps_to(["queued", "paused"]), orders: [(0, 1)] })
  expect not fits(jobs(), Outline { steps: steps_to(["queued", "paused"]), orders: [(1, 0)] })
}

test "a step has to be a declared transition" {
  expect fits(jobs(), Outline { steps: [Step { previous: "paused", state: "canceled" }] })
  expect not fits(jobs(), Outline { steps: [Step { previous: "paused", state: "finished" }] })
}

test "a loop is entered only once" {
  steps = [Step { state: "paused" }, Step { previous: "queued", state: "started" }]
  expect fits(jobs(), Outline { steps, orders: [(1, 0)] })
  expect not fits(jobs(), Outline { steps, orders: [(0, 1)] })
}

test "a path can avoid only the states that it has a way around" {
  expect fits(jobs(), Outline { steps: steps_to(["canceled"]) }, avoided: "started")
  expect not fits(jobs(), Outline { steps: steps_to(["canceled"]) }, avoided: "queued")
  expect not fits(jobs(), Outline { steps: steps_to(["finished"]) }, avoided: "started")
}
