import ./samples { jobs, second }

fn bare(state: Str) -> Notice { Notice { state } }
fn numbered(state: Str, sequence: Int) -> Notice { Notice { state, sequence } }
fn timed(state: Str, seconds: Int) -> Notice { Notice { state, time: second(seconds) } }

fn tracker_after(notices: [Notice]) -> Tracker {
  var tracker = Tracker.new()
  for notice in notices { _ = tracker.receive(jobs(), notice) }
  tracker
}

fn status_after(notices: [Notice]) -> Status { tracker_after(notices).status(jobs()) }

test "a late notice doesn't move the status back" {
  expect status_after([]) == :unheard
  expect status_after([bare("finished"), bare("paused"), bare("queued")]) == :known("finished")
}

test "in a loop, it takes evidence to tell which state is the latest" {
  expect status_after([bare("started"), bare("paused")]) == :one_of(["paused", "started"])
  expect status_after([numbered("started", 3), numbered("paused", 2)]) == :known("started")
  expect status_after([timed("paused", 9), timed("started", 8)]) == :known("paused")
  expect status_after([timed("paused", 9), timed("started", 9)]) == :one_of(["paused", "started"])
}

test "a previous state can show that a notice is of the first start" {
  first_start = Notice { state: "started", previous: "queued" }
  expect status_after([bare("paused"), first_start]) == :known("paused")
}

test "notices that fit no path are a conflict" {
  expect status_after([bare("finished"), bare("canceled")]) is :conflict(_)
  expect status_after([timed("finished", 1), timed("started", 2)]) is :conflict(_)
  expect status_after([numbered("started", 1), numbered("paused", 1)]) is :conflict(_)
  expect status_after([bare("exploded")]) is :conflict(_)
}

fn reported(state: Str) -> Milestone { Milestone { state, is_inferred: false } }
fn inferred(state: Str) -> Milestone { Milestone { state, is_inferred: true } }

test "each milestone is announced once, even when its own notice comes later" {
  var tracker = Tracker.new()
  first = tracker.receive(jobs(), bare("finished"))
  expect first.milestones == [inferred("queued"), inferred("started"), reported("finished")]
  expect tracker.receive(jobs(), bare("finished")).milestones == []
  expect tracker.receive(jobs(), bare("started")).milestones == []
  expect tracker.receive(jobs(), numbered("paused", 3)).milestones == [reported("paused")]
  expect tracker.receive(jobs(), numbered("paused", 5)).milestones == []
}

test "nothing is announced during a conflict" {
  var tracker = tracker_after([bare("canceled")])
  expect tracker.receive(jobs(), bare("finished")).milestones == []
}

test "a conflict names only the notices that clash" {
  notices = [timed("queued", 1), timed("finished", 3), bare("paused"), timed("started", 4)]
  expect status_after(notices) == :conflict([notices[1], notices[3]])
  expect status_after([bare("queued"), bare("exploded")]) == :conflict([bare("exploded")])
}

test "dismissing a notice ends its conflict, and releases the milestones that it held up" {
  var tracker = tracker_after([bare("canceled"), bare("finished")])
  update = tracker.dismiss(jobs(), bare("canceled"))
  expect update.status == :known("finished")
  expect update.milestones == [inferred("started"), reported("finished")]
  expect tracker.receive(jobs(), bare("canceled")).status == :known("finished")
}

test "a notice can be dismissed before it arrives" {
  var tracker = Tracker.new()
  _ = tracker.dismiss(jobs(), bare("canceled"))
  expect tracker.receive(jobs(), bare("canceled")).status == :unheard
}

test "a milestone that loses its support and regains it isn't announced again" {
  var tracker = tracker_after([bare("started")])
  _ = tracker.dismiss(jobs(), bare("started"))
  expect tracker.milestones(jobs()) == []
  expect tracker.receive(jobs(), bare("paused")).milestones == [reported("paused")]
}

test "the source's answer comes after the notices that were in hand" {
  var tracker = tracker_after([bare("started"), bare("paused")])
  answer = Notice { state: "started", answers: tracker.question() }
  expect tracker.receive(jobs(), answer).status == :known("started")
  expect tracker.receive(jobs(), bare("paused")).status == :known("started")

  another_pause = Notice { state: "paused", id: "event 7" }
  expect tracker.receive(jobs(), another_pause).status == :one_of(["paused", "started"])
}

test "a notice that overtakes a slow answer isn't overruled by it" {
  var tracker = tracker_after([bare("queued")])
  answer = Notice { state: "started", answers: tracker.question() }
  _ = tracker.receive(jobs(), bare("finished"))
  expect tracker.receive(jobs(), answer).status == :known("finished")
}

test "an answer that goes backward is a conflict" {
  var tracker = tracker_after([bare("finished")])
  stale = Notice { state: "started", answers: tracker.question() }
  expect tracker.receive(jobs(), stale).status == :conflict([bare("finished"), stale])
  expect tracker.dismiss(jobs(), stale).status == :known("finished")
}

test "an answer to a question about notices that haven't arrived is refused" {
  answer = Notice { state: "paused", answers: tracker_after([bare("started")]).question() }
  var tracker = Tracker.new()
  expect tracker.receive(jobs(), answer) fails UnknownQuestion {}
  expect tracker.status(jobs()) == :unheard
}
