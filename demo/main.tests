import system { FakeLog, FakeStdout }

test "the demo finds out about a lost notice, and needs to ask only once" {
  var stdout = FakeStdout.new()
  code = with Console = edit stdout, Log = FakeLog.new() { main() }
  expect code == 0
  expect stdout.out.utf8_lossy().lines() == [
    "notice 3, paused: the job is paused, ask in 900s",
    "  reached queued (inferred)",
    "  reached started (inferred)",
    "  reached paused",
    "notice 4, started: the job is started, ask in 900s",
    "notice 3, paused: the job is started, ask in 840s",
    "notice 1, queued: the job is started, ask in 780s",
    "asked (overdue): the job is paused, ask in 900s",
    "notice 6, started: the job is started, ask in 900s",
    "notice 7, finished: the job is finished, no need to ask",
    "  reached finished",
  ]
}
