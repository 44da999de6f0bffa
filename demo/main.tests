import system { FakeLog, FakeStdout }

test "the demo finds out that the job has finished" {
  var stdout = FakeStdout.new()
  code = with Console = edit stdout, Log = FakeLog.new() { main() }
  expect code == 0
  expect stdout.out.utf8_lossy().lines() == [
    "notice 3, paused: the job is paused, ask in 900s",
    "  reached queued (inferred)",
    "  reached started (inferred)",
    "  reached paused",
    "notice 4, started: the job is started, ask in 900s",
    "notice 3, paused: the job is started, ask in 840s",
    "notice 1, queued: the job is started, ask in 780s",
    "asked (overdue): the job is finished, no need to ask",
    "  reached finished",
  ]
}
