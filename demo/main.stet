// Follows one job whose notices come late, twice and never, and asks its source when advised to.

import lifecycle { Lifecycle, Notice, Tracker, Update }

fn declare_jobs() -> Lifecycle {
  Lifecycle.new(
    ["queued"],
    [("queued", "started"), ("started", "paused"), ("paused", "started"), ("started", "finished")],
  )
}

// A real program would call the service here, for the job's state and its sequence number.
fn ask_source() -> (Text, Int) { ("paused", 5) }

fn show(event: Str, update: Update, now: Moment) {
  advice = match update.advice {
    :no_need => "no need to ask"
    :wait_until(deadline) => "ask in {deadline - now}"
    :ask_now(reason) => "ask now ({reason})"
    :needs_review => "a notice has to be dismissed"
  }

  Console.print("{event}: the job is {update.status}, {advice}")
  for milestone in update.milestones {
    Console.print(
      "  reached {milestone.state}{if milestone.is_inferred { " (inferred)" } else { "" }}"
    )
  }
}

fn main() {
  jobs = declare_jobs()
  var now = Clock.now()
  var job = Tracker.new(now)

  // The job was queued (1), started (2), paused (3) and started again (4).
  for (state, sequence) in [("paused", 3), ("started", 4), ("paused", 3), ("queued", 1)] {
    now += 1m
    show("notice {sequence}, {state}", job.receive(jobs, Notice { state, sequence }, now), now)
  }

  // It pauses again (5), and that notice never comes.
  now += 1h
  if job.advice(jobs, now) is :ask_now(reason) {
    question = job.question()
    (state, sequence) = ask_source()

    // Without the source's sequence or time, nothing would put this before the notices to come.
    answer = Notice { state, sequence, answers: question }
    show("asked ({reason})", job.receive(jobs, answer, now), now)
  }

  for (state, sequence) in [("started", 6), ("finished", 7)] {
    now += 1m
    show("notice {sequence}, {state}", job.receive(jobs, Notice { state, sequence }, now), now)
  }
}
