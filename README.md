# lifecycle
Works out an object's status from notices that arrive late, twice or never. You declare the legal
transitions and pass in each notice. You get back the status, the milestones that have just been
established, and advice on when to ask the source directly.

Add it to your program with `stet add DIR local/lifecycle`, where DIR is this folder.

```stet
import local/lifecycle { Lifecycle, Notice, Tracker }

fn main() {
  jobs = Lifecycle.new(["queued"], [
    ("queued", "started"),
    ("started", "paused"),
    ("paused", "started"),
    ("started", "finished"),
  ])

  var job = Tracker.new(Clock.now())  // One for each object.
  for (state, sequence) in [("finished", 9), ("started", 2)] {
    update = job.receive(jobs, Notice { state, sequence }, Clock.now())
    Console.print("{update.status} {update.milestones.map(m => m.state)} {update.advice}")
  }
}
```
```
finished ["queued", "started", "finished"] no_need
finished [] no_need
```
The job must have been queued and started, so the first notice establishes both. It may never have
paused, so that isn't inferred. demo/main.stet is a longer example, which also asks the source.

## Notices
Only `state` is required. Give whatever else the source sends.

| Field | Meaning |
|-|-|
| `previous` | The state that came directly before. |
| `sequence` | A number that never goes down. Equal numbers are the same visit to a state, and gaps mean nothing. |
| `time` | A moment when the object was in the state, by the source's clock. Give the event's time, and not the delivery's. |
| `id` | The event's name, which tells apart notices that are otherwise alike. |
| `answers` | Marks the source's reply to your question (see below). |

Notices that are equal in every field are one notice, delivered twice. So if a state can repeat and
there's no `sequence` or `time`, give an `id`, or the second visit will be taken for a repeat.

## Updates
| `status` | Meaning |
|-|-|
| `unheard` | There are no notices. |
| `known(state)` | This is the latest state that the notices show. The object may have moved on since. |
| `one_of(states)` | Any of these could be the latest. |
| `conflict(notices)` | These notices fit no path together, and would without any one of them. No milestones are announced until you `dismiss` the false one. |

`milestones` has each state that the object is newly known to have reached, and says whether it was
inferred. A state is announced once, however often the object returns to it.

| `advice` | Meaning |
|-|-|
| `no_need` | The state is final, or is one that you declared as resting. |
| `wait_until(moment)` | Call `advice` again then. |
| `ask_now(reason)` | News is `overdue`, or the status is `ambiguous` or a `conflict`. |
| `needs_review` | The source has answered since the conflict arose. Choose a notice to dismiss. |

To ask, call `question = job.question()` **before** you call the source, and then receive
`Notice { state, answers: question }` on the same tracker. The answer counts as later than all the
notices that you had, but not than one that arrived while you waited.

## Calls
| Call | What it does |
|-|-|
| `Lifecycle.new(starts, transitions, timing)` | Fails if there's no start, a state can't be reached, or the timing has an undeclared state or a negative duration. |
| `Timing { clock_skew, patience, patience_in, resting }` | Optional. How far the source's clocks can disagree (0s), how long to wait for news (15m), that wait for particular states, and the states in which silence is normal. |
| `receive(lifecycle, notice, now)` | Returns an Update. It fails only for an answer to a question that this tracker can't have made. |
| `receive_all(lifecycle, notices, now)` | The same, for a batch. |
| `dismiss(lifecycle, notice, now)` | Stops believing a notice, even if it's delivered again, and returns an Update. |
| `status(lifecycle)`, `milestones(lifecycle)`, `advice(lifecycle, now)` | Read the tracker, and announce nothing. `milestones` returns all of them. |

The package reads no clock and does no input or output. A Tracker is plain data, which
`json.encode` saves and `json.decode<Tracker>` reads back. To act on each milestone once across
crashes, save the tracker in the same transaction as what you do about it.

A tracker keeps every distinct notice and answer, and each call fits them all again. A call takes
under a millisecond with 1,000 notices, and about 0.1 s with 100,000, or 0.5 s if they conflict. So
pass a backlog to `receive_all`.

## What's proved
These hold for every call that returns.
- A tracker never announces the same milestone twice.
- Two trackers that have received the same notices and dismissed the same ones give the same `status`
  and `milestones`, whatever the order and the repeats. This leaves out answers to questions, whose
  meaning depends on what had arrived.
- A notice that isn't an answer is never refused, and a refused call changes nothing.
- Given the steps and the orders that were read from the notices, the search infers a state only if
  every legal path that has them passes through it, however long the path. It never rejects them if
  there's such a path. Reading them from the notices, and putting the search's answers in an Update,
  are only tested.
- Given a status, the advice is `no_need` only in a final or resting state. It's never to wait when
  the status is ambiguous or a conflict, or to wait for a moment that has passed.

## What's only tested
A model that follows every path (tests/model.tests) is compared with the package on random
lifecycles and notices. That checks that the status is exact, that no forced step is missed, that
notices which fit no path are a conflict and the right ones are named, and that answers and
dismissals work. The deadlines, the order of the milestones, the declaration's errors and saving are
tested by examples.
