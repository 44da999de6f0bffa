# lifecycle
This package works out an object's status from notices that arrive late, twice or never. It's for a
program that follows something in an outside service, such as a job, which is said to be queued,
started, paused or finished, but rarely in that order.

You declare the legal transitions, and pass in each notice. You get back the object's *status*, the
*milestones* (states) that it's newly known to have reached, and *advice* on when to ask the source
directly. A skipped step is only filled in if the object must have taken it, and notices that
contradict each other are reported as a *conflict*.

## Following a job
Add the package to your program with `stet add DIR local/lifecycle`, where DIR is this folder. This
program receives a job's notices, asks the source about a conflict, and dismisses a false notice.

```stet
import local/lifecycle { Lifecycle, Notice, Tracker, Update }

// A real program would call its source, for the job's state and its sequence number.
fn ask_source() -> (Text, Int) { ("started", 5) }

// A real program would have someone decide which of these is false.
fn review(notices: [Notice]) -> Notice { notices[1] }

fn show(update: Update) {
  advice = if update.advice is :wait_until(_) { "wait" } else { "{update.advice}" }
  Console.print("{update.status} {update.milestones.map(m => m.state)} {advice}")
}

fn main() {
  jobs = Lifecycle.new(["queued"], [
    ("queued", "started"),
    ("started", "paused"),
    ("paused", "started"),
    ("started", "finished"),
  ])

  // Each object has its own tracker. The second notice is late, and the third is false.
  var job = Tracker.new(Clock.now())
  for (state, sequence) in [("paused", 3), ("started", 2), ("queued", 4)] {
    show(job.receive(jobs, Notice { state, sequence }, Clock.now()))
  }

  if job.advice(jobs, Clock.now()) is :ask_now(_) {
    question = job.question()  // Make this before you call the source.
    (state, sequence) = ask_source()
    show(job.receive(jobs, Notice { state, sequence, answers: question }, Clock.now()))
  }

  if job.advice(jobs, Clock.now()) is :needs_review and job.status(jobs) is :conflict(notices) {
    show(job.dismiss(jobs, review(notices), Clock.now()))
  }

  show(job.receive(jobs, Notice { state: "finished", sequence: 6 }, Clock.now()))
}
```
```
paused ["queued", "started", "paused"] wait
paused [] wait
in conflict over started and queued [] ask_now(conflict)
in conflict over started and queued [] needs_review
started [] wait
finished ["finished"] no_need
```
A paused job must have been queued and started, so the first notice establishes all three, and the
late one adds nothing. No transition leads back to queued, so the third notice starts a conflict.
That lasts until the false notice is dismissed, and then the source's answer gives the status.

To see a tracker find out about a notice that was lost, run `stet run demo/main.stet` in this
folder.

## What an update says
Each call that changes a tracker returns an `Update`, which has a `status`, `milestones`, `visits`
and `advice`.

| `status` | Meaning |
|-|-|
| `unheard` | There are no notices. |
| `known(state)` | This is the latest state that the notices show. The object may have moved on since. |
| `one_of(states)` | Any of these could be the latest. |
| `conflict(notices)` | These notices fit no path together, and would without any one of them. A notice of an undeclared state or transition is a conflict by itself. |

`milestones` has each state that the object is newly known to have reached, and says whether it was
inferred. A state is a milestone once, however often the object returns to it. `visits` has the
returns too (see [Counting visits](#counting-visits)).

The list is in the order of first visits on one path that keeps all your evidence at once, and makes
no needless loop on its way to the first notice, or from one notice to the next. A loop is needless
if the notices fit in the same order with it cut out. If several such paths give different lists, as
when nothing orders two notices, you get one of them, and always the same one for the same notices.
The list only follows what was reported, so an unreported visit may really have come earlier.

| `advice` | Meaning |
|-|-|
| `no_need` | The state is final, or is one that you declared as resting (but see [Dismissing a false notice](#dismissing-a-false-notice)). |
| `wait_until(moment)` | Call `advice` again then. |
| `ask_now(reason)` | News is `overdue`, or the status is `ambiguous` or a `conflict`. |
| `needs_review` | The source has answered a question that was made after the conflict's events had arrived. Choose a notice to dismiss. |

A notice *arrives* at the `now` that you receive it with, whatever its own `time` is. The wait for
news starts at the last arrival of a notice that could be the latest, so a repeat or a straggler
doesn't restart it. With no notices, it starts when the tracker was made. Your clock may have been
wrong then, so a moment that's more than the state's patience ahead of the `now` that you give is
left out. If that leaves none, news is overdue.

## Notices
Only `state` is required. Give whatever else the source sends.

| Field | Meaning |
|-|-|
| `previous` | This is the state that came directly before. |
| `sequence` | This is a number that never goes down. Equal numbers are the same visit to a state, and gaps mean nothing. |
| `time` | This is a moment when the object was in the state, by the source's clock. Two times only give an order if they differ by more than `clock_skew`. Give the event's time if the source has it. If it only has the time of sending, give an `id` too. |
| `id` | This is the event's name. It tells apart notices that are otherwise alike, and shows a resend unless it's empty. |
| `answers` | This is the question that the notice replies to, if you asked the source. |

Notices that are equal in every field are one notice, delivered twice. So if a state can repeat and
there's no `sequence` or `time`, give an `id`, or the second notice will be taken for a repeat.

### Resends
Notices that have an `id` and a `time`, and are equal in every field but the time, are *deliveries*
of one *event*. Its time is the earliest of theirs, whichever came first, and it arrived when the
first of them did. A delivery with a later time is a *resend*. Any other notice is an event of its
own, as is every notice with an empty id.

A resend is a repeat like any other. It makes no new visit and no conflict, doesn't restart the wait
for news, and casts no doubt on an answer that was asked for after the event had arrived. A conflict
names an event by its delivery with the earliest time.

## Asking the source
Make a question **before** you call the source, and receive the reply as a notice whose `answers` is
that question. Give it the source's `time` or `sequence` too, whichever your notices have. The time
has to be by the source's clock, and not yours.

The question puts the answer after all the notices that you had, but not after one that arrived
while you waited. It's the time or the sequence that puts it before the notices still to come.

## Dismissing a false notice
No milestones or visits are announced during a conflict. Pass the false notice to `dismiss`, whose
update announces what was held back. If there are several conflicts, one is named at a time. A
dismissal covers every delivery of the event, including those still to come, and can't be undone.

**A dismissal can end resting.** Once you've dismissed a notice of a declared state that has no id
(or an empty one), no sequence and no time, and isn't an answer, no state is resting for that
tracker. It waits for news and then asks, as in any other state, though a final state still needs no
asking. That's because nothing tells that notice from a true one of the same state. If a true one
comes, it's ignored too, and only asking can show that the object has moved on.

## Counting visits
A `Visit` is a state and a number. "failed 2" says that the object has certainly been in failed at
least twice. The number is a count, and names no notice. A transition from a state to itself is a
new visit. An update's `visits` has those that are established and that no earlier update had. This
job is retried, and a late notice shows that it failed twice:

```stet
import local/lifecycle { Lifecycle, Notice, Tracker }

fn main() {
  jobs = Lifecycle.new(["queued"], [
    ("queued", "started"),
    ("started", "failed"),
    ("failed", "queued"),
    ("started", "finished"),
  ])

  var job = Tracker.new(Clock.now())
  for (state, sequence) in [("failed", 3), ("finished", 9), ("failed", 6), ("started", 5)] {
    update = job.receive(jobs, Notice { state, sequence }, Clock.now())
    Console.print("{update.status} {update.visits.map(v => "{v.state} {v.number}")}")
  }
}
```
```
failed ["queued 1", "started 1", "failed 1"]
finished ["queued 2", "started 2", "finished 1"]
finished []
finished ["failed 2", "queued 3", "started 3"]
```
The third notice adds nothing, since it may be of the first failure. Two notices of one state may be
one visit, whatever their ids, times or sequence numbers, unless something has to have come between.

A state's count is never more than the fewest visits to it on any path that fits the notices. If the
evidence and the transitions leave the notices only one order, though some may share a visit, the
count is exactly that fewest, unreported visits included. A state has visit 1 just when it's a
milestone, and both come in the same update. Visits are listed along the same path as the
milestones.

## Saving and replaying
The package reads no clock and does no input or output. A Tracker is plain data, which
`json.encode` saves and `json.decode<Tracker>` reads back. To act on each milestone or visit once
across crashes, save the tracker in the same transaction as what you do about it.

You can also rebuild a tracker by passing a log of its notices and answers to `receive_all`. The log
may leave out any delivery that came after one of the same event with an earlier time.

## Calls
| Call | What it does |
|-|-|
| `Lifecycle.new(starts, transitions, timing)` | Declares a lifecycle, which many trackers can share. It fails if there's no start, a state can't be reached, or the timing has an undeclared state or a negative duration. |
| `Timing { clock_skew, patience, patience_in, resting }` | Says how far the source's clocks can disagree (0s), how long to wait for news (15m), that wait for particular states, and the states in which silence is normal. It's optional, and so is each field. |
| `Tracker.new(now)` | Makes a tracker for one object, and starts the wait for its first notice. The calls below are its methods. |
| `receive(lifecycle, notice, now)` | Takes in a notice, and returns an Update. It fails only for an answer to a question that this tracker can't have made. |
| `receive_all(lifecycle, notices, now)` | Does the same for a batch. That's accepted just when `receive` would accept each notice in that order, and otherwise changes nothing. It gives one Update, so a batch that ends in a conflict announces nothing. |
| `question()` | Returns a Question, for the `answers` of the source's reply. It changes nothing, and can be saved as JSON. |
| `dismiss(lifecycle, notice, now)` | Stops believing a notice, and returns an Update. |
| `status(lifecycle)`, `milestones(lifecycle)`, `visits(lifecycle)`, `advice(lifecycle, now)` | Read the tracker, and announce nothing. `milestones` and `visits` return all that the notices establish now. |

## Limits
### Notices
- **Nothing that was announced is taken back.** A false notice that fits a path can give a wrong
  status, or announce a milestone or a visit that never happened. A dismissal corrects the status
  and the counts, but if that milestone or visit later does happen, it isn't announced again.
- **A resend's time is believed until its original comes.** Nothing shows that a lone delivery is a
  resend, so it can do all that a false notice can. Once the original comes, the tracker goes by
  that, which can change the status, and start or end a conflict.
- **An id that's used again can hide an event.** If your source gives the same id to a later visit
  to the same state, that looks like a resend. Give a `sequence`, or leave the id out.
- **A count of visits can be too low if the order is partly open.** It's still at least what any
  subset of the notices with only one order would give alone, so a stray notice doesn't hide the
  rest. For example, if a job can both pause and be retried, then "paused" and "failed" with no
  evidence need two visits to "started" whichever came first, but only one is announced.

### Answers
- **An answer has to be at least as fresh as the notices.** A stale one, such as a cache may give,
  can announce a visit that never happened. If you've received "started" and then "paused", the
  stale answer "started" announces started 2. It's a conflict instead if its time or sequence shows
  that it's stale.
- **An answer with only a state costs more calls to the source.** Nothing orders it against a later
  notice, which could be a straggler. So if the answer is "started" and "paused" comes hours later,
  the status is paused or started, and you have to ask again. The new answer does the same to the
  next notice, wherever the transitions allow either order. So does an answer with a time if your
  notices only have sequence numbers, or the other way round.
- **Each question has to stay with its own object.** An answer to another object's question usually
  isn't detected, and can overrule a newer notice. It's only refused if its question counts more
  events than this tracker has.
- **`needs_review` can come before anyone has asked about the conflict.** The question that was
  answered can be older than the conflict, as when an original comes after its resend and moves the
  event to an earlier time.

### Logs and lifecycles
- **A log has to replay a dismissal in its place if that was made before its notice arrived.** Later
  questions count the dismissed event. If you leave the dismissal until the end, the log can be
  refused, or can give a wrong status or a visit that never happened.
- **A change of lifecycle applies to the past.** Each call fits all the tracker's notices to the
  lifecycle that you pass it. So if you add a state that every path goes through, a job that's
  already past it announces that milestone. If you rename a state, a job with a notice of the old
  name is in conflict.

### Speed
A tracker keeps every distinct notice, resend and answer, and each call goes over them all again, so
pass a backlog to `receive_all`. With a few states, a call takes about a millisecond for 1,000
notices, and 0.2 to 0.5 s for 100,000, or up to about 2 s if they conflict. Resends take less time
than new events. Three things make it slower, and the package puts no limit on them:
- **A large lifecycle.** With notices of half the states, a call takes 0.1 s for 200 states and 4 s
  for 800. If 20 states all lead to each other, 1,000 notices that give `previous` take 30 ms.
- **Returns to many states.** An update or `visits` goes over the notices once more for each such
  state, so the 1,000 notices above take 0.15 s. 100,000 notices around a loop of 50 states take
  0.7 s, and around one of 200 they take 3.5 s. If each is nearly a lap after the last, that's 20
  million visits, which take 9 s and 1 GB. The other reads don't count visits.
- **A conflict that names many notices.** It usually names one or two. It can name a long run whose
  times keep contradicting their sequence numbers by more than `clock_skew`, and 1,000 take 3 s.
  That time also grows with the tracker's other notices. In one trial, a conflict that named 98 took
  about 5 s among 10,000 others, and 90 s among 100,000.

## What's proved
These hold for every call that returns, with any lifecycle and any number of notices. "The notices"
are the events that you gave the tracker and haven't dismissed, each with the earliest time of its
deliveries so far. They *fit* a legal path, of any length, if each can be put at a visit that it
describes, in an order that their evidence allows. history.stet and promises.stet define these
terms, and laws.stet has the results on order, batches and resends.

The proofs take the notices as true, so they don't lift any of the [limits](#limits). The questions
here are this version's, and [Older versions](#older-versions) says what's proved of the others.

**The status**
- It's a conflict if the notices fit no path, and only then. The ones that it names are among yours,
  fit no path together, and would without any one of them. No two are of the same event.
- Otherwise it has just the states that a fitting path can be in at the last of its notices. So
  `known` is the only state possible at that point, and `one_of` has none too many or too few.
- Two trackers with the same notices give the same `status`, `milestones` and `visits`, whatever
  order those came in, and however often they were repeated or resent. This is proved only if none
  of them is an answer, since an answer's meaning depends on what had arrived. What the two have
  announced along the way can differ.

**The milestones**
- Each one in an update is on every path that fits the notices at that time. There are none during
  a conflict, or without notices.
- Otherwise, once a call has returned an update, every state that's on all of those paths has been
  announced. `milestones` returns just those states.
- A tracker never announces the same one twice.
- One is marked as inferred just when no notice is of its state.
- They come in the order that one fitting path first reaches them. That it makes no needless loop is
  only tested.

**The visits**
- Each one, in an update or from `visits`, is on every path that fits the notices at that time.
  There are none during a conflict, or without notices.
- If the notices fit in only one order, `visits` returns every visit that's on all of those paths.
  If they fit in several, it returns at least what any subset with only one order would give alone.
  Either way, those visits have been announced once a call has returned an update.
- `visits` skips no number.
- A tracker never announces the same one twice, whatever is dismissed.
- A state has visit 1 just when it's a milestone, in each update and in the two full lists.
- Each list is in the order that one fitting path makes its visits. That it's the milestones' path,
  and so makes no needless loop, is only tested.

**The advice**
- It's `no_need` just when the status is a known state that's final or resting. No state is resting
  once you've dismissed a notice of a declared state with no id (or an empty one), sequence, time or
  question.
- In any other known state, it's to wait until the deadline, and from then on to ask. The deadline
  is that state's patience after the last arrival of a notice that could be the latest. With no
  notices, it's `patience` after the tracker was made. A moment that's more than that patience ahead
  of `now` is left out, and if none is left, it's to ask.
- No wait is longer than twice that patience, whatever your clock has read before.
- If the status is ambiguous or a conflict, it's to ask now. The one exception is `needs_review`.
  You get that just when you asked after the conflict's events had arrived, and haven't dismissed
  the answer that came. If the answer is itself in the conflict, only the others need have arrived.

**Resends**
- Once a tracker has a delivery of an event, one with a later time leaves its `status`,
  `milestones`, `visits`, `advice` and `question` as they were. That holds with answers too.
- On a new tracker, a log is accepted just when it is with any of its resends left out, and leaves
  the same `status`, `milestones`, `visits`, `advice` and `question`. This is for a log with no
  dismissals. That the updates along the way agree is only tested.
- Dismissing a delivery dismisses every delivery of that event, at any time, and no other notice. No
  call brings it back.

**What goes in**
- A lifecycle has just the states, the starts, the transitions and the timing that you declared.
- An answer counts as later than the events that had arrived when its question was made. The
  question says nothing about any others.
- `receive` refuses just the answers whose question counts more events than the tracker has,
  dismissed ones included.
- A batch is accepted just when `receive` would accept each of its notices in that order. It leaves
  the `status`, `milestones`, `visits` and `advice` that they would, given the same `now`.
- A refused call changes nothing.

The proofs rely on the claims of Stet's own libraries. They don't show that a call ends, or that it
never panics.

## What's checked on every call
The `graph` library's search for cycles, which finds the notices that are tied to one visit, has no
proof. So a proved check goes over its answer, and the call would panic if that were wrong.

## What's only tested
- The package is compared with a model that follows every path (tests/model.tests and
  tests/model_advice.tests), on random lifecycles of up to nine states, with up to seven notices.
  That covers the status, the advice, answers, resends and dismissals. It also covers the milestones
  and visits, and that their order takes no needless loop. The model shares no code with the claims,
  so it's also a check on what they say.
- Answers don't make the status ambiguous if they and the notices all have a `sequence`, or all have
  times that are further apart than `clock_skew`.
- Where there are answers, the milestones and visits still ignore the order of the notices before
  the first question.
- Calls return, within limits on their time and memory. test/large.stet runs 100,000 notices, with
  and without resends, logs with up to 33,334 answers, and large lifecycles. tests/cost.tests limits
  the memory for random mixes of true and impossible notices.
- A tracker carries on as before when it has been saved and read back, and so repeats no visit after
  a restart. The proofs are about one tracker in memory.
- Tests also cover which declarations `Lifecycle.new` accepts, the errors that it gives, how values
  print, and the examples on this page.

To check it all, run `stet prove --thorough` and then `stet test --thorough --scripts`.

## Older versions
Trackers, questions and logs that older versions of the package saved can still be read. Unless this
section says otherwise, that's only tested. What an older version does with newer data isn't tested.

- **A tracker from before there were visits** has announced only its first ones, so its next update
  outside a conflict has the later ones. If that version saves a newer tracker, the later visits are
  forgotten, and so are announced again.
- **A tracker from before resends were recognized** has today's rule applied to its deliveries. So a
  conflict that a resend caused is gone when it's opened, and if you had dismissed a resend, its
  whole event is now dismissed. A visit that a resend caused still counts as announced.
- **A tracker from when an empty id could show a resend** now has a separate event for each such
  notice, and only those that you dismissed yourself are dismissed.
- **A tracker from before a dismissal could end resting** follows that rule for the dismissals that
  it already holds.
- **An older question counts deliveries,** and was saved as `{"heard":3}`. A new one counts events,
  and is saved as `{"heard":2,"counts":"events"}`. The two are never equal, so an answer to each
  makes two notices. It's proved that an answer to an older question comes after just the events of
  the deliveries that it counts, and is refused just when the tracker has fewer deliveries.
- **A log with an older question may still need its resends.** If you leave out one that the
  question counted, the log can be refused, or can give a wrong status or a visit that never
  happened.
- **A version from before questions counted events** takes a new question as counting deliveries, so
  its answer may come after fewer notices than it should.
