# lifecycle
Works out an object's status from notices that arrive late, twice or never. You declare the legal
transitions and pass in each notice. You get back the status, the milestones and visits that have
just been established, and advice on when to ask the source directly.

Add it to your program with `stet add DIR local/lifecycle`, where DIR is this folder.

```stet
import local/lifecycle { Lifecycle, Notice, Tracker }

fn main() {
  jobs = Lifecycle.new(["queued"], [
    ("queued", "started"),
    ("started", "paused"),
    ("paused", "started"),
    ("started", "finished"),
  ])

  var job = Tracker.new(Clock.now())  // One for each object.
  for (state, sequence) in [("finished", 9), ("started", 2)] {
    update = job.receive(jobs, Notice { state, sequence }, Clock.now())
    Console.print("{update.status} {update.milestones.map(m => m.state)} {update.advice}")
  }
}
```
```
finished ["queued", "started", "finished"] no_need
finished [] no_need
```
The job must have been queued and started, so the first notice establishes both. It may never have
paused, so that isn't inferred. demo/main.stet is a longer example, which also asks the source.

## Notices
Only `state` is required. Give whatever else the source sends.

| Field | Meaning |
|-|-|
| `previous` | The state that came directly before. |
| `sequence` | A number that never goes down. Equal numbers are the same visit to a state, and gaps mean nothing. |
| `time` | A moment when the object was in the state, by the source's clock. Give the event's time if the source has it. If it only has the time of sending, give an `id` too (see Resends). |
| `id` | The event's name, which tells apart notices that are otherwise alike, and shows a resend unless it's empty. |
| `answers` | Marks the source's reply to your question (see Asking the source). |

Notices that are equal in every field are one notice, delivered twice. So if a state can repeat and
there's no `sequence` or `time`, give an `id`, or the second notice will be taken for a repeat.
Two ids may still describe one visit, so nothing is inferred to have come between them.

## Resends
Notices that have an `id` and a `time`, and are equal in every field but the time, are deliveries of
one event. Its time is the earliest of theirs, whichever came first, and it arrived when the first
of them did. Notices with no id, an empty id or no time, or that differ in any other field, are
separate. So if your source uses an id again for a later visit to the same state, give a `sequence`
or leave the id out.

- A resend is a repeat like any other. It makes no new visit and no conflict, doesn't restart the
  wait for news, and casts no doubt on an answer that was asked for after the event had arrived.
- Dismissing any delivery dismisses the whole event, including deliveries still to come.
- A conflict names an event at most once, by its delivery with the earliest time.
- A log may leave out any delivery that came after one of the same event with an earlier time. It's
  accepted just the same, and gives the same status, milestones, visits and advice.

**An older log may still need its resends.** A question now counts events, and is saved as
`{"heard":2,"counts":"events"}`. One that was saved as `{"heard":3}` counts deliveries, and goes on
doing so. If you leave out a resend that it counted, the log can be refused, or can give a wrong
status or a visit that never happened. An older version of the package takes a new question as
counting deliveries too, so its answer may come after fewer notices than it should.

**The limit.** If the only delivery that you have of an event is a resend, nothing shows that, so
its time is believed. That can give a wrong status, a conflict, or a visit that never happened. If
the original comes later, the tracker goes by that from then on, but nothing announced is taken
back.

The rule also applies to the deliveries in a tracker that was saved before there was one. So a
conflict that a resend caused is gone when it's opened, and if you had dismissed a resend, its whole
event is now dismissed. A visit that was announced because of a resend isn't taken back, and isn't
announced again if it then really happens. An empty id shows no resend in a saved tracker either,
so its notices with one are separate, and only those that you dismissed yourself are dismissed.

## Updates
| `status` | Meaning |
|-|-|
| `unheard` | There are no notices. |
| `known(state)` | This is the latest state that the notices show. The object may have moved on since. |
| `one_of(states)` | Any of these could be the latest. |
| `conflict(notices)` | These notices fit no path together, and would without any one of them. No milestones or visits are announced until you `dismiss` the false one. |

`milestones` has each state that the object is newly known to have reached, and says whether it was
inferred. A state is a milestone once, however often the object returns to it. `visits` has the
returns too (see below).

The list is in the order of first visits on one path that keeps all your evidence at once, and makes
no needless loop on its way to the first notice, or from one notice to the next. A loop is needless
if the notices fit in the same order with it cut out. If several such paths give different lists, as
when nothing orders two notices, you get one of them, and always the same one for the same notices.
The list only follows what was reported, so an unreported visit may really have come earlier.

| `advice` | Meaning |
|-|-|
| `no_need` | The state is final, or is one that you declared as resting (but see below). |
| `wait_until(moment)` | Call `advice` again then. |
| `ask_now(reason)` | News is `overdue`, or the status is `ambiguous` or a `conflict`. |
| `needs_review` | The source has answered since the conflict arose. Choose a notice to dismiss. |

The wait for news starts at the last arrival of a notice that could be the latest, or with no
notices, when the tracker was made. Your clock may have been wrong then, so a moment that's more
than the state's patience ahead of the `now` that you give is left out. If that leaves none, news is
overdue. So you're never told to wait for more than twice the patience.

**A dismissal can end resting.** Once you've dismissed a notice of a declared state that has no id
(or an empty one), no sequence and no time, and isn't an answer, no state is resting for that
tracker. It waits for news and then asks, as in any other state, though a final state still needs no
asking. That's because nothing tells that notice from a true one of the same state. If a true one
comes, it's ignored too, and only asking can show that the object has moved on.

## Asking the source
Make a question **before** you call the source, and receive the reply on the same tracker. Give it
the source's `time` or `sequence`, whichever your notices have.

```stet
question = job.question()
(state, time) = ask_source()  // The time is by the source's clock, and not yours.
update = job.receive(jobs, Notice { state, time, answers: question }, Clock.now())
```
The question puts the answer after all the notices that you had, but not after one that arrived
while you waited. It's the time or the sequence that puts it before the notices still to come.

**An answer with only a state costs more calls to the source.** Nothing orders it against a later
notice, which could be a straggler. So if the answer is "started" and "paused" comes hours later,
the status is paused or started, and you have to ask again. The new answer does the same to the next
notice, wherever the transitions allow either order. So does an answer with a time if your notices
only have sequence numbers, or the other way round.

**Keep each question with its own object.** An answer to another object's question usually isn't
detected, and can overrule a newer notice. It's only refused if its question counts more events
than this tracker has.

## Visits
A `Visit` is a state and a number. "failed 2" says that the object has certainly been in failed at
least twice. The number is a count, and names no notice. A transition from a state to itself is a
new visit. An update's `visits` has those that are established and that no earlier update had. This
job is retried, and a late notice shows that it failed twice:

```stet
jobs = Lifecycle.new(["queued"], [
  ("queued", "started"),
  ("started", "failed"),
  ("failed", "queued"),
  ("started", "finished"),
])

var job = Tracker.new(Clock.now())
for (state, sequence) in [("failed", 3), ("finished", 9), ("failed", 6), ("started", 5)] {
  update = job.receive(jobs, Notice { state, sequence }, Clock.now())
  Console.print("{update.status} {update.visits.map(v => "{v.state} {v.number}")}")
}
```
```
failed ["queued 1", "started 1", "failed 1"]
finished ["queued 2", "started 2", "finished 1"]
finished []
finished ["failed 2", "queued 3", "started 3"]
```
The third notice adds nothing, since it may be of the first failure. Two notices of one state may be
one visit, whatever their ids, times or sequence numbers, unless something has to have come between.

**The rule.** A state's count is never more than the fewest visits to it on any path that fits the
notices. If the evidence and the transitions leave the notices only one order, though some may share
a visit, the count is exactly that fewest, unreported visits included.

**Its limit.** If the order is partly open, the count may be lower than the fewest. It's still at
least what any subset of the notices with only one order would give alone, so a stray notice doesn't
hide the rest. For example, if the job can also pause, then "paused" and "failed" with no evidence
need two visits to "started" whichever came first, but only one is announced.

A state has visit 1 just when it's a milestone, and both come in the same update. Visits are listed
along the same path as the milestones. There are none during a conflict, and the dismissal that ends
it announces what was held back. A dismissal can lower a count, but nothing is taken back, and a
visit that's established again isn't announced again.

A tracker that was saved before there were visits has announced only its first ones, so its next
update outside a conflict has the later ones. If that older version of the package saves a newer
tracker, the later visits are forgotten, and so are announced again.

## Calls
| Call | What it does |
|-|-|
| `Lifecycle.new(starts, transitions, timing)` | Fails if there's no start, a state can't be reached, or the timing has an undeclared state or a negative duration. |
| `Timing { clock_skew, patience, patience_in, resting }` | Optional. How far the source's clocks can disagree (0s), how long to wait for news (15m), that wait for particular states, and the states in which silence is normal. |
| `receive(lifecycle, notice, now)` | Returns an Update. It fails only for an answer to a question that this tracker can't have made. |
| `receive_all(lifecycle, notices, now)` | The same, for a batch, such as a log that you're replaying. It's accepted just when `receive` would accept each notice in that order, and otherwise changes nothing. It gives one Update, so a batch that ends in a conflict announces nothing. |
| `dismiss(lifecycle, notice, now)` | Stops believing a notice, even if it's delivered again or resent, and returns an Update. |
| `status(lifecycle)`, `milestones(lifecycle)`, `visits(lifecycle)`, `advice(lifecycle, now)` | Read the tracker, and announce nothing. `milestones` and `visits` return all that the notices establish now. |

The package reads no clock and does no input or output. A Tracker is plain data, which
`json.encode` saves and `json.decode<Tracker>` reads back. To act on each milestone or visit once
across crashes, save the tracker in the same transaction as what you do about it.

A tracker keeps every distinct notice, resend and answer, and each call goes over them all again, so
pass a backlog to `receive_all`. With a few states, a call takes about a millisecond for 1,000
notices, and 0.2 to 0.5 s for 100,000, or 1.5 s if they conflict. Resends take less time than new
events. Three things make it slower:
- **A large lifecycle.** With notices of half the states, a call takes 0.1 s for 200 states and 4 s
  for 800. If 20 states all lead to each other, 1,000 notices that give `previous` take 30 ms.
- **Returns to many states.** An update or `visits` goes over the notices once more for each such
  state, so the 1,000 notices above take 0.15 s. 100,000 notices around a loop of 50 states take
  0.7 s, and around one of 200 they take 3.5 s. If each is nearly a lap after the last, that's 20
  million visits, which take 9 s and 1 GB. The other reads don't count visits.
- **A conflict that names many notices.** It usually names one or two. It can name a long run whose
  times keep contradicting their sequence numbers by more than `clock_skew`, and 1,000 take 3 s.

## What's proved
These hold for every call that returns, with any lifecycle and any number of notices. "The notices"
are the events that you gave the tracker and haven't dismissed. Each has the earliest time of its
deliveries so far, and *arrived* when the first of them did. They *fit* a legal path, of any length,
if each can be put at a visit that it describes, in an order that their evidence allows.
history.stet and promises.stet define these terms.

The proofs take the notices as true. So a false notice, or a resend whose original hasn't come yet,
can still give a wrong status or announce something that never happened. If that later does happen,
it isn't announced again.

**The status**
- It's a conflict if the notices fit no path, and only then. The ones that it names are among yours,
  fit no path together, and would without any one of them. No two are of the same event.
- Otherwise it has just the states that a fitting path can be in at the last of its notices. So
  `known` is the only state possible at that point, and `one_of` has none too many or too few.
- Two trackers with the same notices give the same `status`, `milestones` and `visits`, whatever
  order those came in, and however often they were repeated or resent. This is proved only if none
  of them is an answer, since an answer's meaning depends on what had arrived. What the two have
  announced along the way can differ.

**The milestones**
- Each one in an update is on every path that fits the notices at that time. There are none during
  a conflict, or without notices.
- Otherwise, once a call has returned an update, every state that's on all of those paths has been
  announced. `milestones` returns just those states.
- A tracker never announces the same one twice.
- One is marked as inferred just when no notice is of its state.
- They come in the order that one fitting path first reaches them. That it makes no needless loop is
  only tested.

**The visits**
- Each one, in an update or from `visits`, is on every path that fits the notices at that time.
  There are none during a conflict, or without notices.
- If the notices fit in only one order, `visits` returns every visit that's on all of those paths.
  If they fit in several, it returns at least what any subset with only one order would give alone.
  Either way, those visits have been announced once a call has returned an update.
- `visits` skips no number.
- A tracker never announces the same one twice, whatever is dismissed.
- A state has visit 1 just when it's a milestone, in each update and in the two full lists.
- Each list is in the order that one fitting path makes its visits. That it's the milestones' path,
  and so makes no needless loop, is only tested.

**The advice**
- It's `no_need` just when the status is a known state that's final or resting. No state is resting
  once you've dismissed a notice of a declared state with no id (or an empty one), sequence, time or
  question.
- In any other known state, it's to wait until the deadline, and from then on to ask. The deadline
  is that state's patience after the last arrival of a notice that could be the latest. With no
  notices, it's `patience` after the tracker was made. A moment that's more than that patience ahead
  of `now` is left out, and if none is left, it's to ask.
- No wait is longer than twice that patience, whatever your clock has read before.
- If the status is ambiguous or a conflict, it's to ask now. The one exception is `needs_review`.
  You get that just when you asked after the conflict's notices had arrived, and haven't dismissed
  the answer that came. If the answer is itself in the conflict, only the others need have arrived.

**Resends**
- Once a tracker has a delivery of an event, one with a later time leaves its `status`,
  `milestones`, `visits`, `advice` and `question` as they were. That holds with answers too.
- On a new tracker, a log is accepted just when it is with any of its resends left out, and leaves
  the same `status`, `milestones`, `visits`, `advice` and `question`. This is for a log of notices
  and answers that has no older question. That the updates along the way agree is only tested.
- Dismissing a delivery dismisses every delivery of that event, at any time, and no other notice. No
  call brings it back.

**What goes in**
- A lifecycle has just the states, the starts, the transitions and the timing that you declared.
- An answer counts as later than the events that had arrived when its question was made. The
  question says nothing about any others. For an older question, those are the events of the
  deliveries that it counts.
- `receive` refuses just the answers whose question counts more events than the tracker has,
  dismissed ones included. For an older question, it's more deliveries.
- A batch is accepted just when `receive` would accept each of its notices in that order. It leaves
  the `status`, `milestones`, `visits` and `advice` that they would, given the same `now`.
- A refused call changes nothing.

The proofs rely on the claims of Stet's own libraries. They don't show that a call ends, or that it
never panics.

## What's checked on every call
The `graph` library's search for cycles, which finds the notices that are tied to one visit, has no
proof. So a proved check goes over its answer, and the call would panic if that were wrong.

## What's only tested
- A model that follows every path (tests/model.tests) is compared with the package on random
  lifecycles of up to nine states, with up to seven notices. That covers the status, the milestones
  and visits and that their order takes no needless loop, the advice, answers, older questions,
  resends and dismissals. It shares no code with the claims, so it's also a check on what they say.
- That answers don't make the status ambiguous if they and the notices all have a `sequence`, or all
  have times that are further apart than `clock_skew`.
- That with answers too, the milestones and visits ignore the order of the notices before the first
  question.
- That calls return, and the time and memory that they take. test/large.stet runs 100,000 notices,
  with and without resends, logs with up to 33,334 answers, and large lifecycles. tests/cost.tests
  limits the memory for random mixes of true and impossible notices.
- That a tracker carries on as before when it has been saved and read back, and so repeats no visit
  after a restart, and that an older saved tracker opens. The proofs are about one tracker in
  memory.
- Which declarations `Lifecycle.new` accepts, the errors that it gives, and how values print.
