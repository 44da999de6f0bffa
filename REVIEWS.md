# Reviews

## 2027-01-07, after resends (4461e79)
**No bug found.**

### What was tried
All of it went through a separate program that installs the package with `stet add`.
- 60,000 random sessions against a new brute-force model. They had up to six states with odd names,
  every kind of evidence, ties, clock skew, false notices, resends in either order, overlapping
  questions, dismissals, batches and saving. The status, the conflicts and the advice always agreed,
  as did which milestones and visits were announced. The order of those lists wasn't compared.
- The ticket's trial: 2,000 jobs with 15% of the events resent. In order of sending, none had a
  wrong final status, a false visit or a missed one. For any order, see 1 below.
- The extreme times and sequence numbers, saved and read back. Saved trackers that were older, cut
  short or had a notice twice. README.md's two examples.
- Batches of 100,000 with each kind of evidence, all tied, or all resends. With a few states and no
  conflict, they took at most 0.45 s. With 20 states that all lead to each other, one took 1 s.

### For the owner to decide
Each of these follows from a rule or a limit that's written down, but could hurt a user. The
lifecycle and the notation are the ticket's.

1. **A resend that overtakes its original announces a false visit, and hides the real one.** Receive
   paused b 10:01, and started a 10:05, which announces started 2. Receive started a 10:00: the
   status goes back to paused. Now the job really resumes, with started c 10:06, and no visit is
   announced. With each job's deliveries fully shuffled, 128 of the trial's 2,000 jobs were told of
   a false visit, though no original was lost. Every final status was right.
2. **An id that's used again hides a real event, even if it's empty.** Started 10:00, paused 10:01
   and started 10:02, all with the id "" or all with the job's own id, leave the status paused. If
   paused is resting, the advice is `no_need`, so nothing corrects it. Should "" count as no id?
3. **An older tracker can lose a true event when it's opened.** One that holds started a 10:00,
   failed b 10:01 and a dismissed resend, failed b 10:05, now has the status started. Nothing warns
   of it, and no call undoes a dismissal.
4. **Rebuilding a tracker from a log needs its dismissals in their places.** Dismissing a notice
   that hasn't arrived takes a place among those that questions count. Dismiss "failed", receive
   "started", make a question, receive "paused" with previous "started", and then the answer
   "started". The status is paused or started. Replay those three as a batch and dismiss afterwards:
   the status is started alone, with started 2. Without the "paused", the batch is refused as "from
   another tracker". README.md doesn't say that the dismissal's place matters.
5. **`needs_review` can come before anyone has asked about the conflict.** Receive started b 10:02
   and finished a 10:05, and then ask and receive the answer "finished". Finished a 10:00 now starts
   a conflict, with `needs_review` at once. That's the proved rule, but README.md's table says that
   the source "has answered since the conflict arose".
6. **A batch of 100,000 that conflicts misses the ticket's one second.** With one false notice near
   the end it took 1.0 to 2.3 s, where README.md says 1.5 s. A long conflict's time also grows with
   the other notices, which README.md's "1,000 take 3 s" leaves out: one that names 98 took 4.6 s
   after 10,000 other notices, and 88 s after 100,000. That input was contrived. Dismissing 100
   undeclared notices among 100,000, a call for each, took 36 s.

Two limits that the owner has already accepted are as README.md says: an answer to another object's
question can overrule a newer notice, and a count can be too low if the order is open.

## 2027-01-07, a second look (d288034)
**No bug found.** This looked where the review above didn't, whose six cases are still open.

### What was tried
It went through programs that install the package with `stet add`.
- The order of the milestones and visits, against a new search for one fitting path that has both
  lists and no needless loop. There were 418,000 random histories, with up to 12 states, several
  starts, 12 notices and every kind of evidence. None was wrong. The search gave up on 33 more.
- A caller that follows the advice, for 3,000 jobs whose notices are lost, late or repeated, and
  whose answers can be slow. Every job ended as finished, with no conflict and no false or repeated
  visit. But see 1 below.
- 70,000 saved trackers with arbitrary content, with the lifecycle changing between calls. None
  panicked or repeated a visit, and dismissing what was named ended every conflict.
- Batches of 100,000 that mix all the fields with answers and resends. With five states and no
  conflict, they took at most 0.44 s. A million took 4.4 s, and were saved and read back.
- Notices read from JSON, with nanoseconds, offsets, nulls and bad values. Odd declarations and
  timings. A tracker inside the caller's own JSON, copied to eight tasks, and run as JavaScript.
  The demo, and `stet release`, which passes.

### For the owner to decide
Each of these follows from a written rule, but could hurt a user. The lifecycle and the notation are
the ticket's. An answer has only its state, as in README.md, unless more is given.

1. **After one answer, ordinary news is ambiguous.** Receive started a 10:00, ask at 10:15, and
   receive the answer "started". Then receive paused b 12:00. The status is paused or started, and
   the advice is to ask, since nothing puts the answer before that notice. The next answer does the
   same to started c 13:00. In the trial above, that made 8,509 more calls to the source, on top of
   8,185 for overdue news. When the answers had the source's `time`, it made none. README.md doesn't
   suggest giving one.
2. **A stale answer announces a visit that never happened.** Receive started a 10:00 and paused b
   10:01. Ask, and receive "started" from a cache that's behind. The status is started, and
   started 2 is announced, with no conflict. README.md doesn't say that the source's answers have to
   be at least as fresh as its notices. With sequence numbers on all three, it's a conflict.
3. **A log that leaves out resends doesn't replay,** though a resend is "a repeat like any other".
   Receive started a 10:00, started a 10:05 and paused b 10:06, and make a question. Receive
   started c 10:07, and then the answer "paused". The status is paused or started. Replay that
   without the resend: the status is paused alone, with a false paused 2. Without started c too,
   the batch is refused as "from another tracker".
4. **Dismissing a notice that has only a state also dismisses the true one to come.** Declare paused
   as resting. Receive a false "finished", ask, receive the answer "paused", and dismiss "finished".
   The real "finished" is then ignored, and the job stays paused, with `no_need`.
5. **One wrong `now` stops the asking.** Receive started with sequence 1, and then the answer
   "started" while the caller's clock is a year ahead. With the clock put right, the advice is still
   to wait until 2028-01-07, even after a new notice, started with sequence 3.
6. **A change of lifecycle applies to the past.** Put a state "checked" between queued and started,
   and a job that had already finished announces "checked" in its next update. Rename paused, and a
   job that ever paused is in conflict. README.md says nothing about changing a lifecycle.

Saving a tracker with the version from before visits (63b491d) is as README.md says: its later
visits are announced again.
