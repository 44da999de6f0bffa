# Notes

## Open questions about the spec
- **What is a milestone when a state can repeat?** Taken as the first visit to a state, so a job that
  pauses twice has one "paused" milestone. The status does follow every pause.
- **Which ordering evidence?** Taken as a sequence number, a time and the previous state, each
  optional. Sequence numbers only give an order, so a gap in them doesn't count as a missed step.
- **What is the status when the notices allow several?** All of them are returned, and none is
  picked.
- **How does a conflict end?** The spec doesn't say. It lasts until the caller dismisses a notice,
  since the package can't tell which one is false.
- **Is the source's direct answer one of the notices that may come in any order?** Not quite. It
  counts as later than the notices that had arrived when the question was made, since otherwise
  asking could never settle anything. So it matters which side of a question a notice arrives on.
- **Should milestones follow the order of the notices?** Taken as any order that a fitting path could
  first reach them in. If "idle" leads to and from both "a" and "b", then a numbered notice of "b"
  and a later answer of "a" are listed as idle, a, b, since an unreported "a" may have come first.
  Following the evidence would list idle, b, a.
- **Do two ids mean two visits?** Taken as no, since a source may send several events about one
  visit. So two "paused" notices with different ids don't establish the "resumed" between them.
- **Should a question belong to its tracker?** One from another tracker is only refused if that
  tracker had more notices than this one has. Otherwise its answer can overrule a newer notice, with
  no warning. Refusing them all would take a name for each tracker, saved with it.
- **Should the asking go on during a conflict?** Taken as no. Once the source has answered, the advice
  stays `needs_review` however much time passes, and even one notice of an undeclared state holds up
  the status and the milestones until it's dismissed.
- **How large can a lifecycle or a conflict be?** Taken as a few hundred states, and a conflict that
  names a few notices. Beyond that a call takes seconds (README.md has times), and nothing limits it.

## Rules that must always hold
1. The same notices give me the same status, whatever order they arrive in and however often.
2. I'm never told of a step that my object might not have taken.
3. I'm told of every step that it must have taken.
4. No milestone is announced to me twice.
5. I get a conflict when my notices fit no legal path, and only then.
6. I'm never given one status when the notices allow another.
7. If my object could still move and the notices stop, I'm told to ask the source, unless I declared
   its state as resting, or I'm told to review a conflict.
8. A log that I can replay one notice at a time can be replayed in one batch, and leaves the same
   status, milestones and advice.
9. A refused batch changes nothing.

## Other rules
- A notice of an undeclared state or transition fits no path, so it's a conflict and not a failure.
- Equal times give no order, and nor do times that differ by no more than the clock skew.
- Before the first notice there are no milestones, not even the start.
- A milestone isn't taken back if a later notice conflicts with it or its notice is dismissed. So
  with conflicting notices, which milestones were announced can depend on the order of arrival.
- A milestone is inferred if no notice has it as its `state`, even if one has it as its `previous`.
- If there are several conflicts, one is named at a time.
- The wait for news starts when the newest notice that could be the latest first arrived, or when
  the tracker was made. Repeats and stragglers don't restart it, and a notice's own `time` isn't used.
- A state whose only transition leads to itself is final.
- The caller's `now` is trusted. If it was too far ahead when the newest notice arrived, the deadline
  is too.
