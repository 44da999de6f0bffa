# Notes

## Open questions about the spec
- **What is a milestone when a state can repeat?** Taken as the first visit to a state, so a job that
  pauses twice has one "paused" milestone. The status does follow every pause.
- **Which ordering evidence?** Taken as a sequence number, a time and the previous state, each
  optional. Sequence numbers only give an order, so a gap in them doesn't count as a missed step.
- **What is the status when the notices allow several?** All of them are returned, and none is
  picked.
- **How does a conflict end?** The spec doesn't say. It lasts until the caller dismisses a notice,
  since the package can't tell which one is false.
- **Is the source's direct answer one of the notices that may come in any order?** Not quite. It
  counts as later than the notices that had arrived when the question was made, since otherwise
  asking could never settle anything. So it matters which side of a question a notice arrives on.

## Rules that must always hold
1. The same notices give me the same status, whatever order they arrive in and however often.
2. I'm never told of a step that my object might not have taken.
3. I'm told of every step that it must have taken.
4. No milestone is announced to me twice.
5. I get a conflict when my notices fit no legal path, and only then.
6. I'm never given one status when the notices allow another.
7. If my object could still move and the notices stop, I'm told to ask the source, unless I declared
   its state as resting.

## Other rules
- A notice of an undeclared state or transition fits no path, so it's a conflict and not a failure.
- Equal times give no order, and nor do times that differ by no more than the clock skew.
- Before the first notice there are no milestones, not even the start.
- A milestone isn't taken back if a later notice conflicts with it or its notice is dismissed. So
  with conflicting notices, which milestones were announced can depend on the order of arrival.
- Milestones come in the order that one fitting path first reaches them.
- A milestone is inferred if no notice has it as its `state`, even if one has it as its `previous`.
- If there are several conflicts, one is named at a time.
- The wait for news starts when the newest notice that could be the latest first arrived, or when
  the tracker was made. Repeats and stragglers don't restart it, and a notice's own `time` isn't used.
- A state whose only transition leads to itself is final.
- A question from another tracker is only refused if that tracker had more notices than this one has.
