# Notes

## Open questions about the spec
- **What is a milestone when a state can repeat?** Taken as the first visit to a state, so a job that
  pauses twice has one "paused" milestone. The status does follow every pause.
- **Which ordering evidence?** Taken as a sequence number, a time and the previous state, each
  optional. Sequence numbers only give an order, so a gap in them doesn't count as a missed step.
- **What is the status when the notices allow several?** All of them are returned, and none is
  picked.
- **How does a conflict end?** The spec doesn't say. It lasts until the caller dismisses a notice,
  since the package can't tell which one is false.

## Rules that must always hold
1. The same notices give me the same status, whatever order they arrive in and however often.
2. I'm never told of a step that my object might not have taken.
3. I'm told of every step that it must have taken.
4. No milestone is announced to me twice.
5. I get a conflict when my notices fit no legal path, and only then.
6. I'm never given one status when the notices allow another.
7. If my object could still move and the notices stop, I'm told to ask the source.
