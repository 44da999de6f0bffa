# Notes

## Open questions about the spec
None.

## Rules that must always hold
1. The same notices give me the same status, whatever order they arrive in and however often.
2. I'm never told of a step that my object might not have taken.
3. I'm told of every step that it must have taken.
4. No milestone is announced to me twice.
5. I get a conflict when my notices fit no legal path, and only then.
6. I'm never given one status when the notices allow another.
7. If my object could still move and the notices stop, I'm told to ask the source, unless I declared
   its state as resting and rule 18 doesn't apply, or I'm told to review a conflict.
8. A log that I can replay one notice at a time can be replayed in one batch, and leaves the same
   status, milestones, visits and advice.
9. A refused batch changes nothing.
10. My milestones and visits come in the order of a path that fits all my evidence, with no loop
    that the notices don't call for.
11. I'm never told of a visit that my object might not have made.
12. When my notices have only one order, I'm told of every visit that it must have made.
13. No visit is announced to me twice, even across dismissals and restarts.
14. An event that's sent again never counts as a second event.
15. An event that I dismissed stays dismissed, whatever time it comes back with.
16. I'm never told to wait for longer than twice the patience that applies.
17. A log replays the same with or without its resends, unless it has a question that was saved when
    questions counted them.
18. After I dismiss a notice that has only a declared state, a job that can still move is never left
    unwatched.

## Other rules
- A milestone is the first visit to a state, so a job that pauses twice has one "paused" milestone.
  The status follows every pause, and the visits count those that are certain.
- If the notices' order is partly open, a state's count is at least what any subset with only one
  order would give alone. It may be lower than the fewest visits that the object can have made.
- A dismissal can lower a count, but no visit is taken back.
- A tracker that was saved before there were visits has announced only its first ones, so its next
  update outside a conflict has the later ones.
- Notices that have an id and a time, and differ only in the time, are deliveries of one event. Its
  time is the earliest of theirs, whichever came first, as rule 1 needs. It arrived when the first
  of them did.
- An empty id shows no resend, even in an older tracker. A notice that has one is still a different
  notice from one with no id.
- A resend's time is believed until an earlier delivery comes, and rules 2, 5, 6 and 11 take that
  time as true. The earlier delivery can then change the status, and start or end a conflict.
- If an older tracker has one delivery of an event dismissed, the whole event is now dismissed.
- A question counts events, so a resend doesn't change it. An older question counts deliveries, and
  is never equal to a new one, so an answer to each makes two notices.
- Sequence numbers only give an order, so a gap in them isn't a missed step.
- Two ids don't mean two visits, so two "paused" notices don't establish a "resumed" between them.
- An answer is later than the notices that had arrived when its question was made. So it matters
  which side of a question a notice arrives on.
- Trackers have no names, so a question is only checked by how much it counts.
- A conflict lasts until the caller dismisses a notice. Even one notice of an undeclared state holds
  up the status, the milestones and the visits until then.
- Rule 18 also applies if the dismissed notice has a `previous` or an empty id, if it hadn't arrived
  yet, or if an older tracker holds the dismissal. It never wears off.
- After `needs_review`, asking doesn't start again with time.
- Very large lifecycles and conflicts may be slow, and nothing limits them.
- A notice of an undeclared state or transition fits no path, so it's a conflict and not a failure.
- Equal times give no order, and nor do times that differ by no more than the clock skew.
- Before the first notice there are no milestones or visits, not even the start.
- A milestone isn't taken back if a later notice conflicts with it or its notice is dismissed. So
  with conflicting notices, which milestones were announced can depend on the order of arrival.
- A milestone is inferred if no notice has it as its `state`, even if one has it as its `previous`.
- If there are several conflicts, one is named at a time.
- The wait for news starts when the newest notice that could be the latest first arrived, or when
  the tracker was made. Repeats, resends and stragglers don't restart it, and a notice's own `time`
  isn't used.
- A state whose only transition leads to itself is final.
- An arrival that's too far ahead of `now` is only left out of the deadline, and only until `now`
  comes within the patience of it. So the advice at a deadline can be to wait again.
