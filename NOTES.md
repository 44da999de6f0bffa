# Notes

## Open questions about the spec
None.

## Rules that must always hold
1. The same notices give me the same status, whatever order they arrive in and however often.
2. I'm never told of a step or a visit that my object might not have made.
3. I'm told of every step that it must have taken. When my notices have only one order, I'm also
   told of every visit that it must have made.
4. No milestone or visit is announced to me twice, even across dismissals and restarts.
5. I get a conflict when my notices fit no legal path, and only then.
6. I'm never given one status when the notices allow another.
7. If my object could still move and the notices stop, I'm told to ask the source or to review a
   conflict. A state that I declared as resting is the one exception, and that ends once I dismiss a
   notice that has only a declared state.
8. A log that I can replay one notice at a time leaves the same status, milestones, visits and
   advice in one batch. It also replays the same without its resends, unless it has a question that
   was saved when questions counted them.
9. A refused batch changes nothing.
10. My milestones and visits come in the order of a path that fits all my evidence, with no loop
    that the notices don't call for.
11. An event that's sent again never counts as a second event.
12. An event that I dismissed stays dismissed, whatever time it comes back with.
13. I'm never told to wait for longer than twice the patience that applies.

## Other rules
- A notice with an empty id and one with no id are different notices, so dismissing one doesn't
  dismiss the other.
- A dismissal also ends resting if its notice has a `previous` or hadn't arrived yet. That never
  wears off.
- An arrival that's too far ahead of `now` is only left out of the deadline, and only until `now`
  comes within the patience of it. So the advice at a deadline can be to wait again.
- After `needs_review`, asking doesn't start again with time.
- A state whose only transition leads to itself is final.
- A milestone is inferred even if a notice has it as its `previous`.
