# Notes

## Open questions
- **What if the budget can't pay every minimum share?** The budget wins. A new round only begins if
  the budget can pay all its minimums, so a target can only go short in two cases: the budget is too
  small for the first round, or a target becomes active when it's nearly spent.
- **Is a minimum share granted, or run?** Granted. Trials that a worker hands back go to the budget,
  and aren't owed to the target again. Otherwise one target that can't run would hold up every round.
- **Does an engagement have to outlive its process?** The spec doesn't say so, and nothing is saved.
  To carry on, a harness starts again with the budget that was left, and reports its saved inputs.

## Rules that must always hold
1. No branch is lost: a target's favored inputs together reach every branch reported for it.
2. The favored set stays small: each input in it reaches a branch that no other one does.
3. The client never pays for more than the budget: trials spent, and trials that workers still
   hold, never add up to more.
4. Trials that a worker doesn't use return to the budget, and only once.
5. Every active target gets its minimum share in each round, however long it has been stalled.
6. Effort goes where it's likely to pay: to inputs that reach rare branches, and, beyond the
   minimums, never to a target that's more stalled than another active one.
