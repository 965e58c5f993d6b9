# Notes

## Open questions
- **What if the budget can't pay every minimum share?** The budget wins. A new round only begins if
  the budget can pay all its minimums, so a target can only go short in two cases: the budget is too
  small for the first round, or a target becomes active when it's nearly spent. It's then shared a
  grant at a time, so a target may get nothing. The alternative is to refuse such a target.
- **Is a minimum share granted, or run?** Granted. Trials that a worker hands back go to the budget,
  and aren't owed to the target again. Otherwise one target that can't run would hold up every round.
- **Does an engagement have to outlive its process?** The spec doesn't say so, and nothing is saved.
  To carry on, a harness starts again with the budget that was left, and reports its saved inputs.
  Grant ids then start again, so a harness that settles an old one can free trials that a worker is
  still running. The alternative is a setting for the first id.
- **Should a slow input replace a fast one?** It does, if it reaches a new branch and all of the fast
  one's, since the spec asks for a small set. So a 10 s input can replace a 10 µs one, which is then
  redundant. The alternative is to keep the fastest input for each branch, in a larger set.
- **Whose trials does a faster input take over, if it replaces several?** Those of the one with the
  most. So if one of them had a rare branch that was hardly tried, that can wait a long time, unless
  the harness reports every trial. The alternative is the one with the fewest.
- **Which trials come after a discovery?** A report doesn't name its grant, so every grant that's
  open at a discovery counts wholly as coming after it. A target that has just found something can
  look stalled by a grant for each worker. The alternative is to pass the grant to `report`.

## Rules that must always hold
1. No branch is lost: a target's favored inputs together reach every branch reported for it.
2. The favored set stays small: each input in it reaches a branch that no other one does.
3. The client never pays for more than the budget: trials spent, and trials that workers still
   hold, never add up to more.
4. Trials that a worker doesn't use return to the budget, and only once.
5. Every active target gets its minimum share in each round, however long it has been stalled.
6. Effort goes where it's likely to pay: to inputs that reach rare branches, and, beyond the
   minimums, never to a target that's more stalled than another active one.
7. A harness that saves each kept input, and deletes those that are dropped, holds exactly the
   favored inputs. No id ever names two inputs of one target.
8. Nothing that a harness passes in makes a call panic, since that would cost it the scheduler.
9. A target or an input that can't run never keeps the others from their turn.

## Other rules
- A target is active once it has a favored input, unless it's paused. An input that reaches no
  branch is never kept.
- A target that becomes active during a round gets its minimum share in that round, and only once.
- Trials that are too few for another round's minimums lengthen the last round, as more bonus.
- Targets that are owed trials take turns: the one that has had the fewest in this round goes first.
- Ties go to the older target, or the older input.
- Branches and input ids belong to one target. The same number in two targets means two things.
- The favored set has nothing to spare, but may not be the smallest possible. A dropped input only
  comes back if it's reported again.
- A branch counts once in a report, however often it's listed. Redundant reports count toward rarity.
- Only a new branch is a discovery, even a seed's. An input that's kept for being faster doesn't end
  a stall, and takes over the most trials of any input that it replaces. Those that workers hold
  count in full, even if they're handed back later.
- Trials that workers hold count toward a stall.
- Reports cost no trials, and are accepted from paused targets and after the budget is spent.
- A run time under a microsecond counts as one microsecond when trials are shared out.
- A time over 2^60 microseconds, such as `Duration::MAX`, is out of range.
- A target that can't run is still handed out, like any stalled one, until it's paused. So if no
  target that has a share can run, `next` never says that the engagement has finished.
- With no bonus, a target whose minimum share is 0 gets nothing while the others' fill each round.
- Grants never expire. One that's settled for more than it gave is refused, and stays open.
