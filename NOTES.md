# Notes

## Rules that must always hold
1. No branch is lost: a target's favored inputs together reach every branch reported for it.
2. The favored set stays small: each input in it reaches a branch that no other one does.
3. The client never pays for more than the budget: trials spent, and trials that workers still
   hold, never add up to more.
4. Trials that a worker doesn't use return to the budget, and only once.
5. Every active target gets its minimum share in each round, however long it has been stalled, as
   far as the budget goes.
6. Effort goes where it's likely to pay: to inputs that reach rare branches, and, beyond the
   minimums, never to a target that's more stalled than another active one. Rule 9 comes first.
7. A harness that saves each kept input, and deletes those that are dropped, holds exactly the
   favored inputs. No id ever names two inputs of one target, but a resume forgets the reports
   that came after its save, and may give their ids again.
8. Nothing that a harness passes in makes a call panic, since that would cost it the scheduler.
9. A target or an input that can't run never keeps the others from their turn. With one worker, the
   grants in a row that it takes have a bound that doesn't grow with the budget, or with the trials
   and reports so far. It stays favored and active, and is tried again.
10. If a harness always resumes from its latest save, and counts truly, then however often it
    crashes, the trials run never exceed the budget, and no grant id is given twice. After a resume,
    the budget is the one in that save.
11. Resumed from a save with an allowance of 0, a scheduler answers every series of calls exactly as
    the original would have.
12. No bytes, even forged ones, cause an abort, or give a scheduler that breaks these rules.
13. Changing the budget loses nothing that was learned: targets, pauses, favored inputs and their
    ids, rarity, charges, stalls and the round are as they were.
14. Setting the budget to what it already is changes no later answer.
15. Stopping early at a discovery doesn't cost a target its part of the budget.
16. A resumed sample harness runs each target's own contract, or refuses to start.

## Other rules
- A target is active once it has a favored input, unless it's paused. An input that reaches no
  branch is never kept.
- A target that becomes active during a round gets its minimum share in that round, and only once.
- Trials that are too few for another round's minimums lengthen the last round, as more bonus. A
  top-up ends that round if it can pay them, and those trials don't come out of the next bonus.
- If the budget can't pay every minimum share, the budget wins. It's shared a grant at a time, so a
  target may get nothing.
- A minimum share is granted, and not necessarily run. Trials that are handed back are only owed
  again after a discovery, which may be another worker's on the same target.
- Those trials are added to the round that's under way, even if they came from an earlier one. A
  paused target loses them when that round ends.
- A grant that's open in a save from the first format returns nothing to a share or the bonus,
  and counts no misses.
- Targets that are owed trials take turns: the one that has had the fewest in this round goes first.
- Ties go to the older target, or the older input.
- Branches and input ids belong to one target. The same number in two targets means two things.
- The favored set has nothing to spare, but may not be the smallest possible. A dropped input only
  comes back if it's reported again.
- An input that reaches a new branch and all of another's replaces it, however much slower it is.
- A branch counts once in a report, however often it's listed. Redundant reports count toward
  rarity.
- An input's misses are counted as each grant is settled, and only if its rarest branch hasn't been
  reached since that grant was given. A faster copy starts with none.
- Only a new branch is a discovery, even a seed's. An input that's kept for being faster doesn't end
  a stall, and takes over the most trials of any input that it replaces. Those that workers hold
  count in full, even if they're handed back later.
- Trials that workers hold count toward a stall. A grant that's open at a discovery counts wholly as
  coming after it.
- Reports cost no trials, and are accepted from paused targets and after the budget is spent.
- A run time under a microsecond counts as one microsecond when trials are shared out.
- A time over 2^60 microseconds, such as `Duration::MAX`, is out of range.
- If nothing can run, everything is handed out in turn, the rounds go on, and `next` never says that
  the engagement has finished.
- A target that can't run is still granted its whole minimum share. The harness can pause it.
- One unused grant benches its target, even if its other inputs can run. A new input is never
  benched, even a faster copy of one that was.
- With no bonus, a target whose minimum share is 0 gets nothing while the others' shares are run.
- Grants never expire. One that's settled for more than it gave is refused, and stays open.
- The allowance shortens a grant, but not a share or a bonus, and has no say in when a round begins.
- A cut doesn't force a save, so rule 10 only holds a harness to a cut that it has saved.
- A cut lowers the allowance to the trials that are still available, if it was more. A top-up never
  raises it, even one that undoes a cut.
- A resume skips an id for each trial of the allowance, even if it's told that fewer were run.
- A save is refused if too few grant ids are left for its allowance. A smaller one may still fit.
- A target that has had 2^63 - 1 reports, as a forged save could say, is refused any more.
- Damage is looked for first, then a newer format, then a bad count. So a save whose version has
  been changed is damaged, and so is one that passes its checksum but breaks a rule.
- The sample harness also saves at each target's first finding, and at the end. When it resumes, it
  settles in full the grants that were open, and doesn't run them again.
- The sample harness refuses to start if its folder's save is damaged, or if another harness is
  using the folder. A worker that can't store a save stops, and no work is granted until one is
  stored.
- The sample harness takes a contract that has the saved name to be the same one, even if its code
  has changed. It refuses a repeat among the contracts offered even if the folder has no save yet.
