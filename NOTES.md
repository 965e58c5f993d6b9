# Notes

## Rules that must always hold
1. A target's favored inputs together reach every branch reported for it, and each reaches one that
   no other does.
2. A harness that saves each kept input, and deletes those that are dropped, holds exactly the
   favored inputs. No id names two inputs of one target, apart from reports that a crash lost.
3. Trials spent and trials held never add up to more than the budget. Unused trials return to it,
   and only once.
4. Every active target gets its minimum share in each round, however long it has been stalled, as
   far as the budget goes.
5. Effort goes where it's likely to pay: to inputs that reach rare branches, and, beyond the
   minimums, never to a target that's more stalled than another active one. Rule 6 comes first.
6. A target or an input that can't run never keeps the others from their turn. With one worker, the
   grants in a row that it takes have a bound that doesn't grow with the budget, or with the trials
   and reports so far. It stays favored and active, and is tried again.
7. Stopping early at a discovery doesn't cost a target its part of the budget.
8. Changing the budget loses nothing that was learned, and setting the same one changes no answer.
9. If a harness always resumes from its latest save, and counts truly, then however often it
   crashes, the trials run never exceed the budget in that save, and no grant id is given twice.
10. Resumed from a save with an allowance of 0, a scheduler answers every series of calls exactly as
    the original would have.
11. Nothing that a harness passes in, even a forged save, makes a call panic, or gives a scheduler
    that breaks these rules.
12. A resumed sample harness runs each target's own contract, or refuses to start.

## Other rules
### Inputs and reports
- Branches and input ids belong to one target. The same number in two targets means two things.
- Reports cost no trials, and are accepted from paused targets and after the budget is spent.
- A branch counts once in a report, however often it's listed. Redundant reports count toward
  rarity. An input that reaches no branch is never kept.
- The favored set may not be the smallest possible. A dropped input only comes back if it's reported
  again.
- An input that reaches a new branch and all of another's replaces it, however much slower it is.
- An input's trials include those that workers hold on it. A new input starts with no trials or
  misses, and isn't benched. But one that's kept only for being faster takes over the most trials of
  any that it replaces, and held ones count in full, even if they're handed back later.
- Misses are counted as each grant is settled, if the rarest branch hasn't been reached since it was
  given. Its trials count as reported if its target had as many reports while it was open.
- A run time under a microsecond counts as one microsecond when trials are shared out. One over 2^60
  microseconds, such as `Duration::MAX`, is out of range.

### Rounds and grants
- A target that becomes active during a round gets its minimum share in that round, and only once.
- Of the targets that are owed trials, the one that has had the fewest in this round goes first. A
  budget that can't pay them all is shared in that way, a grant at a time.
- Trials that are too few for another round's minimums lengthen the last round, as more bonus.
- With no bonus, a target whose minimum share is 0 gets nothing while the others' shares are run.
- A seed's new branch is a discovery too. A grant that's open at a discovery counts wholly toward
  the stall that follows.
- Any worker's discovery on a target lets a grant stop early. The rest joins the round that's under
  way, even if it came from an earlier one. A paused target loses it when that round ends.
- One unused grant benches its target, even if its other inputs can run.
- If nothing can run, everything is handed out in turn, the rounds go on, and `next` never says that
  the engagement has finished.
- Grants never expire. One that's settled for more than it gave is refused, and stays open.
- A call that's refused, or has an argument out of range, changes nothing.
- Counts of trials stop at 2^63 - 1. A target that has had that many reports is refused any more.

### Changing the budget
- A total below 0 is refused as `Negative`. Any other that's too low is refused as `TooLow`, which
  gives the lowest that would do.
- After a top-up, a finished engagement carries on in the same round, with any shares that were left
  short and then the rest of its bonus. A lengthened round ends if the minimums can now be paid, and
  its extra trials don't come out of the next bonus.
- A change doesn't force a save, so a crash undoes one that wasn't saved.

### Saves
- The allowance is cut to the trials that are available, at a save and at a change of budget. Only a
  save raises it, and each replaces the one before. Trials that are handed back don't return to it.
- The allowance shortens a grant, but not a share or a bonus, and has no say in when a round begins.
  The other answers of `next` come before `SaveFirst`.
- The count that's passed to `resume` has to be from 0 to the allowance, as it was cut. Trials that
  a crash costs count against no target, input, share or bonus.
- A resume skips an id for each trial of the allowance, even if it's told that fewer were run, and
  settling a lost grant is refused. A save is refused if too few ids are left for its allowance.
- Damage is looked for first, then a newer format, then a bad count. So a save whose version has
  been changed is damaged, and so is one that passes its checksum but breaks a rule.
- Saves are written in the second format, and the first is still read. A grant that's open in one of
  those returns nothing to a share or the bonus, and counts no misses.
- If `save` ends with `AnswerLost`, the new allowance is in force but there are no bytes, as with a
  save that couldn't be stored. Once an abort has closed a scheduler, every call on it returns
  `HandleClosed`.

### The sample harness
- It writes the save, its inputs and its findings as one file, whenever the allowance is used up,
  and at the end. When it resumes, it settles in full the grants that were open.
- It refuses to start if its allowance is below 1, if its folder's save is damaged, or if another
  harness is using the folder.
- It refuses a repeated name among its targets, the contracts offered or those in a save, even if
  the folder has no save yet.
- A worker stops if it can't store a save, or if a call is aborted. No work is granted after a
  failed save until another has been stored.
