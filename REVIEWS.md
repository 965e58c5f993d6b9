# Reviews

## 2027-01-07, of ac1e4d2

Everything was run from Rust against a release build, with default settings unless they're given.

### Bugs, worst first

**1. An input that can't run shuts out its target's other inputs, once trials are reported.**

- *Input.* A budget of 10,000,000, a bonus of 2,000, and targets A and B, each with a minimum share
  of 1,000 and a seed that reached `[1, 2]` in 100 µs. Run each grant in full, and report every
  trial as `[1, 2]` in 100 µs, until A has run 100,000. Then report `[1, 3]` in 100 µs for A. That
  input can't run, so settle each of its grants with 0. Run the others as before, to the end.
- *Right answer.* A's seed is still favored and can run, so it goes on getting trials. NOTES.md's
  rule 9 says that an input that can't run never keeps the others from their turn, and README.md's
  "What can't run" says the same.
- *What it did.* All 9,900 of A's later grants were for the dead input. A never ran another trial,
  B ran the other 9,801,000, and the engagement said `Finished`, with no warning.
- *With A alone,* and a budget of twice the trials run first, nothing runs at all for this long:

  | Trials run first | Dead grants in a row | Time in the scheduler alone |
  |-|-|-|
  | 10,000 | 100,020 | 0.02 s |
  | 100,000 | 10,000,200 | 1.8 s |
  | 1,000,000 | 1,000,002,000 | 180 s |

  A million trials is eight minutes' work at README.md's 2,000 a second. If each failed attempt
  takes a millisecond, the wait is 11 days. A harness can't pause or drop one input.

**2. A target that can't run holds up the last trials for millions of grants.**

- *Input.* A budget of 10,000,500 and a bonus of 100. A has a minimum share of 1,000 and a seed that
  reached `[1]` in 100 µs. B has a minimum share of 10 and a seed that reached `[1]` in 1 s. Settle
  A's grants in full, and B's with 0.
- *Right answer.* A gets the last trials after a few of B's grants, as it got its turn in every
  round before, and the engagement finishes. That's rule 9 again.
- *What it did.* With 500 trials left, it gave B 8,900,110 grants in a row before A had one. If each
  attempt times out after a second, that's 103 days. Pausing B is a way around it.

**3. The sample harness doesn't stop when it can't store a save, if the fault then clears.** (Minor.)

- *Input.* `Engagement::in_folder` with an allowance of 5,000, a budget of 100,000, a bonus of
  4,000 and one contract with a minimum share of 200, and then `fuzz(4)`. The contract sleeps 10 µs
  a call. It makes a folder named `save.draft` in the save's folder at its 100th call, so that
  storing fails, and removes it at its 4,900th.
- *Right answer.* NOTES.md says that it stops if it can't store a save.
- *What it did.* In three runs of three, it ran all 100,000 trials, and only then returned the old
  error. It made no last save, so on a restart 5,000 trials that it had run counted as lost in a
  crash. The budget held.

### For the owner to decide

README.md or NOTES.md names each of these but the last. Each was seen, and could hurt a user.

- **A cut that's too low changes nothing.** With 50 of 1,000 trials held, `set_budget(0)` is refused
  as `TooLow`, and the other 950 are still granted. The ticket only refuses a number below 0.
- **A crash undoes a cut that wasn't saved.** After a save with 100, a cut from 1,000 to 200 and a
  resume, 900 more trials ran. Resuming the same save again ran another 900.
- **A short budget can leave a target with nothing.** With two minimum shares of 500, a cut to 500
  gives them 500 and 0. So can a small first budget. A target that's unpaused with 100 trials left
  gets 100 of its 300, and `Finished` doesn't say that a share was short.
- **Rarity has no ceiling.** After 10,000 reported trials of a seed, an input was kept whose altered
  copies never reached its new branch again. It got all the other 9,990,000 trials. The same would
  go for an input that kills its workers, if its grants are settled in full.
- **If no target can run, the engagement never ends.** Ten million grants spent nothing.
- **Very large favored sets are slow to build.** Reporting 40,000 seeds that each have a branch of
  their own took 12 s, and 100,000 took two minutes.
- **The sample harness doesn't follow a `save` that's a link.** It replaces the link with a file, so
  the linked copy goes stale. If the link's target is missing, it starts afresh with a whole budget.

### Also tried, with nothing found

- 20,000 random engagements, with pauses, ties, cuts, top-ups and open grants. Each was saved and
  resumed, and the copy matched the original over 150 more steps, though its budget was set to what
  it already was before each.
- 600,000 forged saves with good checksums. None caused an abort. The 8,473 that were accepted took
  more calls, and could be saved and resumed again.
- Two million branches in seven bit patterns, a save of 179 MB, and run times at and past each limit.
- The sample harness killed at random moments, run twice at once, run again after its end, reached
  through a linked folder, and given a save that was empty or cut short.
