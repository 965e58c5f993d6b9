# Reviews

## 2027-01-07, of ac1e4d2

Everything was run from Rust against a release build, with default settings unless they're given.

### Bugs, worst first

**1. An input that can't run shuts out its target's other inputs, once trials are reported.**

- *Input.* A budget of 10,000,000, a bonus of 2,000, and targets A and B, each with a minimum share
  of 1,000 and a seed that reached `[1, 2]` in 100 µs. Run each grant in full, and report every
  trial as `[1, 2]` in 100 µs, until A has run 100,000. Then report `[1, 3]` in 100 µs for A. That
  input can't run, so settle each of its grants with 0. Run the others as before, to the end.
- *Right answer.* A's seed is still favored and can run, so it goes on getting trials. NOTES.md's
  rule 9 says that an input that can't run never keeps the others from their turn, and README.md's
  "What can't run" says the same.
- *What it did.* All 9,900 of A's later grants were for the dead input. A never ran another trial,
  B ran the other 9,801,000, and the engagement said `Finished`, with no warning.
- *With A alone,* and a budget of twice the trials run first, nothing runs at all for this long:

  | Trials run first | Dead grants in a row | Time in the scheduler alone |
  |-|-|-|
  | 10,000 | 100,020 | 0.02 s |
  | 100,000 | 10,000,200 | 1.8 s |
  | 1,000,000 | 1,000,002,000 | 180 s |

  A million trials is eight minutes' work at README.md's 2,000 a second. If each failed attempt
  takes a millisecond, the wait is 11 days. A harness can't pause or drop one input.

**2. A target that can't run holds up the last trials for millions of grants.**

- *Input.* A budget of 10,000,500 and a bonus of 100. A has a minimum share of 1,000 and a seed that
  reached `[1]` in 100 µs. B has a minimum share of 10 and a seed that reached `[1]` in 1 s. Settle
  A's grants in full, and B's with 0.
- *Right answer.* A gets the last trials after a few of B's grants, as it got its turn in every
  round before, and the engagement finishes. That's rule 9 again.
- *What it did.* With 500 trials left, it gave B 8,900,110 grants in a row before A had one. If each
  attempt times out after a second, that's 103 days. Pausing B is a way around it.

**3. The sample harness doesn't stop when it can't store a save, if the fault then clears.** (Minor.)

- *Input.* `Engagement::in_folder` with an allowance of 5,000, a budget of 100,000, a bonus of
  4,000 and one contract with a minimum share of 200, and then `fuzz(4)`. The contract sleeps 10 µs
  a call. It makes a folder named `save.draft` in the save's folder at its 100th call, so that
  storing fails, and removes it at its 4,900th.
- *Right answer.* NOTES.md says that it stops if it can't store a save.
- *What it did.* In three runs of three, it ran all 100,000 trials, and only then returned the old
  error. It made no last save, so on a restart 5,000 trials that it had run counted as lost in a
  crash. The budget held.

### For the owner to decide

README.md or NOTES.md names each of these but the last. Each was seen, and could hurt a user.

- **A cut that's too low changes nothing.** With 50 of 1,000 trials held, `set_budget(0)` is refused
  as `TooLow`, and the other 950 are still granted. The ticket only refuses a number below 0.
- **A crash undoes a cut that wasn't saved.** After a save with 100, a cut from 1,000 to 200 and a
  resume, 900 more trials ran. Resuming the same save again ran another 900.
- **A short budget can leave a target with nothing.** With two minimum shares of 500, a cut to 500
  gives them 500 and 0. So can a small first budget. A target that's unpaused with 100 trials left
  gets 100 of its 300, and `Finished` doesn't say that a share was short.
- **Rarity has no ceiling.** After 10,000 reported trials of a seed, an input was kept whose altered
  copies never reached its new branch again. It got all the other 9,990,000 trials. The same would
  go for an input that kills its workers, if its grants are settled in full.
- **If no target can run, the engagement never ends.** Ten million grants spent nothing.
- **Very large favored sets are slow to build.** Reporting 40,000 seeds that each have a branch of
  their own took 12 s, and 100,000 took two minutes.
- **The sample harness doesn't follow a `save` that's a link.** It replaces the link with a file, so
  the linked copy goes stale. If the link's target is missing, it starts afresh with a whole budget.

### Also tried, with nothing found

- 20,000 random engagements, with pauses, ties, cuts, top-ups and open grants. Each was saved and
  resumed, and the copy matched the original over 150 more steps, though its budget was set to what
  it already was before each.
- 600,000 forged saves with good checksums. None caused an abort. The 8,473 that were accepted took
  more calls, and could be saved and resumed again.
- Two million branches in seven bit patterns, a save of 179 MB, and run times at and past each limit.
- The sample harness killed at random moments, run twice at once, run again after its end, reached
  through a linked folder, and given a save that was empty or cut short.

## 2027-01-07, a second review, of fdeda4b

This looked where the first didn't, again from Rust against a release build. The code hasn't changed
since, so the bugs above still stand.

### Bugs, worst first

**1. A stalled target gets 97% of the budget, beside one that finds a new branch on most trials.**

- *Input.* The sample harness, with the demo's settings: a budget of 100,000, a bonus of 4,000 and
  minimum shares of 200. Add `REGISTRY`, and then this contract, each with a seed of 32 dots, and
  call `fuzz(4)`.

  ```rust
  const WIDE: Contract = Contract {
      name: "wide",
      call: |input, branches| {
          branches.extend(input.iter().take(32).zip(0..).map(|(&byte, at)| at * 256 + byte as u64));
          false
      },
  };
  ```
- *Right answer.* `wide` gets most of the trials. SPEC.md asks for workers to be shifted away from
  stalled targets, and `registry` has only two branches. The minimums are equal, so it should never
  run more than a target that's still making discoveries.
- *What it did.* In three runs, `registry` ran 96,353 to 96,801 trials, and `wide` 3,199 to 3,647.
  `wide` ended with under 2,900 of its 8,192 branches, and its last discovery was within two trials
  of its end. With one worker it's the same. Nothing warns of it.
- *With the library alone.* A and B each have a seed that reached `[1]` in 100 µs, and the budget
  is 100,000. A finds nothing. B reports a new branch every so many of its trials, and its worker
  then settles with what it has run, as the sample harness does. The last column is for a worker
  that runs each grant to its end.

  | Minimum shares | Bonus | B discovers every | A ran | B ran | B ran, if it never stops early |
  |-|-|-|-|-|-|
  | 200 | 4,000 | 20 | 66,400 | 33,600 | 94,400 |
  | 1,000 | 2,000 | 100 | 76,000 | 24,000 | 74,000 |
  | 1,000 | 1,000 | 300 | 62,000 | 38,000 | 66,000 |

  No claim is broken, since those on shares and the bonus count the trials granted, and not those run.

**2. After a restart, the sample harness fuzzes the wrong contract if two have the same name.**

- *Input.* `Engagement::in_folder` with `TOKEN` and `Contract { name: "token", ..VAULT }`, the
  demo's seed, shares, bonus and allowance, and a budget of 1,000. Call `fuzz(4)`, and drop it. Open
  the folder again with the same contracts, set the budget to 300,000, and call `fuzz(4)`.
- *Right answer.* The second target still runs the vault's code, or else the repeated name is
  refused. A comment says that contracts are matched by name, but not that names have to differ.
- *What it did.* In three runs of three, both targets ran `TOKEN`. The second showed some 150,000
  trials, 80 branches (the vault has 16) and no finding, with no error. With no restart, or with
  different names, it found the back door in three runs of three.

### For the owner to decide

Each was seen, and could hurt a user. README.md or NOTES.md gives the rule behind the first four.

- **One slow input can displace every fast one.** An input of a second that reached a new branch,
  and all those of 50 inputs of 100 µs, dropped all 50. Reported again, each was `Redundant`, so the
  target was left running 10,000 times as slowly. An input that's kept for being 1 µs faster than
  another slow one does the same.
- **A slightly faster input can bury a rare branch,** if trials aren't reported. Report `[0, 1]` and
  `[0, 2]` ten times each in 10 µs, run two million trials, and report `[0, 3]` in 10 ms. It gets
  the next grant. But if `[0, 1, 3]` is then reported in 9,999 µs, that takes over the first seed's
  trials, and branch 3 waits 199 million more for its first grant.
- **With no bonus, a target that can't run shuts out one whose minimum share is 0,** which rule 9
  forbids. Ten million grants spent none of a budget of 1,000.
- **A target whose seed reaches no branch is never fuzzed.** With an empty seed, `TOKEN` got no
  trials, `REGISTRY` got all 100,000, and the sample harness ended with no error.
- **The sample harness records only a target's first finding,** though NOTES.md says that it saves
  at each. A contract had two faults on different branches. Both were hit, and one was recorded.
- **The sample harness doesn't record an input that makes a contract panic.** It panics too. With a
  contract that panics on a first byte of 0, the fifteenth start ended normally, with the budget
  spent and no finding.
- **A redundant report can take 10 ms, and not 6 µs.** That took 1,000 favored inputs with 1,000
  shared branches and two of their own, and a faster report that reached the first of each pair.

### Also tried, with nothing found

- 5,000 random saves written by 52fcae8, from before `set_budget`. Each resumed, and the old and new
  libraries answered alike over 200 more steps.
- Memory limits from 1 byte to 4 MB on ten of the calls. None that was stopped lost or half changed
  the scheduler.
- Leaks: memory stayed flat over four million grants, 400,000 faster reports, six million refusals,
  and 1,200 each of saves, resumes and aborted resumes.
- A new thread for each grant, calls in a forked child, 100,000 schedulers at once, a million open
  grants and 30,000 targets. A thread's stack of 64 KB is enough. With 32 KB or less, some calls are
  refused as `TooDeep`, and the scheduler stays open.
- Mutating series of contract calls, with noisy run times, up to 217,000 branches and paths of 11,000.
  A report averaged 30 to 350 µs.
- The sample harness topped up after its end, given another target after a resume, and restarted
  with its contracts in another order.
